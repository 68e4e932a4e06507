// The end of a shift.
import widgets/dialog
import ../address
import ../copier { Copier }
import ../game
import ../rivals { Rival }
import ../rules/receipt { Receipt }
import ./till_roll { TillRoll }

pub view ClosingDialog() {
  // On a phone the buttons appear under thumbs that are still playing, so they wait a moment.
  // So does Escape, which may have been meant to start a break.
  var is_printing = true

  task print {
    await sleep(1s)
    @is_printing = false
  }

  <dialog.AlertDialog
    class="closing"
    aria-label="Closing time"
    on.close={if not @is_printing { game.leave() }}
    on.keydown.escape={if @is_printing or event.repeat { event.prevent_default() }}
  >
    // The receipt gets the focus, so that a last jab at Space doesn't press a button.
    <div class="roll" tabindex="0" role="region" aria-label="Receipt" autofocus>
      <TillRoll shop={game.current.shop}/>
    </div>
    <fieldset class="stack next" disabled={@is_printing}>
      total = Receipt(game.current.shop).total()
      <h2>"You took ${total.with_commas()}"</h2>
      <p class="verdict">{verdict(total, game.rival)}</p>
      if rivals.is_unsaved {
        <p class="unsaved" role="alert">"This run couldn't be saved."</p>
      }
      <button type="button" class="primary" on.click={game.start_over()}>
        if rivals.next is some(next) { "Race {next.name()}" } else { "Work it again" }
      </button>
      <Challenge/>
      <button type="button" class="ghost" on.click={game.leave()}>"Pick another shift"</button>
    </fieldset>
  </dialog.AlertDialog>
}

fn verdict(total: Int, raced: Rival?) -> Text {
  rival = raced else return "Next time, your ghost will work this shift beside you."
  lead = total - rival.ghost.total
  if lead == 0 { return "You tied with {rival.name()}." }
  "You {if lead > 0 { "beat" } else { "lost to" }} {rival.name()} by ${lead.abs().with_commas()}."
}

// If the browser won't copy the link, it's shown for the player to copy.
view Challenge() {
  var is_copied = false
  var uncopied: Text? = none

  action copy_link() {
    skip if running

    link = address.challenge_link(game.recording.to_text())
    if await Copier.put(link) is :copied { @is_copied = true } else { @uncopied = link }
  }

  if @uncopied is some(link) {
    <label>"Send this link" <input readonly autofocus value={link}/></label>
  } else {
    <div>
      <button type="button" on.click={copy_link()}>"Challenge a friend"</button>
      <p class="copied" role="status">
        if @is_copied { "Link copied. Whoever opens it will race this run." }
      </p>
    </div>
  }
}
