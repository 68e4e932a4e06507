// The end of a shift.
import widgets/dialog
import ../game
import ./till_roll { TillRoll }

pub view ClosingDialog() {
  <dialog.AlertDialog class="closing" aria-label="Closing time" on.close={game.leave()}>
    // The receipt gets the focus, so that a last jab at Space doesn't press a button.
    <div class="roll" tabindex="0" role="region" aria-label="Receipt" autofocus>
      <TillRoll shop={game.current.shop}/>
    </div>
    <div class="stack next">
      <h2>"Closing time"</h2>
      <button type="button" class="primary" on.click={game.start_over()}>"Work it again"</button>
      <button type="button" on.click={game.leave()}>"Pick another shift"</button>
    </div>
  </dialog.AlertDialog>
}
