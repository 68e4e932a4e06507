import widgets/dialog
import ../game
import ../hotkeys

pub view PauseDialog() {
  <dialog.Dialog aria-label="On a break" on.close={game.resume()} on.keydown={hotkeys.press(event)}>
    <div class="stack">
      <h2>"On a break"</h2>
      <p>"The clock has stopped, and the customers will wait."</p>
      <div class="row">
        <button type="button" class="primary" autofocus on.click={game.resume()}>
          "Back to work"
        </button>
        <button type="button" on.click={game.start_over()}>"Start over"</button>
        <button type="button" class="ghost" on.click={game.leave()}>"Leave the shift"</button>
      </div>
    </div>
  </dialog.Dialog>
}
