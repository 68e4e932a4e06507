// A game in which a shoe clerk coasts along a wall of boxes on a rolling ladder.
import widgets/tooltips
import ./copier { Copier, ToClipboard }
import ./game
import ./hotkeys
import ./input
import ./panels/closing { ClosingDialog }
import ./panels/pad { Pad }
import ./panels/pause { PauseDialog }
import ./panels/scoreboard { Scoreboard }
import ./panels/stage { Stage }
import ./panels/tools { Tools }
import ./panels/welcome { Welcome }

with Copier = ToClipboard {}

fn press_key(event: KeyEvent) {
  is_plain = not (event.ctrl or event.meta or event.alt)
  if game.is_at_work and is_plain and input.button_for(event.code) is some(button) {
    event.prevent_default()
    if not event.repeat { game.press(event.code, button) }
  } else {
    hotkeys.press(event)
  }
}

view Page() {
  <main
    class="dark"
    class.welcoming={game.phase == :welcome}
    on.keydown={press_key(event)}
    on.keyup={input.release(event.code)}
  >
    <header>
      <h1>"The Rolling Shoe Ladder"</h1>
      <Scoreboard shift={game.current} ghost={game.ghost_shift}/>
      <Tools/>
    </header>
    <Stage/>
    if game.phase == :welcome { <Welcome/> } else { <Pad/> }
    if game.phase == :paused { <PauseDialog/> }
    if game.phase == :closed { <ClosingDialog/> }
    <tooltips.Tooltips/>
  </main>
}
