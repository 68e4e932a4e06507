// A game in which a shoe clerk coasts along a wall of boxes on a rolling ladder.
import icons { Icon }
import widgets/tooltips
import ./copier { Copier, ToClipboard }
import ./game
import ./hotkeys
import ./input
import ./panels/closing { ClosingDialog }
import ./panels/pad { Pad }
import ./panels/pause { PauseDialog }
import ./panels/scoreboard { Scoreboard }
import ./panels/stage { Stage }
import ./panels/welcome { Welcome }
import ./sound

with Copier = ToClipboard {}

fn press_key(event: KeyEvent) {
  is_plain = not (event.ctrl or event.meta or event.alt)
  if game.is_at_work and is_plain and input.button_for(event.code) is some(button) {
    event.prevent_default()
    if not event.repeat { game.press(event.code, button) }
  } else {
    hotkeys.press(event)
  }
}

view Page() {
  <main
    class="dark"
    class.welcoming={game.phase == :welcome}
    on.keydown={press_key(event)}
    on.keyup={input.release(event.code)}
  >
    <header>
      <h1>"The Rolling Shoe Ladder"</h1>
      <Scoreboard shift={game.current} ghost={game.ghost_shift}/>
      <Tools/>
    </header>
    <Stage/>
    if game.phase == :welcome { <Welcome/> } else { <Pad/> }
    if game.phase == :paused { <PauseDialog/> }
    if game.phase == :closed { <ClosingDialog/> }
    <tooltips.Tooltips/>
  </main>
}

view Tools() {
  <div class="tools">
    <Tool
      aria-label="Mute"
      aria-pressed={sound.is_muted}
      data-tip="Mute"
      data-tip-keys="M"
      on.press={sound.toggle()}
    >
      <Icon name={if sound.is_muted { icons.volume_x } else { icons.volume_2 }}/>
    </Tool>
    if game.phase != :welcome {
      <Tool aria-label="Pause" data-tip="Pause" data-tip-keys="P" on.press={game.pause()}>
        <Icon name={icons.pause}/>
      </Tool>
    }
  </div>
}

// A browser makes no click of a tap while another finger is down. So a touch acts as it ends, if
// it's still on the button, and any click that it would have made is prevented.
view Tool(on.press, children: view(), ...button) {
  var is_lifted_here = false

  <button
    class="ghost icon"
    on.click={on.press()}
    on.pointerup={@is_lifted_here = is_near_its_button(event)}
    on.pointercancel={@is_lifted_here = false}
    on.touchend.prevent={if @is_lifted_here { on.press() }}
    ...
  >
    children()
  </button>
}

// A fingertip is wide, so the browser gives a button a touch that's a few pixels outside it.
fn is_near_its_button(event: PointerEvent) -> Bool {
  slack = 16.0
  (-slack <= event.x <= event.width + slack) and (-slack <= event.y <= event.height + slack)
}
