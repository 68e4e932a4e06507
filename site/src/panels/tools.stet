// Mute and Pause, in the corner of the header.
import icons { Icon }
import ../game
import ../sound

pub view Tools() {
  <div class="tools">
    <Tool
      aria-label="Mute"
      aria-pressed={sound.is_muted}
      data-tip="Mute"
      data-tip-keys="M"
      on.press={sound.toggle()}
    >
      <Icon name={if sound.is_muted { icons.volume_x } else { icons.volume_2 }}/>
    </Tool>
    if game.phase != :welcome {
      <Tool aria-label="Pause" data-tip="Pause" data-tip-keys="P" on.press={game.pause()}>
        <Icon name={icons.pause}/>
      </Tool>
    }
  </div>
}

// A browser makes no click of a tap while another finger is down. So a touch acts as it ends, if
// it's still on the button, and any click that it would have made is prevented.
view Tool(on.press, children: view(), ...button) {
  var is_lifted_here = false

  <button
    class="ghost icon"
    on.click={on.press()}
    on.pointerup={@is_lifted_here = is_near_its_button(event)}
    on.pointercancel={@is_lifted_here = false}
    on.touchend.prevent={if @is_lifted_here { on.press() }}
    ...
  >
    children()
  </button>
}

// A fingertip is wide, so the browser gives a button a touch that's a few pixels outside it.
fn is_near_its_button(event: PointerEvent) -> Bool {
  slack = 16.0
  (-slack <= event.x <= event.width + slack) and (-slack <= event.y <= event.height + slack)
}
