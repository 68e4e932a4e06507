// The buttons under the scene, which suit fingers and light up for keys, with advice between them.
import icons { Icon }
import ../game
import ../input { Button }
import ../rules/coach

pub view Pad() {
  live advice = coach.advise(game.current, input.is_held(:left) or input.is_held(:right))

  <footer on.contextmenu.prevent={}>
    <div class="kicks">
      <PadButton button={:left} label="Kick left"><Icon name={icons.arrow_left}/>"Kick"</PadButton>
      <PadButton button={:right} label="Kick right">
        <Icon name={icons.arrow_right}/>"Kick"
      </PadButton>
    </div>
    <p class="advice" class.alarm={@advice is :shaken | :too_high | :steady}>{@advice.words}</p>
    <div class="moves">
      <PadButton button={:up} label="Climb"><Icon name={icons.arrow_up}/>"Climb"</PadButton>
      <PadButton button={:down} label="Slide, brake">
        <Icon name={icons.arrow_down}/>"Slide, brake"
      </PadButton>
      <PadButton button={:grab} label="Snatch"><Icon name={icons.space}/>"Snatch"</PadButton>
    </div>
  </footer>
}

// The empty on.pointermove makes the button follow a finger that slips off, so it hears it lift.
view PadButton(button: Button, label: Str, children: view()) {
  <button
    class="pad-{button.name}"
    class.held={input.is_held(button)}
    aria-label={label}
    tabindex="-1"
    on.pointerdown={game.press("pointer {event.id}", button)}
    on.pointermove={}
    on.pointerup={input.release("pointer {event.id}")}
    on.pointercancel={input.release("pointer {event.id}")}
  >
    children()
  </button>
}
