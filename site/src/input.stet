// Turns the keys and fingers that are down into the controls for each tick.
import ./rules/controls { Controls }

pub type Button = left | right | up | down | grab

// These go by a key's position, so that WASD keeps its shape on any keyboard.
pub table button_for(code: Str) -> Button? {
  "ArrowLeft" or "KeyA"  => :left
  "ArrowRight" or "KeyD" => :right
  "ArrowUp" or "KeyW"    => :up
  "ArrowDown" or "KeyS"  => :down
  "Space"                => :grab
  else                   => none
}

// What each key or finger is holding. Two of them may hold the same button.
var held = Map<Text, Button>()

// A press counts for the next tick even if it's over by then.
var fresh = Set<Button>()

pub fn press(holder: Str, button: Button) {
  @held[holder] = button
  @fresh.add(button)
}

pub fn release(holder: Str) { _ = @held.swap_remove(holder) }

pub fn release_all() {
  @held = Map()
  @fresh = Set()
}

pub fn is_held(button: Button) -> Bool { @held.any((_, other) => other == button) }

fn is_asked_for(button: Button) -> Bool { @fresh.has(button) or is_held(button) }

// A grab happens once for each press, however long that's held.
pub fn take_controls() -> Controls {
  asked = Controls {
    left: is_asked_for(:left),
    right: is_asked_for(:right),
    up: is_asked_for(:up),
    down: is_asked_for(:down),
    grab: @fresh.has(:grab),
  }

  @fresh = Set()
  asked
}
