// What the player is asking for during one tick of a shift.

// The rules move in ticks of a fixed length, whatever the screen's frame rate is.
pub const ticks_per_second = 120

pub data Controls {
  left: Bool = false,
  right: Bool = false,
  up: Bool = false,
  down: Bool = false,
  grab: Bool = false,
}

// This is 1 to kick to the right, -1 to kick to the left, and 0 for neither or both.
pub fn Controls.heading(self) -> Int {
  if @left == @right { 0 } else if @right { 1 } else { -1 }
}
