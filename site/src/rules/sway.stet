// How her armload sways. Each change in the ladder's speed rocks her like a weight on a spring, and
// the pile in her arms magnifies that.

// A pile that leans further than this, either way, loses its top box.
pub const tipping_lean = 100_000

// These make her rock about once a second, and steady herself in about two.
const spring_softness = 360
const speed_kept_in_40 = 39

pub data Sway { offset: Int = 0, speed: Int = 0 }

// Plays one tick, in which the ladder's speed changed by `jolt`. She lags behind the ladder.
pub fn Sway.advance(edit self, jolt: Int) {
  @speed = (@speed - jolt - @offset / spring_softness) * speed_kept_in_40 / 40
  @offset += @speed
}

// How far a pile of this many boxes leans to the right.
pub fn Sway.lean(self, boxes: Int) -> Int {
  if boxes == 0 { 0 } else { @offset * (boxes + 1) }
}

pub fn Sway.topples(self, boxes: Int) -> Bool { @lean(boxes).abs() > tipping_lean }

// Sway: however she's rocking, one more box leans further, and never saves a pile that would
// topple.
pub proof fn each_box_sways_more(sway: Sway, boxes: Size) {
  claim if sway.offset != 0 { sway.lean(boxes + 1).abs() > sway.lean(boxes).abs() }
  claim if sway.topples(boxes) { sway.topples(boxes + 1) }
}

// Nothing falls from empty arms, or while she's steady.
pub proof fn steady_arms_drop_nothing(sway: Sway, boxes: Size) {
  claim if boxes == 0 or sway.offset == 0 { not sway.topples(boxes) }
}
