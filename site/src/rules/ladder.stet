// The rolling ladder, and the clerk on it. Speeds are in units of length for each tick.
import ./controls { Controls, ticks_per_second }
import ./room { Point }

pub const top_speed = 4000
pub const friction = 3
pub const brake_strength = 60
pub const kick_ticks = 30
pub const climb_speed = 2000
pub const slide_speed = 4000
pub const kick_strength = 900

// Hitting a bumper at this speed or more is a crash, which leaves her shaken for a second.
pub const crash_speed = 1000
const shaken_ticks = ticks_per_second

pub type Stance = standing | climbing | sliding | braking

// What made the ladder's speed jump during a tick.
pub type Knock = kick | bump(speed: Int)

pub type Ladder {
  pub readonly x: Int = 380 * room.pixel,
  pub readonly speed: Int = 0,
  // How far her feet are above the bottom rung.
  pub readonly height: Int = 0,
  pub readonly stance: Stance = :standing,
  // The ticks until her leg is ready to kick again.
  pub readonly kick_wait: Int = 0,
  // The ticks until she's over her last crash.
  pub readonly shaken_for: Int = 0,
  // The way that she last kicked: 1 for right, and -1 for left.
  pub readonly facing: Int = 1,
}
  // The ladder stays on its rail, and she stays on the ladder.
  claim room.left_bumper <= @x <= room.right_bumper and -top_speed <= @speed <= top_speed
  claim 0 <= @height <= room.top_rung * room.rung_gap
  claim 0 <= @shaken_for <= shaken_ticks

pub fn Ladder.new() -> Ladder { Ladder {} }

pub fn Ladder.is_on_bottom_rung(self) -> Bool { @height == 0 }

pub fn Ladder.is_shaken(self) -> Bool { @shaken_for > 0 }

pub fn Ladder.hand(self) -> Point {
  // It keeps its place beside her, however she's moving and whichever way she faces.
  claim result.x - @x == 46 * room.pixel and result.y - @height == 72 * room.pixel

  Point { x: @x + room.hand_offset, y: @height + room.hand_height }
}

// For one tick, only friction and the bumpers have acted on the ladder. The controls aren't a
// parameter, so they can't have had a say.
pub spec fn has_coasted(before: Ladder, after: Ladder) -> Bool {
  has_rolled(before.x, before.speed, after)
}

spec fn after_friction(speed: Int) -> Int { speed - speed.clamp(-friction, friction) }

spec fn has_rolled(from: Int, starting_speed: Int, after: Ladder) -> Bool {
  speed = after_friction(starting_speed)
  if from + speed < room.left_bumper {
    after.x == room.left_bumper and after.speed == -speed / 4
  } else if from + speed > room.right_bumper {
    after.x == room.right_bumper and after.speed == -speed / 4
  } else {
    after.x == from + speed and after.speed == speed
  }
}

// For one tick, she has braked if she was asked to, or else kicked if she was and her leg was
// ready.
pub spec fn has_used_feet(before: Ladder, after: Ladder, controls: Controls) -> Bool {
  has_rolled(before.x, pushed_speed(before, controls), after)
}

spec fn pushed_speed(before: Ladder, controls: Controls) -> Int {
  push = if controls.down {
    -before.speed.clamp(-brake_strength, brake_strength)
  } else if before.kick_wait <= 1 {
    (Int(controls.right) - Int(controls.left)) * kick_strength
  } else {
    0
  }

  (before.speed + push).clamp(-top_speed, top_speed)
}

// On its next tick, the ladder hits either bumper at a speed of 1000 or more.
pub spec fn will_crash(ladder: Ladder, controls: Controls) -> Bool {
  speed =
    after_friction(if ladder.height > 0 { ladder.speed } else { pushed_speed(ladder, controls) })
  speed.abs() >= 1000 and not (room.left_bumper <= ladder.x + speed <= room.right_bumper)
}

// Plays one tick.
pub fn Ladder.advance(edit self, controls: Controls) -> Knock? {
  // Kicks and brakes: she uses her feet on the bottom rung, and only coasts above it.
  claim if old @height > 0 {
    has_coasted(old self, self)
  } else {
    has_used_feet(old self, self, controls)
  }

  // That says nothing of the result, which the page shows and sounds, so these three do. Up there
  // she never kicks, and unless there's a bump to report, only friction slows the ladder.
  claim if old @height > 0 { result != some(:kick) }
  claim if old @height > 0 and result is none { (@speed - old @speed).abs() <= friction }

  // On the bottom rung, a kick with a rested leg always happens.
  claim if old @height == 0 and old @kick_wait == 0 and not controls.down {
    controls.left == controls.right or result is not none
  }

  // Crashes: she's shaken by just those bumps that the page calls a crash.
  claim will_crash(old self, controls) == (result is some(:bump(speed)) and speed >= crash_speed)
  claim @shaken_for
    == if will_crash(old self, controls) { 120 } else { max(old @shaken_for - 1, 0) }

  has_kicked = @use_feet(controls)
  impact = @roll()
  has_crashed = impact is some(speed) and speed >= crash_speed
  @shaken_for = if has_crashed { shaken_ticks } else { max(@shaken_for - 1, 0) }
  @climb(controls)
  if impact is some(speed) { :bump(speed) } else if has_kicked { :kick } else { none }
}

// Returns whether she kicked. One foot can't do both, so braking wins over kicking.
fn Ladder.use_feet(edit self, controls: Controls) -> Bool {
  @kick_wait = max(@kick_wait - 1, 0)
  if not @is_on_bottom_rung() { return false }
  if controls.down {
    @speed = slowed(@speed, brake_strength)
    return false
  }

  if controls.heading() == 0 or @kick_wait > 0 { return false }
  @speed = (@speed + controls.heading() * kick_strength).clamp(-top_speed, top_speed)
  @kick_wait = kick_ticks
  @facing = controls.heading()
  true
}

// Returns how fast the ladder hit a bumper, if it did.
fn Ladder.roll(edit self) -> Int? {
  @speed = slowed(@speed, friction)
  unhindered = @x + @speed
  @x = unhindered.clamp(room.left_bumper, room.right_bumper)
  if @x == unhindered { return none }
  impact = @speed.abs()
  @speed = -@speed / 4
  impact
}

fn slowed(speed: Int, loss: Int) -> Int {
  if speed > 0 { max(speed - loss, 0) } else { min(speed + loss, 0) }
}

// If the keys are let go between two rungs, she carries on to the next one.
fn Ladder.climb(edit self, controls: Controls) {
  rung_below = @height / room.rung_gap * room.rung_gap
  is_between_rungs = @height > rung_below
  if controls.down and @is_on_bottom_rung() {
    @stance = :braking
  } else if controls.down or (is_between_rungs and @stance == :sliding) {
    @stance = :sliding
    @height = max(@height - slide_speed, if is_between_rungs { rung_below } else { 0 })
  } else if (controls.up or is_between_rungs) and @height < room.top_rung * room.rung_gap {
    @stance = :climbing
    @height = min(@height + climb_speed, rung_below + room.rung_gap)
  } else {
    @stance = :standing
  }
}

// Reach: wherever a box is, on the wall or on the floor, there's a place on the rail and a rung
// from which it's in reach. That doesn't say that she can get there in time.
pub proof fn every_box_can_be_reached(slot: Int, floor_x: room.FloorX) {
  require 0 <= slot < room.slot_count
  claim can_be_reached(room.slot_center(slot)) and can_be_reached(room.floor_center(floor_x))
}

spec fn can_be_reached(box: Point) -> Bool {
  x = (box.x - room.hand_offset).clamp(room.left_bumper, room.right_bumper)
  rung = ((box.y - room.hand_height) / room.rung_gap).clamp(0, room.top_rung)
  hand = Ladder { x, height: rung * room.rung_gap }.hand()
  box.squared_distance(hand) <= room.reach * room.reach
}
