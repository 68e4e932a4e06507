// A clerk who works by herself, to show how it's done. She has only the controls that a player has.
import ./controls { Controls }
import ./ladder { Ladder, brake_strength, climb_speed, friction, kick_strength, kick_ticks }
import ./room { Point }
import ./shift { Shift }
import ./sway { tipping_lean }

const cruising_speed = 2400
const boxes_per_trip = 2

// A pile leans furthest within this many ticks of a jolt.
const swing_ticks = 60
const safe_lean = tipping_lean * 9 / 10

// How far to the side of a box her hand may be, and still be sure to take that one.
const leeway = 20 * room.pixel

pub fn steer(shift: Shift) -> Controls {
  asked = choose_move(shift)
  if shift.ladder.is_on_bottom_rung() and would_spill(shift, asked) { Controls {} } else { asked }
}

fn choose_move(shift: Shift) -> Controls {
  // Part of a party's order is no reason to go home, since she'd only keep it.
  to_hand_over = shift.shop.stock.armload.count(id => shift.shop.fate(id) != :kept)
  if to_hand_over >= boxes_per_trip { return head_home(shift) }
  if shift.box_in_reach() is some(id) and shift.shop.wanted_by(id) is not none {
    return Controls { grab: true }
  }

  box = next_box(shift) else return head_home(shift)
  is_bonus_at_stake = shift.shop.waiting.any(customer => shift.shop.offers_bonus(customer))
  head_for(box, shift.ladder, is_bonus_at_stake and is_by_a_bumper(box, shift.ladder))
}

// Whether this kick or this touch of the brake would set her pile swinging too far. Holding back
// whenever it would has her brake in taps.
fn would_spill(shift: Shift, asked: Controls) -> Bool {
  if not asked.down and asked.heading() == 0 { return false }
  var ladder = copy shift.ladder, sway = copy shift.sway
  if ladder.advance(asked) is some(:bump(_)) { return false }
  sway.advance(ladder.speed - shift.ladder.speed)
  for _ in 0..swing_ticks {
    if sway.lean(shift.shop.stock.armload.size).abs() > safe_lean { return true }
    sway.advance(0)
  }

  false
}

// She serves whoever has waited longest.
fn next_box(shift: Shift) -> Point? {
  stock = shift.shop.stock
  customer = try shift.shop.waiting.first_where(waiting => not shift.shop.can_serve(waiting))
  pair = try customer.order.first_where(ordered => not shift.shop.has_enough(customer, ordered))
  id = try stock.boxes.find_where(box => box.pair == pair and box.place is :shelf | :floor(_))
  stock.center(id)
}

// If she flew past such a box, she'd crash before she could slide down and brake.
fn is_by_a_bumper(box: Point, ladder: Ladder) -> Bool {
  x = box.x - room.hand_offset
  beyond = if x > ladder.x { room.right_bumper - x } else { x - room.left_bumper }
  beyond < room.bay_width
}

// She leaves the bottom rung once she'll coast as far as the box, but won't pass it before she's
// up. If she `must_creep`, she aims to come to rest just beyond it.
fn head_for(box: Point, ladder: Ladder, must_creep: Bool) -> Controls {
  hand = ladder.hand()
  (distance, rise) = ((box.x - hand.x).abs(), max(box.y - hand.y, 0))
  speed = if box.x > hand.x { ladder.speed } else { -ladder.speed }
  is_too_slow = coast(speed, Int.max_value()) < distance - leeway
  is_too_fast = coast(speed, rise / climb_speed) > distance + leeway
    or (must_creep and coast(speed, Int.max_value()) > distance + room.slot_width)
  if not ladder.is_on_bottom_rung() {
    is_too_high = hand.y - box.y > leeway
    return Controls { up: rise > 0, down: is_too_slow or is_too_fast or is_too_high }
  }

  if speed < 0 or is_too_fast { return Controls { down: true } }
  has_room_to_kick = coast(speed + kick_strength, rise / climb_speed + kick_ticks) < distance
  if is_too_slow or (not must_creep and has_room_to_kick and speed < cruising_speed) {
    return Controls { left: box.x < hand.x, right: box.x > hand.x }
  }

  Controls { up: rise > 0 }
}

// How far the ladder rolls in this many ticks, or until it stops.
fn coast(speed: Int, ticks: Int) -> Int {
  rolling = min(ticks, speed.abs() / friction)
  distance = speed.abs() * rolling - friction * rolling * rolling / 2
  if speed < 0 { -distance } else { distance }
}

fn head_home(shift: Shift) -> Controls {
  // A taller pile has to be stopped more gently.
  (ladder, boxes) = (shift.ladder, max(shift.shop.stock.armload.size, boxes_per_trip))
  braking_distance = ladder.speed * ladder.speed * boxes / (4 * brake_strength)
  is_nearly_there = ladder.x - braking_distance < room.rug_end - 3 * leeway
  Controls {
    down: is_nearly_there or not ladder.is_on_bottom_rung(),
    left: ladder.speed > -cruising_speed,
  }
}
