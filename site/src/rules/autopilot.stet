// A clerk who works by herself, to show how it's done. She has only the controls that a player has.
import ./controls { Controls }
import ./ladder { Ladder, brake_strength, climb_speed, friction, kick_strength, kick_ticks }
import ./room { Point }
import ./shift { Shift }

const cruising_speed = 2400
const boxes_per_trip = 2

// How far to the side of a box her hand may be, and still be sure to take that one.
const leeway = 20 * room.pixel

pub fn steer(shift: Shift) -> Controls {
  if shift.shop.stock.armload.size >= boxes_per_trip { return head_home(shift.ladder) }
  if shift.box_in_reach() is some(id) and shift.shop.wanted_by(id) is not none {
    return Controls { grab: true }
  }

  box = next_box(shift) else return head_home(shift.ladder)
  head_for(box, shift.ladder)
}

// She serves whoever has waited longest.
fn next_box(shift: Shift) -> Point? {
  stock = shift.shop.stock
  customer = try shift.shop.waiting.first_where(waiting => not shift.shop.can_serve(waiting))
  pair = try customer.order.first_where(ordered => not stock.is_carried(ordered))
  stock.center(try stock.boxes.find_where(box => box.pair == pair and box.place != :sold))
}

// She leaves the bottom rung once she'll coast as far as the box, but won't pass it before she's
// up.
fn head_for(box: Point, ladder: Ladder) -> Controls {
  hand = ladder.hand()
  (distance, rise) = ((box.x - hand.x).abs(), max(box.y - hand.y, 0))
  speed = if box.x > hand.x { ladder.speed } else { -ladder.speed }
  is_too_slow = coast(speed, Int.max_value()) < distance - leeway
  is_too_fast = coast(speed, rise / climb_speed) > distance + leeway
  if not ladder.is_on_bottom_rung() {
    return Controls { up: rise > 0, down: is_too_slow or is_too_fast }
  }

  if speed < 0 or is_too_fast { return Controls { down: true } }
  has_room_to_kick = coast(speed + kick_strength, rise / climb_speed + kick_ticks) < distance
  if is_too_slow or (has_room_to_kick and speed < cruising_speed) {
    return Controls { left: box.x < hand.x, right: box.x > hand.x }
  }

  Controls { up: rise > 0 }
}

// How far the ladder rolls in this many ticks, or until it stops.
fn coast(speed: Int, ticks: Int) -> Int {
  rolling = min(ticks, speed.abs() / friction)
  distance = speed.abs() * rolling - friction * rolling * rolling / 2
  if speed < 0 { -distance } else { distance }
}

fn head_home(ladder: Ladder) -> Controls {
  braking_distance = ladder.speed * ladder.speed / (2 * brake_strength)
  is_nearly_there = ladder.x - braking_distance < room.rug_end - 3 * leeway
  Controls {
    down: is_nearly_there or not ladder.is_on_bottom_rung(),
    left: ladder.speed > -cruising_speed,
  }
}
