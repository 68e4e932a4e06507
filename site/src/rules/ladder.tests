fn Ladder.hold(edit self, controls: Controls, ticks: Int) {
  for _ in 0..ticks { _ = @advance(controls) }
}

// She's on the bottom rung, and will hit the bumper at this speed on the next tick.
pub fn nearing(bumper: Int, impact: Int) -> Ladder {
  Ladder { x: bumper, speed: (impact + 3) * (if bumper == room.left_bumper { -1 } else { 1 }) }
}

test "a held kick repeats four times a second, and builds speed" {
  var ladder = Ladder()
  ladder.hold(Controls { right: true }, 30)
  expect ladder.speed == 900 - 30 * 3
  ladder.hold(Controls { right: true }, 90)
  expect ladder.speed == 4 * 900 - 120 * 3
}

test "one kick coasts about two boxes, and stops" {
  var ladder = Ladder()
  expect ladder.advance(Controls { right: true }) == some(:kick)
  ladder.hold(Controls {}, 400)
  expect ladder.speed == 0 and ladder.x == 380_000 + 897 * 300 / 2
}

test "a kick does nothing from any rung but the bottom one" {
  rung = each(1..=11)
  var ladder = Ladder()
  ladder.hold(Controls { up: true }, rung * 24)
  ladder.hold(Controls { right: true }, 60)
  expect ladder.height == rung * 48_000 and ladder.x == 380_000
}

test "she brakes only once she has slid all the way down" {
  var ladder = Ladder { speed: 2000, height: 96_000 }
  ladder.hold(Controls { down: true }, 24)
  expect ladder.height == 0 and ladder.speed == 2000 - 24 * 3
  ladder.hold(Controls { down: true }, 10)
  expect ladder.stance == :braking and ladder.speed == 1928 - 10 * 63
  ladder.hold(Controls { down: true, left: true }, 60)
  expect ladder.speed == 0
}

test "a tap moves her one whole rung" {
  var ladder = Ladder { height: 96_000 }
  ladder.hold(Controls { up: true }, 1)
  ladder.hold(Controls {}, 60)
  expect ladder.height == 144_000
  ladder.hold(Controls { down: true }, 1)
  ladder.hold(Controls {}, 60)
  expect ladder.height == 96_000 and ladder.stance == :standing
}

test "a bumper throws the ladder back at a quarter of its speed" {
  var ladder = Ladder { x: 311_000, speed: -2003 }
  expect ladder.advance(Controls {}) == some(:bump(2000))
  expect ladder.x == 310_000 and ladder.speed == 500
}

test "left alone, she always comes to rest on a rung" (moves: List<(Controls, u8)>) {
  var ladder = Ladder()
  for (controls, ticks) in moves { ladder.hold(controls, ticks) }
  ladder.hold(Controls {}, 1400)
  expect ladder.speed == 0 and ladder.height % 48_000 == 0
}
