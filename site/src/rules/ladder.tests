fn Ladder.hold(edit self, controls: Controls, ticks: Int) {
  for _ in 0..ticks { _ = @advance(controls) }
}

// She's on the bottom rung, and will hit the bumper at this speed on the next tick.
pub fn nearing(bumper: Int, impact: Int) -> Ladder {
  Ladder { x: bumper, speed: (impact + 3) * (if bumper == room.left_bumper { -1 } else { 1 }) }
}

test "a held kick repeats four times a second, and builds speed" {
  var ladder = Ladder()
  ladder.hold(Controls { right: true }, 30)
  expect ladder.speed == 900 - 30 * 3
  ladder.hold(Controls { right: true }, 90)
  expect ladder.speed == 4 * 900 - 120 * 3
}

test "one kick coasts about two boxes, and stops" {
  var ladder = Ladder()
  expect ladder.advance(Controls { right: true }) == some(:kick)
  ladder.hold(Controls {}, 400)
  expect ladder.speed == 0 and ladder.x == 380_000 + 897 * 300 / 2
}

test "a kick does nothing from any rung but the bottom one" {
  rung = each(1..=11)
  var ladder = Ladder()
  ladder.hold(Controls { up: true }, rung * 24)
  ladder.hold(Controls { right: true }, 60)
  expect ladder.height == rung * 48_000 and ladder.x == 380_000
}

test "she brakes only once she has slid all the way down" {
  var ladder = Ladder { speed: 2000, height: 96_000 }
  ladder.hold(Controls { down: true }, 24)
  expect ladder.height == 0 and ladder.speed == 2000 - 24 * 3
  ladder.hold(Controls { down: true }, 10)
  expect ladder.stance == :braking and ladder.speed == 1928 - 10 * 63
  ladder.hold(Controls { down: true, left: true }, 60)
  expect ladder.speed == 0
}

test "a tap moves her one whole rung" {
  var ladder = Ladder { height: 96_000 }
  ladder.hold(Controls { up: true }, 1)
  ladder.hold(Controls {}, 60)
  expect ladder.height == 144_000
  ladder.hold(Controls { down: true }, 1)
  ladder.hold(Controls {}, 60)
  expect ladder.height == 96_000 and ladder.stance == :standing
}

test "a bumper throws the ladder back at a quarter of its speed" {
  var ladder = Ladder { x: 311_000, speed: -2003 }
  expect ladder.advance(Controls {}) == some(:bump(2000))
  expect ladder.x == 310_000 and ladder.speed == 500
}

test "a crash into either bumper shakes her for 120 ticks, and a gentler touch doesn't" {
  (bumper, impact) = (each(room.left_bumper, room.right_bumper), each(999, 1000, 3997))
  var ladder = nearing(bumper, impact)
  for tick in 1..=130 {
    ladder.hold(Controls {}, 1)
    expect ladder.is_shaken() == (impact >= 1000 and tick <= 120)
  }
}

test "another crash starts the second again, and a gentler touch lets it run on" {
  (impact, ticks_left) = each((999, 49), (1000, 120))
  var ladder = Ladder { ..nearing(room.left_bumper, impact), shaken_for: 50 }
  ladder.hold(Controls {}, 1)
  expect ladder.shaken_for == ticks_left
}

test "being shaken makes no difference to how she moves" (moves: List<(Controls, u8)>) {
  var steady = Ladder(), shaken = Ladder { shaken_for: 120 }
  for (controls, ticks) in moves {
    steady.hold(controls, ticks)
    shaken.hold(controls, ticks)
    expect steady == Ladder { ..shaken, shaken_for: steady.shaken_for }
  }
}

test "left alone, she always comes to rest on a rung" (moves: List<(Controls, u8)>) {
  var ladder = Ladder()
  for (controls, ticks) in moves { ladder.hold(controls, ticks) }
  ladder.hold(Controls {}, 1400)
  expect ladder.speed == 0 and ladder.height % 48_000 == 0
}
