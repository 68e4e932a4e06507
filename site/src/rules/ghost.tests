import ./autopilot

// A whole shift of the autopilot's, and the text of its tape.
pub fn autopilot_run(seed: Seed) -> (Shift, Text) {
  var played = Shift(seed), recording = Tape()
  while not played.is_over() {
    asked = autopilot.steer(played)
    recording.record(asked)
    _ = played.advance(asked)
  }

  (played, recording.to_text())
}

test "a ghost ends her shift exactly as it was played" {
  seed = each(1, 2, 99_999_999)
  (played, text) = autopilot_run(seed)
  var ghost = Ghost.summon(seed, text) else panic("the tape was refused")
  expect ghost.shift == Shift(seed) and ghost.total == Receipt(played.shop).total()
  for _ in 0..closing_tick + 5 { ghost.advance() }
  expect ghost.shift == played
}

// If this fails, a change to the rules has made every saved ghost and link play differently.
test "shift 2 still plays as it did when ghosts were first saved" {
  expect Ghost.summon(2, autopilot_run(2).1)?.total == 1839
}

test "a tape of part of a shift makes no ghost" {
  expect Ghost.summon(2, "e96q1i14303")?.total == 30
  expect Ghost.summon(2, "e96q1i1430") is none
}
