test "a tape keeps every tick, and reads back from its text" (moves: List<(Controls, u8)>) {
  var tape = Tape(), played = List<Controls>()
  for (asked, ticks) in moves {
    for _ in 0..ticks {
      tape.record(asked)
      played.push(asked)
    }
  }

  expect tape.stretches.flat_map(stretch => List.filled(stretch.ticks, stretch.controls)) == played
  expect Tape.from_text(tape.to_text(), played.size) == tape
}

test "ticks with the same controls share a letter" {
  var tape = Tape()
  for _ in 0..72 { tape.record(Controls { right: true }) }
  tape.record(Controls { up: true, grab: true })
  tape.record(Controls { left: true, down: true })
  expect tape.to_text() == "c72u1j1"
}

test "text that's cut short, too long or garbled is refused" {
  text =
    each("", "a9", "a11", "a10b", "a0b10", "a-5b15", "Z10", "10", "a10é", "a99999999999999999999")
  expect Tape.from_text(text, 10) is none
}

test "any text that's accepted has the right length" (text: Text, length: u8) {
  if Tape.from_text(text, length) is some(tape) {
    expect tape.stretches.sum(stretch => stretch.ticks) == length
  }
}
