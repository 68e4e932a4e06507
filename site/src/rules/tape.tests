test "a tape keeps every tick, and reads back from its text" (moves: List<(Controls, u8)>) {
  var tape = Tape(), played = List<Controls>()
  for (asked, ticks) in moves {
    for _ in 0..ticks {
      tape.record(asked)
      played.push(asked)
    }
  }

  expect tape.stretches.flat_map(stretch => List.filled(stretch.ticks, stretch.controls)) == played
  expect Tape.from_text(tape.to_text(), played.size) == tape
}

test "ticks with the same controls share a letter" {
  var tape = Tape()
  for _ in 0..72 { tape.record(Controls { right: true }) }
  tape.record(Controls { up: true, grab: true })
  tape.record(Controls { left: true, down: true })
  expect tape.to_text() == "3.c72u1j1"
}

test "each letter means what it does in links that have been sent" {
  var tape = Tape()
  for grab in [false, true] {
    for down in [false, true] {
      for up in [false, true] {
        for right in [false, true] {
          for left in [false, true] { tape.record(Controls { left, right, up, down, grab }) }
        }
      }
    }
  }

  text = "3.a1b1c1d1e1f1g1h1i1j1k1l1m1n1o1p1q1r1s1t1u1v1w1x1y1z1A1B1C1D1E1F1"
  expect tape.to_text() == text and Tape.from_text(text, 32) == tape
}

test "text that's cut short, too long or garbled is refused" {
  text =
    each("", "a9", "a11", "a10b", "a0b10", "a-5b15", "Z10", "10", "a10é", "a99999999999999999999")
  written = each("", "1.", "2.", "3.") + text
  expect Tape.from_text(written, 10) is none and not is_from_other_rules(written, 10)
}

test "any text that's accepted has the right length" (text: Text, length: u8) {
  if Tape.from_text(each("", "3.") + text, length) is some(tape) {
    expect tape.stretches.sum(stretch => stretch.ticks) == length
  }
}

test "the same keys are played under this edition's number, and under no other" (
  moves: List<Controls>,
  number: u8?,
) {
  var tape = Tape()
  for asked in moves { tape.record(asked) }
  keys = tape.to_text().cut('.').1 else panic("it names no edition")
  text = if number is some(named) { "{named}.{keys}" } else { Text(keys) }
  expect (Tape.from_text(text, moves.size) is not none) == (number == 3)
  expect is_from_other_rules(text, moves.size) == (number != 3)
}
