// A recording of the controls, which is short enough as text to put in a link.
import ./controls { Controls }

// The edition of the rules. Raise it with any change that makes a tape play differently, since the
// replay would no longer be its player's run.
pub const edition = 1

// The same controls, for some ticks in a row.
pub data Stretch { controls: Controls, ticks: Int }

pub type Tape { pub readonly stretches: List<Stretch> = [] }
  claim every stretch in @stretches { stretch.ticks > 0 }

pub fn Tape.new() -> Tape { Tape {} }

// Adds one tick.
pub fn Tape.record(edit self, asked: Controls) {
  if @stretches.last()?.controls == asked {
    @stretches[@stretches.size - 1].ticks += 1
  } else {
    @stretches.push(Stretch { controls: asked, ticks: 1 })
  }
}

// Each stretch is written as a letter for its controls, and then its ticks, as in "c72e130q1".
// Saved ghosts and links depend on this form.
const letters = "abcdefghijklmnopqrstuvwxyzABCDEF"

pub fn Tape.to_text(self) -> Text {
  @stretches.map(stretch => "{Char(letters[to_bits(stretch.controls)])}{stretch.ticks}").join("")
}

// The text may come from anyone, so this accepts only a tape of just the length that's expected.
pub fn Tape.from_text(text: Str, length: Size) -> Tape? {
  var stretches = List<Stretch>(), ticks_left: Int = length, at = 0
  while at < text.size {
    bits = try letters.bytes.find(text[at])
    end = text.bytes.skip(at + 1, digits)
    ticks = try text[at + 1..end].to_int()
    if not (0 < ticks <= ticks_left) { return none }
    stretches.push(Stretch { controls: from_bits(bits), ticks })
    ticks_left -= ticks
    at = end
  }

  if ticks_left == 0 { Tape { stretches } } else { none }
}

const digits = ascii_set("0123456789")

fn to_bits(asked: Controls) -> Int {
  Int(asked.left)
    + 2 * Int(asked.right)
    + 4 * Int(asked.up)
    + 8 * Int(asked.down)
    + 16 * Int(asked.grab)
}

fn from_bits(bits: Int) -> Controls {
  Controls {
    left: bits & 1 != 0,
    right: bits & 2 != 0,
    up: bits & 4 != 0,
    down: bits & 8 != 0,
    grab: bits & 16 != 0,
  }
}
