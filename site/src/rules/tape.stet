// A recording of the controls, which is short enough as text to put in a link.
import ./controls { Controls }

// The edition of the rules. Raise it with any change that makes a tape play differently, since the
// replay would no longer be its player's run.
pub const edition = 3

// The same controls, for some ticks in a row.
pub data Stretch { controls: Controls, ticks: Int }

pub type Tape { pub readonly stretches: List<Stretch> = [] }
  claim every stretch in @stretches { stretch.ticks > 0 }

pub fn Tape.new() -> Tape { Tape {} }

// Adds one tick.
pub fn Tape.record(edit self, asked: Controls) {
  if @stretches.last()?.controls == asked {
    @stretches[@stretches.size - 1].ticks += 1
  } else {
    @stretches.push(Stretch { controls: asked, ticks: 1 })
  }
}

// A tape is written as its edition, a dot and its keys, as in "3.c72e130q1". There, each stretch is
// a letter for its controls, and then its ticks. Saved ghosts and links depend on this form.
const letters = "abcdefghijklmnopqrstuvwxyzABCDEF"

pub fn Tape.to_text(self) -> Text {
  keys = @stretches.map(stretch => "{Char(letters[to_bits(stretch.controls)])}{stretch.ticks}")
  "{edition}.{keys.join("")}"
}

// The text may come from anyone, so this accepts only a tape of this edition, and of just the
// length that's expected.
pub fn Tape.from_text(text: Str, length: Size) -> Tape? {
  read_keys(try text.strip_prefix("{edition}."), length)
}

// Whether a tape is whole, but is from another edition or from before there were any.
pub fn is_from_other_rules(text: Str, length: Size) -> Bool {
  (number, some(keys)) = text.cut('.') else return read_keys(text, length) is not none
  number.parse_digits(10) is some(other)
    and other != edition
    and read_keys(keys, length) is not none
}

fn read_keys(text: Str, length: Size) -> Tape? {
  var stretches = List<Stretch>(), ticks_left: Int = length, at = 0
  while at < text.size {
    bits = try letters.bytes.find(text[at])
    end = text.bytes.skip(at + 1, digits)
    ticks = try text[at + 1..end].to_int()
    if not (0 < ticks <= ticks_left) { return none }
    stretches.push(Stretch { controls: from_bits(bits), ticks })
    ticks_left -= ticks
    at = end
  }

  if ticks_left == 0 { Tape { stretches } } else { none }
}

const digits = ascii_set("0123456789")

fn to_bits(asked: Controls) -> Int {
  Int(asked.left)
    + 2 * Int(asked.right)
    + 4 * Int(asked.up)
    + 8 * Int(asked.down)
    + 16 * Int(asked.grab)
}

fn from_bits(bits: Int) -> Controls {
  Controls {
    left: bits & 1 != 0,
    right: bits & 2 != 0,
    up: bits & 4 != 0,
    down: bits & 8 != 0,
    grab: bits & 16 != 0,
  }
}
