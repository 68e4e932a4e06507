// Some pairs, and some moments of a shift, that the tests of several rules begin from.
import ./recordings { idle_after }
import ./shift { Shift, arrivals, pick_up, shift_with }
import ./shoes { Pair }

pub const boots = Pair { style: :boots, half_sizes: 16 }
pub const heels = Pair { style: :heels, half_sizes: 12 }
pub const loafers = Pair { style: :loafers, half_sizes: 11 }
pub const sneakers = Pair { style: :sneakers, half_sizes: 22 }
pub const slippers = Pair { style: :slippers, half_sizes: 10 }

// She's at the counter with two of a party's three pairs, which she snatched on the fly.
pub fn with_part_of_an_order() -> Shift {
  var shift = shift_with([[boots, heels, loafers], [sneakers]])
  for pair in [boots, sneakers, slippers, heels] {
    _ = pick_up(edit shift, pair, is_flying: pair == boots or pair == heels)
  }

  shift
}

// The party of four orders these in shift 77.
pub const twin_boots = Pair { style: :boots, half_sizes: 23 }
pub const their_slippers = Pair { style: :slippers, half_sizes: 15 }
pub const their_order: List<Pair> = [twin_boots, twin_boots, their_slippers, loafers]

// She has done nothing, and that party has just come in.
pub fn with_twins() -> Shift {
  var shift = Shift(77)
  _ = arrivals(edit shift, idle_after(77, "i1").ticks()[..9840])
  shift
}
