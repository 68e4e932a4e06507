// A finished shift that's played again from its tape. The ghost has a shop of her own, so she never
// takes a box or a customer from the player.
import ./receipt { Receipt }
import ./shift { Seed, Shift, closing_tick }
import ./tape { Tape, edition }

pub type Ghost {
  pub readonly shift: Shift,
  // What her receipt will come to. It's found by playing the tape, so a link can't just assert it.
  pub readonly total: Int = 0,
  tape: Tape,
  stretch: Int = 0,
  ticks_into_stretch: Int = 0,
}

// This is none unless the text is the tape of a whole shift.
pub fn Ghost.summon(seed: Seed, text: Str) -> Ghost? {
  claim if result is some(ghost) { ghost.total >= 0 }

  // Editions: every ghost is made here, and none from a tape that doesn't name this edition.
  claim if result is not none { text.starts_with("{edition}.") }

  fresh = Ghost { shift: Shift(seed), tape: try Tape.from_text(text, closing_tick) }
  var rehearsal = copy fresh
  for _ in 0..closing_tick { rehearsal.advance() }
  Ghost { ..fresh, total: Receipt(rehearsal.shift.shop).total() }
}

// Plays one tick.
pub fn Ghost.advance(edit self) {
  stretch = copy @tape.stretches.get(@stretch) else return
  _ = @shift.advance(stretch.controls)
  @ticks_into_stretch += 1
  if @ticks_into_stretch == stretch.ticks {
    @stretch += 1
    @ticks_into_stretch = 0
  }
}
