// Whole shifts that stand for the ghosts in people's browsers and links. Those can't be recorded
// again, so nor should these be.
import unicode
import ./controls { Controls }
import ./shift { Seed, closing_tick }
import ./tape { Tape }

pub data Recording { seed: Seed, keys: Text }

// They're runs of the first edition.
pub fn Recording.text(self) -> Text { "1.{@keys}" }

// The keys, in a tape's letters, and then none until closing.
pub fn idle_after(seed: Seed, keys: Str) -> Recording {
  ticks = unicode.split_where(keys, unicode.is_letter).filter_map(digits => digits.to_int()).sum()
  Recording { seed, keys: "{keys}a{closing_tick - ticks}" }
}

pub fn Recording.link(self) -> Text { "/?shift={@seed}#ghost={@text()}" }

pub fn Recording.tape(self) -> Tape {
  Tape.from_text(@text(), closing_tick) else panic("the tape was refused")
}

// What was asked for at each tick.
pub fn Recording.ticks(self) -> List<Controls> {
  @tape().stretches.flat_map(stretch => List.filled(stretch.ticks, stretch.controls))
}

// She fetches two or three boxes at a time, and drops none.
pub const careful = Recording {
  seed: 2,
  keys: [
    "c31e216a140q1i73m35i5b61e72a135q1j36c1i11e253q1i44m83c61e168a195q1a67i61m23b1e48a4q1j24b31",
    "a68b1a201i2a1i3j16b1j21i15c61e144a158q1m72i23b61e216a142q1j108i4e133q1i8m59c61e120a172q1m60",
    "i24b31e168a73q1j84b31a13b17a30i2a1i10j8b1i7j22i16c61e72a72q1e72a171q1j72b121a251i1j15b1j21",
    "i16e181q1m91c61e216a167q1i73m35i17b61e72a296q1j36b21j6b1j13i15c1e48a49q1e57m53i5e133q1j67b61",
    "i2j23i15c31e120a37q1i25m35c31e72a119q1j36b121a40b1a253i3b1i14j22i16c61e120a178q1i13m47i23b61",
    "e96a131q1j48b1a20i3j1b1j18b1j17i16c31i1e98q1m50c1i1e253q1j127b91a40b1a177i6j8b1i7j22i16c31",
    "e216a21q1i37m71c1e144a13q1j72b91a40b1a143i8j1b1i13j22i16c1e181q1m91i2b1e174m87i2c1i7e221q1",
    "i52m59c61e47q1e72a35q1j60b121a40b1a105i8a1i2j16b1j20i16c61e192a74q1a17i56q1j39b121a181b1a36",
    "i4a1i9j9b1i5j22i2e65m6e28q1m37c61i3e220q1e19a340q1j120b91a184",
  ].join(""),
}

// She fetches every order at once, until she crashes at the counter and leaves without selling.
// From then on she has mostly the wrong boxes.
pub const greedy = Recording {
  seed: 99_999_999,
  keys: [
    "c66e114q1e30a78q1a84i6q1i18m60i24b12q4i18c6a6q1i18b36e120a114q1j60b36a36b6a60i12j18b6a18q1",
    "j132c66e222q1e18a72i6q1j90m36i18b66e72a360q1m36c36e120a54q1e48a42q1j72m12c6i12e222m114b6i12",
    "e246q1i30m96c36e186q1j96b66a36b6a246i6j246b6i6e258q1i60m72c66e144a138q1m72i24b66e66q1e102a66",
    "i6q1m90i24c36i6e258q1i108m24i6b18e48q1m24i12c6i6e234q1i96m24c66e48a174q1j24b126a48b6a216i6",
    "j24b6j192c66e240a240q1i30m90b66e192a6q1a204i6q1m90i18c66e264a72q1i66m66i18b66e144a138q1a72q1",
    "m72i24c36e162q1e78a108i6q1i102m24c6e48a42q1m24c6i6e180m90i12b6i6e186q1j96b66a36b6a192i6j228",
    "c66e96a192q1a120q1m48i18b6e114q1j54m6b36i6e264a30q1j132b66a84i6j90c66e168a120q1i66m18i24b66",
    "e48a186q1m24i18b6i12e234q1i24m96c6i6e162q1i24m59",
  ].join(""),
}

// She piles up boxes that nobody wants, grabs as she slides, and keeps crashing at the counter.
pub const reckless = Recording {
  seed: 20_270_108,
  keys: [
    "e18q1m12c66e96a36q1i18m30i36b66e72a18i23r1e17d14j28x1q1m6i24c36i31y1B1F1k9f13q1m12i12c6e72",
    "a54q1m36i12b36i6e54i100b291e162q1i12m72c66e144a78q1a168i18q1m54i18b66e168a78i100b256c18i6e78",
    "i14y1i14y1i14y1i14y1e162q1i48m36c6e6i100b268c6e72a144q1m36c6e234q1m120c6i6e108i14y1i14y1i14",
    "y1i14y1b66a36b6a24i18j18i18c36e234q1m36i100b306c90e264a36q1i114m18i24b66e48a30q1e96a6D1o26",
    "e30x1d3z1q1j48b36a12i18j18i6b6i12e36i100b306e18h3C1m36q1E1q2e138q1e24q1i24m60c66e120a156g30",
    "w1C1o7l34v1q1j36b30c6e114q1j60b54i14y1i14y1i14y1i14y1b48e24u1e24u1e24u1e24u1e24u1e24u1j78b36",
    "a30b6a48t1q1F1z1w1y1q1j24a37z1i9k18A1q1c66a36c6a132q1i36e258i100b346e150i100b244i66c66e264a6",
    "q1a114q1i30m66i100c242i6b84e210q1a48i90m18i24c12i18b6e24u1e24u1e24u1e24u1e24u1e24u1e24u1e24",
    "u1e24u1j42e24u1e24u1e24u1e24u1e24u1e24u1e24u1e24u1j24i100b323q1c78e48a78q1m24i18q1i18b36e162",
    "q1i24m60i18c60e48i14y1i14y1i14y1i14y1c36e84i14y1i14y1i14y1i14y1b18i6e114q1j12i100b240a24e24",
    "u1e24u1e24u1e24u1e24u1e24u1e24u1j90a204i100b180",
  ].join(""),
}

// She fetches four boxes at a time, and picks up what she spills. She crashes into both bumpers,
// and waits at the counter until she's steady enough to sell.
pub const busy = Recording {
  seed: 37,
  keys: [
    "c66e240a126q1i18m30q1m72i18b66e216a258q1i90m18c66e48a72q1j24b12i24b6e96a36q1j48b30e174m90i6",
    "c6i6e138q1e42q1j12m84c36e234q1e30a12q1j132b96a156b6i18j156c36i12e216a6q1i42m66c6e144a18q1m72",
    "c60e192a234q1m96i6b6i6e246q1j126b66a36b6a198i6j252c60e144a174q1m72c6e24q1e216a36q1i90m30i6",
    "b66e72a156q1j36b6a24i6j24b6j186c6e234q1i24m96c36i12e186q1m96c6i6e258q1i96m36c42e72a78q1j36",
    "b126a156i6j66c6i6e114q1j60b36j18i12c66e96a276q1m48i24b66e24q1e186q1e54a102q1j480c66e72a90q1",
    "j12e96a150q1a24i42m30i18b6e72q1j36b66e48a186q1j180c36i6e240a18q1i102m18i6b66e48a30q1m24i36c6",
    "e96a18q1m48c66e168a120q1i6m78b66e162q1a60i30m54i36c36e108q1i24m36i18b12q3i18c6a6q1i18b66e72",
    "a36q1j54q34j204c6e210q1j24i12m72c36e138q1e18q1j84b96a18",
  ].join(""),
}
