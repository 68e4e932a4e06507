// Whole shifts that stand for the ghosts in people's browsers and links. Those can't be recorded
// again, so nor should these be.
import unicode
import ./controls { Controls }
import ./shift { Seed, closing_tick }
import ./tape { Tape }

pub data Recording { seed: Seed, keys: Text }

// They're runs of the second edition.
pub fn Recording.text(self) -> Text { "2.{@keys}" }

// The keys, in a tape's letters, and then none until closing.
pub fn idle_after(seed: Seed, keys: Str) -> Recording {
  ticks = unicode.split_where(keys, unicode.is_letter).filter_map(digits => digits.to_int()).sum()
  Recording { seed, keys: "{keys}a{closing_tick - ticks}" }
}

pub fn Recording.link(self) -> Text { "/?shift={@seed}#ghost={@text()}" }

pub fn Recording.tape(self) -> Tape {
  Tape.from_text(@text(), closing_tick) else panic("the tape was refused")
}

// What was asked for at each tick.
pub fn Recording.ticks(self) -> List<Controls> {
  @tape().stretches.flat_map(stretch => List.filled(stretch.ticks, stretch.controls))
}

// She fetches a few boxes at a time, drops none, and earns every party's bonus.
pub const careful = Recording {
  seed: 2,
  keys: [
    "c31e216a140q1i73m35i5b61e72a135q1j137c1i4e253q1i44m83c61e168a194q1i43q1j40b121a248b1i15j15b1",
    "j21i16c61e144a158q1m72i23b61i6e216a283q1j108i5c1e85q1e34a60q1m60c61e216a22q1j108b121a90b1",
    "a177i2a1i2a1i1a1i1j1b1i13j23i15c61e120a140q1m60i25b31e168a82q1j84b31a4b26a32i1a1i11j7b1i7j22",
    "i16c61e72a72q1e72a171q1j72b121a250i1b1i14j22i16c1i7e181q1m91c61i6e216a268q1i73m35i6b61e72a13",
    "q1e192a23q1i85m47i12e30m12e76q1j37c31e72a8q1i4q1j31b114j6b1i4j22i16c1e144a14q1i13m59c1e120",
    "a73q1j60b91a31i8j10b1i5j22i16c61e48a385q1m24i19b31i1e85q1j43b31a189b1a4i6a1i8j10b1i5j22i16c1",
    "e96a24q1m48c1i5e97m49i9b1i6e109q1j55b61a6i2j5b1j18i15c61i4e157q1e10a319q1i61m23i9b61e48a122",
    "q1m24i5e144a172q1m72i8c61e216a88q1j108b121a214b1i15j2b2j1b1j1b1j1b1j1b2j1b1i7j21a7i16c61e257",
    "q1i34q1j94b121a188b1a37i7a1i6j13b1i1j22i16c1e181q1m91i2b1e211q1j106c61e60q1e59a13",
  ].join(""),
}

// She serves the party of two, and then loses her way. From then on she has mostly the wrong boxes,
// and the other parties walk out.
pub const greedy = Recording {
  seed: 99_999_999,
  keys: [
    "c31e120a95q1a140q1e9q1j65b91a111i3j13b1i2j22i16c61e205q1e34a28q1i42q1j77b121a190b1a29i1a1i12",
    "j7b1i8j22i16e85q1j13m30c31e120a62q1e48a74q1j84b29i5c31i9e195i56q1m41i5b1i7e245q1j123b61a40b1",
    "a121i9j2b1i12j22i16c31e186q1m94c31e192a37q1j49i44q1j2b61a123b1a153i7j9b1i6j22i6e253q1i44m83",
    "c31i1e152m76i16b1i7e157q1m79c1i3e253q1i17e8a66i6q1m90i24c36i6e258q1i108m24i6b18e48q1m24i12c6",
    "i6e234q1i96m24c66e48a174q1j24b126a48b6a216i6j24b6j192c66e240a240q1i30m90b66e192a6q1a204i6q1",
    "m90i18c66e264a72q1i66m66i18b66e144a138q1a72q1m72i24c36e162q1e78a108i6q1i102m24c6e48a42q1m24",
    "c6i6e180m90i12b6i6e186q1j96b66a36b6a192i6j228c66e96a192q1a120q1m48i18b6e114q1j54m6b36i6e264",
    "a30q1j132b66a84i6j90c66e168a120q1i66m18i24b66e48a186q1m24i18b6i12e234q1i24m96c6i6e162q1i24",
    "m59",
  ].join(""),
}

// She piles up boxes that nobody wants, grabs as she slides, and keeps crashing at the counter.
// Some of those boxes are parties', so she's left holding them.
pub const reckless = Recording {
  seed: 20_270_108,
  keys: [
    "e18q1m12c66e96a36q1i18m30i36b66e72a18i23r1e17d14j28x1q1m6i24c36i31y1B1F1k9f13q1m12i12c6e72",
    "a54q1m36i12b36i6e54i100b291e162q1i12m72c66e144a78q1a168i18q1m54i18b66e168a78i100b256c18i6e78",
    "i14y1i14y1i14y1i14y1e162q1i48m36c6e6i100b268c6e72a144q1m36c6e234q1m120c6i6e108i14y1i14y1i14",
    "y1i14y1b66a36b6a24i18j18i18c36e234q1m36i100b306c90e264a36q1i114m18i24b66e48a30q1e96a6D1o26",
    "e30x1d3z1q1j48b36a12i18j18i6b6i12e36i100b306e18h3C1m36q1E1q2e138q1e24q1i24m60c66e120a156g30",
    "w1C1o7l34v1q1j36b30c6e114q1j60b54i14y1i14y1i14y1i14y1b48e24u1e24u1e24u1e24u1e24u1e24u1j78b36",
    "a30b6a48t1q1F1z1w1y1q1j24a37z1i9k18A1q1c66a36c6a132q1i36e258i100b346e150i100b244i66c66e264a6",
    "q1a114q1i30m66i100c242i6b84e210q1a48i90m18i24c12i18b6e24u1e24u1e24u1e24u1e24u1e24u1e24u1e24",
    "u1e24u1j42e24u1e24u1e24u1e24u1e24u1e24u1e24u1e24u1j24i100b323q1c78e48a78q1m24i18q1i18b36e162",
    "q1i24m60i18c60e48i14y1i14y1i14y1i14y1c36e84i14y1i14y1i14y1i14y1b18i6e114q1j12i100b240a24e24",
    "u1e24u1e24u1e24u1e24u1e24u1e24u1j90a204i100b180",
  ].join(""),
}

// She fetches four boxes at a time or more, and picks up what she spills, which costs her two
// bonuses. She crashes into both bumpers, and waits at the counter until she's steady enough to
// sell.
pub const busy = Recording {
  seed: 112,
  keys: [
    "c1e133q1m67c1e157q1i56m23c61e48a21q1e48a18q1j48b39i23q1b61a40b1a255i3j91c31e144a11q1j53m19",
    "i17b1e36q1j19b31a13b17a32i12j42c61e144a35m12e24a151q1m72i20e229q1i68m47b61e96a77q1e48a37q1",
    "j72b1a7b23i14j22i16c31i13e253q1i32m9i63m23c1e25q1m13c1e192a165q1i49m47c1i8e60m30i7e85q1j43",
    "b61a40b1a157i7j118c31e207q1j1e79a55q1j105e184q1j55i37m23b61e48a140q1j170c31e207q1j1i68m35i13",
    "b61e72a41q1m36i8c12i22q1c61e96a1q1a248q1m48i22b1i22q1b7i7e133q1m67c1i3e253q1j127b36i8q1b46",
    "a150b1a76i11j8b1a22q1i5j26i28q1i3q1i2q1j260c61e168a11e17q1i4a176q1j41i8m35i18b61e72a76q1a127",
    "q1j36b1a26b4i15j239c61e120a50q1j8m52i29b31i4e97q1a9i1a16m48i15e217q1i62m47b1e89q1m45b1e120",
    "a16q1m60i13c31e240a80q1i61m59i7b1e147m74i4c1i7e157q1i20m59c61e120a38q1j60b3i24q1i6q1i2q1i2q2",
    "b61a15i5q1i5q1i3q1i4q1i3q1b1i13q1i4q1b41a99b1a120i9j19b1a21q1j16i16c61e120a210q1e14i26a95q1",
    "m36i16e245q1i76m47b61e96a250q1j48b13j188c42e96a83q1j18m30i16b31e144a16q1j2",
  ].join(""),
}

// These were the keys of `careful` in the first edition, which had no parties.
pub const formerly_careful = Recording {
  seed: 2,
  keys: [
    "c31e216a140q1i73m35i5b61e72a135q1j36c1i11e253q1i44m83c61e168a195q1a67i61m23b1e48a4q1j24b31",
    "a68b1a201i2a1i3j16b1j21i15c61e144a158q1m72i23b61e216a142q1j108i4e133q1i8m59c61e120a172q1m60",
    "i24b31e168a73q1j84b31a13b17a30i2a1i10j8b1i7j22i16c61e72a72q1e72a171q1j72b121a251i1j15b1j21",
    "i16e181q1m91c61e216a167q1i73m35i17b61e72a296q1j36b21j6b1j13i15c1e48a49q1e57m53i5e133q1j67b61",
    "i2j23i15c31e120a37q1i25m35c31e72a119q1j36b121a40b1a253i3b1i14j22i16c61e120a178q1i13m47i23b61",
    "e96a131q1j48b1a20i3j1b1j18b1j17i16c31i1e98q1m50c1i1e253q1j127b91a40b1a177i6j8b1i7j22i16c31",
    "e216a21q1i37m71c1e144a13q1j72b91a40b1a143i8j1b1i13j22i16c1e181q1m91i2b1e174m87i2c1i7e221q1",
    "i52m59c61e47q1e72a35q1j60b121a40b1a105i8a1i2j16b1j20i16c61e192a74q1a17i56q1j39b121a181b1a36",
    "i4a1i9j9b1i5j22i2e65m6e28q1m37c61i3e220q1e19a340q1j120b91a184",
  ].join(""),
}
