// Whole shifts that stand for the ghosts in people's browsers and links. Those can't be recorded
// again, so nor should these be.
import unicode
import ./controls { Controls }
import ./shift { Seed, closing_tick }
import ./tape { Tape }

// `edition` is that of the rules that it was played under.
pub data Recording { edition: Int, seed: Seed, keys: Text }

// Its tape, as it's saved and sent.
pub fn Recording.text(self) -> Text { "{@edition}.{@keys}" }

// The keys, in a tape's letters, and then none until closing.
pub fn idle_after(seed: Seed, keys: Str) -> Recording {
  ticks = unicode.split_where(keys, unicode.is_letter).filter_map(digits => digits.to_int()).sum()
  Recording { edition: tape.edition, seed, keys: "{keys}a{closing_tick - ticks}" }
}

pub fn Recording.link(self) -> Text { "/?shift={@seed}#ghost={@text()}" }

// Its keys, to be played under today's rules whatever its own were.
pub fn Recording.tape(self) -> Tape {
  Tape.from_text("{tape.edition}.{@keys}", closing_tick) else panic("the tape was refused")
}

// What was asked for at each tick.
pub fn Recording.ticks(self) -> List<Controls> {
  @tape().stretches.flat_map(stretch => List.filled(stretch.ticks, stretch.controls))
}

// She climbs four rungs, grabs, slides down, and sells for $30.
pub const one_sale = Recording { edition: 3, seed: 2, keys: "e96q1i14303" }

// In shift 77 she waits for the party of four, which comes on tick 9840, and then presses these.
pub fn after_the_twins_come(keys: Str) -> Recording { idle_after(77, "i1a9839{keys}") }

// She crashes at the left bumper, spills Sandals 6½ and Sandals 6 on one spot, and stops on the
// rug.
pub fn two_on_one_spot() -> Recording { idle_after(9, "c31e96a400q1a1q1i48b220i200") }

// She fetches a few boxes at a time, drops none, and earns every party's bonus, the twins' too.
pub const careful = Recording {
  edition: 3,
  seed: 2,
  keys: [
    "c31e216a140q1i73m35i5b61e72a135q1j137c1i4e253q1i44m83c61e168a194q1i43q1j40b121a248b1i15j15b1",
    "j21i16c61e144a158q1m72i23b61i6e216a283q1j108i5c1e85q1e34a60q1m60c61e216a22q1j108b121a90b1",
    "a177i2a1i2a1i1a1i1j1b1i13j23i15c61e120a140q1m60i25b31e168a82q1j84b31a4b26a32i1a1i11j7b1i7j22",
    "i16c61e72a72q1e72a171q1j72b121a250i1b1i14j22i16c1i7e181q1m91c61i6e216a268q1i73m35i6b61e72a13",
    "q1e192a23q1i1m131i20c1i1e253q1j127c1e25q1e23q1j25b89j13i15c1e123q1i3m59c1e120a12q1j60b91a61",
    "i2j17b1j19i16c61e48a380q1m24i19b31e106m53i20c1e109q1j55b91a176b1a17i3a1i11j7b1i7j22i16c1e96",
    "a28q1m48c1i5e99m50i9b1i6e109q1j55b61a6i2j12b1j11i15c61i4e157q1e10a320q1e37q1i80m23i6b61e48",
    "a134q1m24i4e144a165q1j72i8c61e264a6q1i35q1j96b121a204b1a19i7a1i7j11b1i3j22i16c1e181q1m91i2b1",
    "e212q1j107c61e120a52q1i37m23i29b61e48a56q1j24b1a43i6a1i2j17b1j20i16c61e18",
  ].join(""),
}

// She serves the party of two, and then loses her way. From then on she has mostly the wrong boxes,
// and the other parties walk out.
pub const greedy = Recording {
  edition: 3,
  seed: 99_999_999,
  keys: [
    "c31e120a95q1a140q1e9q1m65c1e144a53q1j72b91a144b1a47i12j4b1i11j15a11i6q1j122c61e214q1e25a41q1",
    "j120b17i6b68e96a70m2e5m41i30c1i2e84m42i7b1i7e109q1i8m47b31e96a55q1j150c31e192a7q1m9a122q1m84",
    "c1e32m16i3e225m113i1b1i7e246q1i5m119c1i3e229q1j115b61a40b1a152i7j5b1i10j17i21m83c31i1e152m76",
    "i16b1i7e157q1m79c1i3e253q1i17e8a66i6q1m90i24c36i6e258q1i108m24i6b18e48q1m24i12c6i6e234q1i96",
    "m24c66e48a174q1j24b126a48b6a216i6j24b6j192c66e240a240q1i30m90b66e192a6q1a204i6q1m90i18c66",
    "e264a72q1i66m66i18b66e144a138q1a72q1m72i24c36e162q1e78a108i6q1i102m24c6e48a42q1m24c6i6e180",
    "m90i12b6i6e186q1j96b66a36b6a192i6j228c66e96a192q1a120q1m48i18b6e114q1j54m6b36i6e264a30q1j132",
    "b66a84i6j90c66e168a120q1i66m18i24b66e48a186q1m24i18b6i12e234q1i24m96c6i6e162q1i24m59",
  ].join(""),
}

// She piles up boxes that nobody wants, grabs as she slides, and keeps crashing at the counter.
// Some of those boxes are parties', so she's left holding them.
pub const reckless = Recording {
  edition: 3,
  seed: 20_270_108,
  keys: [
    "e18q1m12c66e96a36q1i18m30i36b66e72a18i23r1e17d14j28x1q1m6i24c36i31y1B1F1k9f13q1m12i12c6e72",
    "a54q1m36i12b36i6e54i100b291e162q1i12m72c66e144a78q1a168i18q1m54i18b66e168a78i100b256c18i6e78",
    "i14y1i14y1i14y1i14y1e162q1i48m36c6e6i100b268c6e72a144q1m36c6e234q1m120c6i6e108i14y1i14y1i14",
    "y1i14y1b66a36b6a24i18j18i18c36e234q1m36i100b306c90e264a36q1i114m18i24b66e48a30q1e96a6D1o26",
    "e30x1d3z1q1j48b36a12i18j18i6b6i12e36i100b306e18h3C1m36q1E1q2e138q1e24q1i24m60c66e120a156g30",
    "w1C1o7l34v1q1j36b30c6e114q1j60b54i14y1i14y1i14y1i14y1b48e24u1e24u1e24u1e24u1e24u1e24u1j78b36",
    "a30b6a48t1q1F1z1w1y1q1j24a37z1i9k18A1q1c66a36c6a132q1i36e258i100b346e150i100b244i66c66e264a6",
    "q1a114q1i30m66i100c242i6b84e210q1a48i90m18i24c12i18b6e24u1e24u1e24u1e24u1e24u1e24u1e24u1e24",
    "u1e24u1j42e24u1e24u1e24u1e24u1e24u1e24u1e24u1e24u1j24i100b323q1c78e48a78q1m24i18q1i18b36e162",
    "q1i24m60i18c60e48i14y1i14y1i14y1i14y1c36e84i14y1i14y1i14y1i14y1b18i6e114q1j12i100b240a24e24",
    "u1e24u1e24u1e24u1e24u1e24u1e24u1j90a204i100b180",
  ].join(""),
}

// She fetches four boxes at a time or more, and picks up what she spills, which costs her the
// last bonus. She crashes into both bumpers, and waits at the counter until she's steady enough to
// sell to the twins.
pub const busy = Recording {
  edition: 3,
  seed: 232,
  keys: [
    "c1e182m91i2e229q1i32m83c61e168a116q1i7a29q1e61q1j103b61a64b1a222i4j159c61e179i12q1e125a49q1",
    "j52m80i17b31e112i26q1e53a49q1j48b31a49b1a103i10j22i16c31e120a35q1e120a66q1i73m47i6b31e19m10",
    "i26c9i14b54a19q1e91q1i23m23i19c10i14b53a19q1i26c61e6m3i24e146m69e161q1i20m59c1e48a102q1i1m23",
    "c31e48a19q1m24i29b8i14q1b68e120a20q1j60b1a34i5j57c61e96a92q1m48i29b31e216a33q1e7q1j104m8i10",
    "c31i4e241q1j121b91a126i3j84e14q1m8c31e122q1e45a173q1m84i7b1e253q1j127b61a40b1a28i13j19b1a21",
    "q1j17i16c31i11e179m90c1i10e61q1e95q1m79c61e240a83q1e6q1j50i71q1j2b46i2q1i5q1b8i6q1b21a75b1",
    "a189i6j116c61e48a26q1j24b80e157q1j79b3i15e46q1m24c31e72a11q1a144q1i1m35i15b9i14c8a46q2i12b14",
    "i14c3a46q2i12b16i14c1a46q2i12b16i14c1a46q2i12b16i14c1a45q2i12b17i14c1a47q2i12b16i14c1a48q2",
    "i12b15i14c2a45q2i12b17i14c1a48q2i12b15i14c2a47q2i12b16i14c1a47q2i12b16i14c1a46q2i10b17i11q1",
    "i5q1b61e72a215q1e48a88q1j145c61e72a107q1m36i20a21i9a10b45e48a59q1j24b30a1b1a22i18a161i6a62q2",
    "j50c61e205q1e34a58q1j120b121a220b1i15j22i16e181q1e47q1j115c61e261q1i108m23i22b61e16",
  ].join(""),
}

// These were the keys of `careful` in the first edition, which had no parties.
pub const careful_in_edition_1 = Recording {
  edition: 1,
  seed: 2,
  keys: [
    "c31e216a140q1i73m35i5b61e72a135q1j36c1i11e253q1i44m83c61e168a195q1a67i61m23b1e48a4q1j24b31",
    "a68b1a201i2a1i3j16b1j21i15c61e144a158q1m72i23b61e216a142q1j108i4e133q1i8m59c61e120a172q1m60",
    "i24b31e168a73q1j84b31a13b17a30i2a1i10j8b1i7j22i16c61e72a72q1e72a171q1j72b121a251i1j15b1j21",
    "i16e181q1m91c61e216a167q1i73m35i17b61e72a296q1j36b21j6b1j13i15c1e48a49q1e57m53i5e133q1j67b61",
    "i2j23i15c31e120a37q1i25m35c31e72a119q1j36b121a40b1a253i3b1i14j22i16c61e120a178q1i13m47i23b61",
    "e96a131q1j48b1a20i3j1b1j18b1j17i16c31i1e98q1m50c1i1e253q1j127b91a40b1a177i6j8b1i7j22i16c31",
    "e216a21q1i37m71c1e144a13q1j72b91a40b1a143i8j1b1i13j22i16c1e181q1m91i2b1e174m87i2c1i7e221q1",
    "i52m59c61e47q1e72a35q1j60b121a40b1a105i8a1i2j16b1j20i16c61e192a74q1a17i56q1j39b121a181b1a36",
    "i4a1i9j9b1i5j22i2e65m6e28q1m37c61i3e220q1e19a340q1j120b91a184",
  ].join(""),
}

// These were its keys in the second edition, which had no twins.
pub const careful_in_edition_2 = Recording {
  edition: 2,
  seed: 2,
  keys: [
    "c31e216a140q1i73m35i5b61e72a135q1j137c1i4e253q1i44m83c61e168a194q1i43q1j40b121a248b1i15j15b1",
    "j21i16c61e144a158q1m72i23b61i6e216a283q1j108i5c1e85q1e34a60q1m60c61e216a22q1j108b121a90b1",
    "a177i2a1i2a1i1a1i1j1b1i13j23i15c61e120a140q1m60i25b31e168a82q1j84b31a4b26a32i1a1i11j7b1i7j22",
    "i16c61e72a72q1e72a171q1j72b121a250i1b1i14j22i16c1i7e181q1m91c61i6e216a268q1i73m35i6b61e72a13",
    "q1e192a23q1i1m131i20c1i1e253q1j127c1e25q1e23q1j25b89j13i15c1e123q1i3m59c1e120a12q1j60b91a61",
    "i2j17b1j19i16c61e48a380q1m24i19b31e106m53i20c1e109q1j55b91a176b1a17i3a1i11j7b1i7j22i16c1e96",
    "a28q1m48c1i5e99m50i9b1i6e109q1j55b61a6i2j12b1j11i15c61i4e157q1e10a320q1i61m23i9b61e48a122q1",
    "m24i5e144a172q1m72i8c61e216a88q1j108b121a214b1i15j2b2j1b1j1b1j1b1j1b2j1b1i7j21a7i16c61e257q1",
    "i34q1j94b121a188b1a37i7a1i6j13b1i1j22i16c1e181q1m91i2b1e201",
  ].join(""),
}
