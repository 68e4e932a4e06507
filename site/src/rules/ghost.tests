import ./autopilot
import ./recordings {
  Recording, busy, careful, careful_in_edition_1, careful_in_edition_2, greedy, one_sale, reckless,
}
import ./shift { Happening }

// A whole shift of the autopilot's, and the text of its tape.
pub fn autopilot_run(seed: Seed) -> (Shift, Text) {
  var played = Shift(seed), recording = Tape()
  while not played.is_over() {
    asked = autopilot.steer(played)
    recording.record(asked)
    _ = played.advance(asked)
  }

  (played, recording.to_text())
}

test "a ghost ends her shift exactly as it was played" {
  seed = each(1, 2, 99_999_999)
  (played, text) = autopilot_run(seed)
  var ghost = Ghost.summon(seed, text) else panic("the tape was refused")
  expect ghost.shift == Shift(seed) and ghost.total == Receipt(played.shop).total()
  for _ in 0..closing_tick + 5 { ghost.advance() }
  expect ghost.shift == played
}

// If a change to the rules makes this fail, saved ghosts and links will play differently too. Raise
// `edition` in tape.stet before you change what's expected.
test "shift 2 still plays as it did when this edition began" {
  expect Ghost.summon(2, autopilot_run(2).1)?.total == 2351
}

type Outcome = paid_bonus | lost_bonus | walked_out

// What happened in a shift. The fingerprint covers where she was and how her pile leaned at every
// tick, and when each box moved and each customer came and went.
data Story {
  receipt: Receipt,
  tallest_pile: Int,
  spills: Int,
  bumps: Int,
  walkouts: Int,
  // What became of each party that left, in the order that they did.
  parties: List<Outcome>,
  // The handovers that left her with some of a party's boxes.
  part_handovers: Int,
  sold_to_twins: Int,
  fingerprint: Int,
}

fn story_of(recording: Recording, last_tick: Int = closing_tick) -> Story {
  var played = Shift(recording.seed), tallest_pile = 0, spills = 0, bumps = 0, fingerprint = 0
  var parties = List<Outcome>(), part_handovers = 0
  for asked in recording.ticks()[..last_tick] {
    news = played.advance(asked)
    parties.append(news.filter_map(outcome_of))
    has_handed_over = news.any(happening => happening is :sold(_) | :reshelved(_))
    if has_handed_over and not played.shop.stock.armload.is_empty() { part_handovers += 1 }
    tallest_pile = max(tallest_pile, played.shop.stock.armload.size)
    spills += news.count(happening => happening is :dropped(_))
    bumps += news.count(happening => happening is :bumped(_))
    var figures = news.flat_map(happening => figures_of(happening, played))
    figures.extend([played.ladder.x, played.ladder.height, played.lean()])
    for figure in figures {
      fingerprint = (fingerprint * 8191 + figure).floor_mod(1_000_000_007)
    }
  }

  walkouts = played.shop.walkouts
  Story {
    receipt: Receipt(played.shop),
    tallest_pile,
    spills,
    bumps,
    walkouts,
    parties,
    part_handovers,
    sold_to_twins: played.shop.sales.count(sale => sale.customer.boxes_wanted(sale.pair) == 2),
    fingerprint,
  }
}

fn outcome_of(happening: Happening) -> Outcome? {
  match happening {
    :sold(sale)
      if sale.customer.is_party() and sale.customer.order.last() == sale.pair => if sale.bonus > 0 {
        :paid_bonus
      } else {
        :lost_bonus
      }
    :walked_out(leaver) if leaver.is_party() => :walked_out
    else => none
  }
}

fn figures_of(happening: Happening, after: Shift) -> List<Int> {
  match happening {
    :kicked | :bumped(_) | :missed => []
    :grabbed(id) | :reshelved(id) => [id]
    :dropped(id) => [id, (after.shop.stock.center(id) else panic("it didn't land")).x]
    :sold(sale) => [sale.box, sale.customer.number, sale.paid()]
    :arrived(who) | :walked_out(who) =>
      who.order.flat_map(pair => [who.spot, Int(pair.style), pair.half_sizes])
  }
}

// The same goes for these, whose tapes are fixed, so that no autopilot can make up for the change.
test "a careful shift's tape plays as it always has in this edition" {
  expect story_of(careful) == Story {
    receipt: Receipt { pairs: 38, shoes: 1456, tips: 670, bonuses: 225, boxes_on_floor: 0 },
    tallest_pile: 5,
    spills: 0,
    bumps: 1,
    walkouts: 0,
    parties: [:paid_bonus, :paid_bonus, :paid_bonus],
    part_handovers: 1,
    sold_to_twins: 2,
    fingerprint: 188685818,
  }
}

test "a greedy shift's tape plays as it always has in this edition" {
  expect story_of(greedy) == Story {
    receipt: Receipt { pairs: 13, shoes: 532, tips: 269, bonuses: 50, boxes_on_floor: 8 },
    tallest_pile: 6,
    spills: 9,
    bumps: 3,
    walkouts: 7,
    parties: [:paid_bonus, :walked_out, :walked_out],
    part_handovers: 4,
    sold_to_twins: 0,
    fingerprint: 4776257,
  }
}

test "a reckless shift's tape plays as it always has in this edition" {
  expect story_of(reckless) == Story {
    receipt: Receipt { pairs: 18, shoes: 640, tips: 281, bonuses: 0, boxes_on_floor: 17 },
    tallest_pile: 17,
    spills: 27,
    bumps: 59,
    walkouts: 4,
    parties: [:walked_out, :walked_out],
    part_handovers: 3,
    sold_to_twins: 0,
    fingerprint: 948214875,
  }
}

test "a busy shift's tape plays as it always has in this edition" {
  expect story_of(busy) == Story {
    receipt: Receipt { pairs: 39, shoes: 1540, tips: 805, bonuses: 125, boxes_on_floor: 0 },
    tallest_pile: 7,
    spills: 36,
    bumps: 4,
    walkouts: 0,
    parties: [:paid_bonus, :paid_bonus, :lost_bonus],
    part_handovers: 1,
    sold_to_twins: 2,
    fingerprint: 968794855,
  }
}

test "until the first party is due, a shift plays as it did in the first edition" {
  expect story_of(careful_in_edition_1, last_tick: 2399).fingerprint == 57441387
}

test "until the party of four comes, a shift plays as it did in the second edition" {
  expect story_of(careful_in_edition_2, last_tick: 10_319).fingerprint == 835453366
}

test "a tape of part of a shift makes no ghost" {
  whole = one_sale.text()
  expect Ghost.summon(2, whole)?.total == 30
  expect Ghost.summon(2, whole[..whole.size - 1]) is none
}
