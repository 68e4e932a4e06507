import ./autopilot
import ./recordings { Recording, busy, careful, greedy, reckless }
import ./shift { Happening }

// A whole shift of the autopilot's, and the text of its tape.
pub fn autopilot_run(seed: Seed) -> (Shift, Text) {
  var played = Shift(seed), recording = Tape()
  while not played.is_over() {
    asked = autopilot.steer(played)
    recording.record(asked)
    _ = played.advance(asked)
  }

  (played, recording.to_text())
}

test "a ghost ends her shift exactly as it was played" {
  seed = each(1, 2, 99_999_999)
  (played, text) = autopilot_run(seed)
  var ghost = Ghost.summon(seed, text) else panic("the tape was refused")
  expect ghost.shift == Shift(seed) and ghost.total == Receipt(played.shop).total()
  for _ in 0..closing_tick + 5 { ghost.advance() }
  expect ghost.shift == played
}

// If a change to the rules makes this fail, saved ghosts and links will play differently too. Raise
// `edition` in tape.stet before you change what's expected.
test "shift 2 still plays as it did when this edition began" {
  expect Ghost.summon(2, autopilot_run(2).1)?.total == 2000
}

// What happened in a shift. The fingerprint covers where she was and how her pile leaned at every
// tick, and when each box moved and each customer came and went.
data Story {
  receipt: Receipt,
  tallest_pile: Int,
  spills: Int,
  bumps: Int,
  walkouts: Int,
  fingerprint: Int,
}

fn story_of(recording: Recording) -> Story {
  var played = Shift(recording.seed), tallest_pile = 0, spills = 0, bumps = 0, fingerprint = 0
  for asked in recording.ticks() {
    news = played.advance(asked)
    tallest_pile = max(tallest_pile, played.shop.stock.armload.size)
    spills += news.count(happening => happening is :dropped(_))
    bumps += news.count(happening => happening is :bumped(_))
    var figures = news.flat_map(happening => figures_of(happening, played))
    figures.extend([played.ladder.x, played.ladder.height, played.lean()])
    for figure in figures {
      fingerprint = (fingerprint * 8191 + figure).floor_mod(1_000_000_007)
    }
  }

  walkouts = played.shop.walkouts
  Story { receipt: Receipt(played.shop), tallest_pile, spills, bumps, walkouts, fingerprint }
}

fn figures_of(happening: Happening, after: Shift) -> List<Int> {
  match happening {
    :kicked | :bumped(_) | :missed => []
    :grabbed(id) | :reshelved(id) => [id]
    :dropped(id) => [id, (after.shop.stock.center(id) else panic("it didn't land")).x]
    :sold(sale) => [sale.box, sale.customer.number, sale.paid()]
    :arrived(who) | :walked_out(who) =>
      who.order.flat_map(pair => [who.spot, Int(pair.style), pair.half_sizes])
  }
}

// The same goes for these, whose tapes are fixed, so that no autopilot can make up for the change.
test "a careful shift's tape plays as it always has in this edition" {
  expect story_of(careful) == Story {
    receipt: Receipt { pairs: 32, shoes: 1232, tips: 627, boxes_on_floor: 0 },
    tallest_pile: 3,
    spills: 0,
    bumps: 5,
    walkouts: 0,
    fingerprint: 234561790,
  }
}

test "a greedy shift's tape plays as it always has in this edition" {
  expect story_of(greedy) == Story {
    receipt: Receipt { pairs: 10, shoes: 432, tips: 231, boxes_on_floor: 2 },
    tallest_pile: 6,
    spills: 8,
    bumps: 3,
    walkouts: 6,
    fingerprint: 431162329,
  }
}

test "a reckless shift's tape plays as it always has in this edition" {
  expect story_of(reckless) == Story {
    receipt: Receipt { pairs: 18, shoes: 624, tips: 255, boxes_on_floor: 15 },
    tallest_pile: 17,
    spills: 24,
    bumps: 59,
    walkouts: 3,
    fingerprint: 517843569,
  }
}

test "a busy shift's tape plays as it always has in this edition" {
  expect story_of(busy) == Story {
    receipt: Receipt { pairs: 38, shoes: 1472, tips: 809, boxes_on_floor: 0 },
    tallest_pile: 4,
    spills: 38,
    bumps: 4,
    walkouts: 0,
    fingerprint: 704248604,
  }
}

test "a tape of part of a shift makes no ghost" {
  expect Ghost.summon(2, "1.e96q1i14303")?.total == 30
  expect Ghost.summon(2, "1.e96q1i1430") is none
}
