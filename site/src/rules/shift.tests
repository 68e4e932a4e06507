import ./coach { advise }
import ./ladder { nearing }
import ./receipt { Receipt }
import ./recordings { careful_in_edition_1, idle_after }
import ./shoes { Pair }
import ./shop { shop_with }

// In shift 2, two of the first orders are straight above where her hand starts: box 12 at rung 4,
// and box 19 at rung 11.

fn Shift.hold(edit self, controls: Controls, ticks: Int) {
  for _ in 0..ticks { _ = @advance(controls) }
}

fn Shift.climb_and_grab(edit self, rungs: Int) {
  @hold(Controls { up: true }, rungs * 24)
  @hold(Controls { grab: true }, 1)
}

test "an armload is sold once she's down at the counter, and a wrong box goes back" {
  var shift = Shift(2)
  for rungs in [4, 1, 6] { shift.climb_and_grab(rungs) }
  shift.hold(Controls { down: true }, 11 * 12 - 1)
  expect shift.shop.stock.armload == [12, 13, 19]
  expect shift.advance(Controls {}) is [:sold(_), :reshelved(13), :sold(_)]
  expect Receipt(shift.shop) == Receipt { pairs: 2, shoes: 40, tips: 25, boxes_on_floor: 0 }
}

test "nothing is sold away from the counter, or on the way past it" {
  var shift = Shift(2)
  shift.hold(Controls { right: true }, 1)
  shift.climb_and_grab(4)
  shift.hold(Controls {}, 300)
  shift.hold(Controls { down: true }, 100)
  expect not shift.is_on_rug() and shift.shop.stock.armload.size == 1
  shift.hold(Controls { left: true }, 70)
  expect shift.is_on_rug() and shift.shop.stock.armload.size == 1
  shift.hold(Controls { down: true }, 30)
  expect shift.shop.stock.armload.is_empty()
}

test "a grab is on the fly only if the ladder is still rolling fast" {
  (kicks, is_flying) = each((0, false), (1, false), (2, true))
  var shift = Shift(2)
  shift.hold(Controls { right: true }, kicks * 30)
  shift.climb_and_grab(2)
  expect shift.shop.was_snatched(shift.shop.stock.armload[0]) == is_flying
}

test "a crash spills her box, and she can pick it up" {
  var shift = Shift(2)
  shift.hold(Controls { right: true }, 240)
  shift.climb_and_grab(2)
  shift.hold(Controls {}, 70)
  expect shift.shop.stock.armload.is_empty() and Receipt(shift.shop).boxes_on_floor == 1
  shift.hold(Controls { down: true }, 240)
  shift.hold(Controls { right: true }, 1)
  shift.hold(Controls {}, 60)
  expect shift.advance(Controls { grab: true }) is [:grabbed(_)]
  expect Receipt(shift.shop).boxes_on_floor == 0
}

test "a grab takes the box that was marked, even as she climbs or slides past it" {
  (rung, move) = each((3, Controls { up: true }), (5, Controls { down: true }))
  var shift = Shift(2)
  shift.hold(Controls { up: true }, rung * 24)

  // This is the last tick at which box 12 is the one that's marked.
  shift.hold(move, if move.up { 36 } else { 17 })
  expect shift.advance(Controls { ..move, grab: true }) == [:grabbed(12)]
  expect shift.shop.stock.armload == [12]
}

test "once she's up, no key makes any difference to the ride" (asked: Controls) {
  var left_alone = Shift(2)
  left_alone.hold(Controls { right: true }, 60)
  left_alone.hold(Controls { up: true }, 6 * 24)
  var steered = copy left_alone
  left_alone.hold(Controls {}, 6 * 12)
  steered.hold(asked, 6 * 12)
  expect steered.ladder.x == left_alone.ladder.x and steered.ladder.speed == 2 * 900 - 276 * 3
}

// She has rolled off the rug and filled her arms, and is at rest on the bottom rung.
fn laden_with(boxes: Int) -> Shift {
  var shift = Shift(2)
  shift.hold(Controls { right: true }, 1)
  shift.hold(Controls {}, 1200)
  for id in 0..boxes { _ = shift.shop.grab(room.slot_center(id), false) }
  shift
}

test "one kick spills all but the bottom seven boxes of her pile" {
  boxes = each(0..=12)
  var shift = laden_with(boxes)
  shift.hold(Controls { right: true }, 1)
  shift.hold(Controls {}, 300)
  expect shift.shop.stock.armload == [0, 1, 2, 3, 4, 5, 6][..min(boxes, 7)]
  expect Receipt(shift.shop).boxes_on_floor == max(boxes - 7, 0)
}

test "crashing home at top speed with five boxes sells none, and spills them all" {
  var shift = laden_with(5)
  shift.ladder = nearing(room.left_bumper, 3997)
  shift.hold(Controls {}, 600)
  expect Receipt(shift.shop) == Receipt { pairs: 0, shoes: 0, tips: 0, boxes_on_floor: 5 }
}

// The ticks, counted from 1, on which a box leaves her arms.
fn Shift.ticks_of_letting_go(edit self, ticks: [Controls]) -> List<Int> {
  var found = List<Int>()
  for index, asked in ticks {
    if @advance(asked).any(happening => happening is :sold(_) | :reshelved(_) | :dropped(_)) {
      found.push(index + 1)
    }
  }

  found
}

test "a touch of the bumper doesn't hold up the handover, but a crash does, for 120 ticks" {
  (impact, tick) = each((999, 1), (1000, 121))
  var shift = laden_with(1)
  shift.ladder = nearing(room.left_bumper, impact)
  expect shift.ticks_of_letting_go(List.filled(600, Controls {})) == [tick]
  expect shift.shop.stock.boxes[0].place is :shelf | :sold
}

test "riding home with the boots, she spills them, sells them late, or brakes and sells at once" {
  (ride_home, crashes, tick, shoes, tips, boxes_on_floor) = each<(
    Text,
    List<Int>,
    Int,
    Int,
    Int,
    Int,
  )>(
    ("b121", [869], 884, 0, 0, 1),
    ("b91", [930], 1050, 60, 23, 0),
    ("b121a140i70", [], 846, 60, 24, 0),
  )
  ticks = idle_after(77, "c61e96a320q1i66{ride_home}").ticks()
  var shift = Shift(77)
  expect shift.ticks_of_letting_go(ticks) == [tick]
  expect Receipt(shift.shop) == Receipt { pairs: 1 - boxes_on_floor, shoes, tips, boxes_on_floor }
  expect shift.shop.stock.boxes[162].place != :shelf

  var ladder = Ladder(), crashed_on = List<Int>()
  for index, asked in ticks {
    if ladder.advance(asked) is some(:bump(1000..)) { crashed_on.push(index + 1) }
  }

  expect crashed_on == crashes
}

test "a box that she's too shaken to hand over by closing earns and costs nothing" {
  var shift = Shift(2)
  shift.hold(Controls {}, 14_300)
  wanted = shift.shop.stock.boxes.find_where(box => shift.shop.is_ordered(box.pair))
  _ = shift.shop.grab(room.slot_center(wanted else panic("nobody is waiting")), false)
  shift.ladder = nearing(room.left_bumper, 1000)
  shift.hold(Controls {}, 300)
  expect shift.is_over() and shift.shop.stock.armload.size == 1
  expect Receipt(shift.shop) == Receipt { pairs: 0, shoes: 0, tips: 0, boxes_on_floor: 0 }
}

test "no shelf is in reach from the bottom rung" {
  var shift = Shift(2)
  expect shift.advance(Controls { grab: true }) == [:missed]
}

test "an idle shift ends after two minutes, having lost its customers" {
  var shift = Shift(2)
  shift.hold(Controls {}, 14_399)
  expect not shift.is_over() and shift.seconds_left() == 1
  shift.hold(Controls {}, 9)

  // They came in at 0, 0, 0, 2, 40, 42, 44, 46 and 80 seconds.
  expect shift.is_over() and shift.seconds_left() == 0 and shift.shop.walkouts == 9
}

test "the last customer comes two seconds before closing, though there's room for more" {
  var shift = Shift(2)
  shift.hold(Controls {}, 14_000)
  while shift.shop.lose_impatient(20_000) is not none {}
  shift.hold(Controls {}, 400)
  expect shift.shop.waiting.map(customer => customer.arrived_at) == [14_160]
}

test "whatever she does, every box is accounted for" (seed: Seed, moves: List<(Controls, u8)>) {
  var shift = Shift(seed)
  for (controls, ticks) in moves {
    shift.hold(controls, ticks)
    sums = Receipt(shift.shop)
    shelved = shift.shop.stock.boxes.count(box => box.place == :shelf)
    expect shelved + shift.shop.stock.armload.size + sums.boxes_on_floor + sums.pairs == 180
  }
}

// The rest of these are about parties.

const boots = Pair { style: :boots, half_sizes: 16 }
const heels = Pair { style: :heels, half_sizes: 12 }
const loafers = Pair { style: :loafers, half_sizes: 11 }
const sneakers = Pair { style: :sneakers, half_sizes: 22 }
const slippers = Pair { style: :slippers, half_sizes: 10 }

const fetch_the_rest = "A party buys all its pairs at once. Fetch the rest."

// She's at the counter with empty arms, and customers with just these orders are waiting.
pub fn shift_with(orders: [List<Pair>]) -> Shift { Shift { shop: shop_with(orders) } }

// Puts a box from the wall on her pile, without the ride.
fn Shift.fetch(edit self, pair: Pair, is_flying: Bool = false) -> BoxId {
  slot = @shop.stock.boxes.find_where(box => box.pair == pair and box.place == :shelf)
  center = room.slot_center(slot else panic("it isn't on the wall"))
  @shop.grab(center, is_flying) else panic("the grab missed")
}

fn Shift.pile(self) -> List<Pair> { @shop.stock.armload.map(id => @shop.stock.boxes[id].pair) }

fn Shift.prices_and_tips(self) -> List<(Int, Int)> {
  @shop.sales.map(sale => (sale.pair.style.price, sale.tip))
}

// She's at the counter with two of a party's three pairs, which she snatched on the fly.
fn with_part_of_an_order() -> Shift {
  var shift = shift_with([[boots, heels, loafers], [sneakers]])
  for pair in [boots, sneakers, slippers, heels] {
    _ = shift.fetch(pair, is_flying: pair == boots or pair == heels)
  }

  shift
}

test "she keeps part of a party's order, and hands over the rest of her pile" {
  var shift = with_part_of_an_order()
  expect shift.advance(Controls {}) is [:reshelved(_), :sold(_)]
  expect shift.prices_and_tips() == [(28, 10)] and shift.pile() == [boots, heels]
  expect advise(shift, false).words == fetch_the_rest
  expect shift.advance(Controls {}).is_empty() and shift.pile() == [boots, heels]
}

test "a party buys once she has all of its pairs, and tips for each, and pays a bonus" {
  var shift = with_part_of_an_order()
  shift.hold(Controls {}, 1)
  _ = shift.fetch(loafers)
  shift.tick = 21 * 120
  shift.hold(Controls {}, 1)
  expect shift.prices_and_tips()[1..] == [(36, 5), (52, 25), (60, 30)]
  expect shift.pile().is_empty() and shift.shop.waiting.is_empty()
  expect Receipt(shift.shop).bonuses == 75 and Receipt(shift.shop).takings() == 38 + 283
}

// Her top box falls beside the rug, and she picks it up again.
fn Shift.fumble(edit self) {
  _ = @shop.drop_top(426_000)
  _ = @shop.grab(@ladder.hand(), false)
}

test "a party's bonus is lost if one of its boxes falls, but not if another does" {
  (is_theirs, heels_tip, rise) = each((true, 10, 193), (false, 25, 283))
  var shift = with_part_of_an_order()
  shift.hold(Controls {}, 1)
  if not is_theirs { _ = shift.fetch(slippers) }
  shift.fumble()
  expect shift.shop.offers_bonus(shift.shop.waiting[0]) == not is_theirs
  shift.hold(Controls {}, 1)
  _ = shift.fetch(loafers)
  shift.tick = 21 * 120
  shift.hold(Controls {}, 1)
  expect shift.prices_and_tips()[1..] == [(36, 5), (52, heels_tip), (60, 30)]
  expect Receipt(shift.shop).takings() == 38 + rise
}

test "a spare box that falls on the very tick of the handover costs its party's bonus, and no other's" {
  var shift = shift_with([[boots, heels], [loafers, sneakers, slippers]])
  for pair in [boots, heels, loafers, sneakers, slippers, boots] { _ = shift.fetch(pair) }
  shift.sway = Sway { offset: 20_000 }
  expect shift.advance(Controls {}) is [:dropped(_), ..]
  expect Receipt(shift.shop) is Receipt { pairs: 5, bonuses: 75, boxes_on_floor: 1, .. }
}

test "the armload tip counts the pairs that were sold from above, to anyone" {
  var shift = shift_with([[boots, heels], [sneakers], [loafers, slippers]])
  for pair in [boots, loafers, sneakers, heels] { _ = shift.fetch(pair) }
  shift.hold(Controls {}, 1)
  expect shift.prices_and_tips() == [(52, 10), (28, 15), (60, 20)] and shift.pile() == [loafers]
}

test "of two boxes of a party's pair she keeps the upper, until the party walks out" {
  var shift = shift_with([[boots, heels]])
  (lower, upper) = (shift.fetch(boots), shift.fetch(boots))
  expect shift.advance(Controls {}) == [:reshelved(lower)]
  shift.hold(Controls {}, 4798)
  expect shift.advance(Controls {}) is [:walked_out(_), ..] and shift.shop.stock.armload == [upper]
  expect shift.advance(Controls {}) == [:reshelved(upper)] and shift.shop.walkouts == 1
}

test "of two boxes of a party's pair the upper is sold" {
  var shift = shift_with([[boots, heels]])
  (bottom, middle, top) = (shift.fetch(boots), shift.fetch(heels), shift.fetch(boots))
  shift.hold(Controls {}, 1)
  expect shift.shop.sales.map(sale => sale.box) == [top, middle]
  expect shift.shop.stock.boxes[bottom].place == :shelf and Receipt(shift.shop).bonuses == 50
}

test "a party walks out with nothing while she's shaken, and then its boxes go back" {
  var shift = shift_with([[boots, heels]])
  (lower, upper) = (shift.fetch(boots), shift.fetch(heels))
  shift.tick = 4800 - 60
  shift.ladder = nearing(room.left_bumper, 1000)
  shift.hold(Controls {}, 120)
  expect shift.shop.walkouts == 1 and shift.pile() == [boots, heels]
  expect shift.advance(Controls {}) == [:reshelved(upper), :reshelved(lower)]
  expect Receipt(shift.shop).total() == 0
}

test "she's told to fetch the rest only if nothing that she holds would sell" {
  (pile, words) = each<(List<Pair>, Text)>(
    ([boots], fetch_the_rest),
    ([boots, boots, slippers], fetch_the_rest),
    ([boots, sneakers], "Slide down and brake on the rug to sell."),
    ([boots, heels], "Slide down and brake on the rug to sell."),
    ([slippers], "Nobody's waiting for that. Stop on the rug to send it back."),
  )
  var shift = shift_with([[boots, heels], [sneakers]])
  shift.tick = 1
  for pair in pile { _ = shift.fetch(pair) }
  expect advise(shift, false).words == words
}

test "more urgent advice comes before the advice to fetch the rest" {
  var shift = shift_with([[boots, heels]])
  _ = shift.fetch(boots)
  shift.hold(Controls { up: true }, 24)
  expect advise(shift, false) == :fetch_the_rest and advise(shift, true) == :too_high
  shift.ladder = nearing(room.left_bumper, 1000)
  shift.hold(Controls {}, 1)
  expect advise(shift, false) == :shaken
}

// Plays some ticks, and returns whoever came in.
fn Shift.arrivals(edit self, ticks: [Controls]) -> List<Customer> {
  var came = List<Customer>()
  for asked in ticks {
    for happening in @advance(asked) {
      if happening is :arrived(newcomer) { came.push(newcomer) }
    }
  }

  came
}

test "in an idle shift, each party comes as soon as it's due and there's a spot" {
  var shift = Shift(77)
  came = shift.arrivals(idle_after(77, "i1").ticks())
  expect came.map(customer => (customer.arrived_at, customer.order.size)) == [
    (240, 1), (4800, 2), (5040, 1), (5280, 1), (5520, 1), (9600, 3), (9840, 4), (10_080, 1),
    (10_320, 1),
  ]
  expect came[5..7].map(party => party.order.map(pair => pair.label()).join(", "))
    == ["Boots 10½, Heels 9½, Sandals 7", "Boots 11½, Boots 11½, Slippers 7½, Loafers 5½"]
  expect shift.shop.walkouts == 9
  expect Receipt(shift.shop) == Receipt { pairs: 0, shoes: 0, tips: 0, boxes_on_floor: 0 }
}

test "a party takes a customer's place, and orders the same however the shift has gone" {
  var shift = Shift(2), idle = Shift(2)
  ticks = careful_in_edition_1.ticks()
  party = shift.arrivals(ticks[..2400]).last() else panic("nobody came")
  expect party.arrived_at == 2400 and party.order.size == 2
  expect Receipt(shift.shop).pairs == 5 and Receipt(shift.shop).takings() == 292
  expect idle.arrivals(List.filled(4800, Controls {})).last()?.order == party.order
  expect shift.arrivals(ticks[2400..])[0].order.map(pair => pair.label()) == ["Slippers 7½"]
}

test "a fall on the tick that a party comes doesn't cost its bonus, but one on the next tick does" {
  (tick, is_offered) = each((2400, true), (2401, false))
  var rehearsal = shop_with([])
  pair = (rehearsal.admit(2400) else panic("nobody came")).order[0]
  var shift = shift_with([])
  shift.tick = 2399
  shift.hold(Controls {}, tick - 2400)
  _ = shift.fetch(pair)
  shift.sway = Sway { offset: 60_000 }
  expect shift.advance(Controls {}) is [:dropped(_), ..]
  party = shift.shop.waiting[0]
  expect party.order.has(pair) and shift.shop.offers_bonus(party) == is_offered
}

// The rest are about the twins, with the party of four that comes in shift 77.

const twin_boots = Pair { style: :boots, half_sizes: 23 }
const their_slippers = Pair { style: :slippers, half_sizes: 15 }
const their_order: List<Pair> = [twin_boots, twin_boots, their_slippers, loafers]

// She has done nothing, and they've just come in.
fn with_twins() -> Shift {
  var shift = Shift(77)
  _ = shift.arrivals(idle_after(77, "i1").ticks()[..9840])
  shift
}

fn Shift.twins_party(self) -> Customer {
  @shop.waiting.first_where(customer => customer.order == their_order) else panic("they've gone")
}

fn Shift.marks(self) -> List<Bool> {
  List.filled_by(4, member => @shop.has_box_for(@twins_party(), member))
}

fn Shift.wanted_boots(self) -> Int {
  var wanted = 0
  for id, box in @shop.stock.boxes {
    if box.pair == twin_boots and @shop.wanted_by(id) == @twins_party() { wanted += 1 }
  }

  wanted
}

test "each of the twins' boxes is wanted until it's in her arms, and again if it falls" {
  var shift = with_twins()
  expect shift.marks() == [false, false, false, false] and shift.wanted_boots() == 2
  _ = shift.fetch(twin_boots)
  expect shift.marks() == [true, false, false, false] and shift.wanted_boots() == 1
  upper = shift.fetch(twin_boots)
  expect shift.marks() == [true, true, false, false] and shift.wanted_boots() == 0
  expect shift.shop.offers_bonus(shift.twins_party())
  expect shift.shop.drop_top(426_000) == upper and shift.shop.wanted_by(upper) is not none
  expect shift.marks() == [true, false, false, false] and shift.wanted_boots() == 1
  expect not shift.shop.offers_bonus(shift.twins_party())
}

test "with a box for just one twin, the party buys nothing and she's told to fetch the rest" {
  var shift = with_twins()
  for pair in [twin_boots, their_slippers, loafers] { _ = shift.fetch(pair) }
  expect shift.advance(Controls {}).is_empty() and shift.shop.sales.is_empty()
  expect shift.pile() == [twin_boots, their_slippers, loafers]
  expect advise(shift, false).words == fetch_the_rest
}

test "each of the twins' boxes is a sale, with its own price and tips" {
  var shift = with_twins()
  shift.hold(Controls {}, 21 * 120)
  for pair in [twin_boots, their_slippers, twin_boots, loafers] {
    _ = shift.fetch(pair, is_flying: pair == twin_boots)
  }

  expect shift.advance(Controls {}) is [:sold(_), :sold(_), :sold(_), :sold(_)]
  expect shift.prices_and_tips() == [(36, 5), (60, 25), (20, 15), (60, 35)]
  expect Receipt(shift.shop).bonuses == 100 and Receipt(shift.shop).takings() == 356
  expect shift.pile().is_empty() and shift.shop.waiting.all(other => other.order != their_order)
}

test "she keeps both of the twins' boxes, but the lower of any other pair goes back" {
  var shift = with_twins()
  lower_slippers = shift.fetch(their_slippers)
  for pair in [twin_boots, their_slippers, twin_boots] { _ = shift.fetch(pair) }
  expect shift.advance(Controls {}) == [:reshelved(lower_slippers)]
  expect shift.pile() == [twin_boots, their_slippers, twin_boots]
  while not shift.is_over() { shift.hold(Controls {}, 1) }
  expect shift.pile() == [twin_boots, their_slippers, twin_boots] and shift.shop.sales.is_empty()
}

test "whatever her pile, the twins' party buys four boxes or none, and no box of theirs goes back" (
  picks: List<u8>,
) {
  var shift = shift_with([their_order])
  for pick in picks {
    pair = [twin_boots, their_slippers, loafers, heels][pick % 4]
    if shift.pile().count(held => held == pair) < 2 { _ = shift.fetch(pair) }
  }

  pile = shift.pile()
  boots_held = pile.count(held => held == twin_boots)
  is_whole = boots_held == 2 and pile.has(their_slippers) and pile.has(loafers)
  shift.hold(Controls {}, 1)
  expect shift.shop.sales.size == (if is_whole { 4 } else { 0 })
  expect shift.shop.stock.boxes.count(box => box.pair == twin_boots and box.place != :shelf)
    == boots_held
}

test "once the twins have walked out, both of their boxes go back" {
  var shift = shift_with([[boots, boots, heels, loafers]])
  (lower, upper) = (shift.fetch(boots), shift.fetch(boots))
  shift.hold(Controls {}, 4800)
  expect shift.advance(Controls {}) == [:reshelved(upper), :reshelved(lower)]
}
