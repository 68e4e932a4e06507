import ./ladder { nearing }
import ./receipt { Receipt }
import ./recordings { idle_after }
import ./shoes { Pair }
import ./shop { fetch, shop_with }

// Only this file may change a shift's fields, so other tests set one up by these steps.

// She's at the counter with empty arms, and customers with just these orders are waiting.
pub fn shift_with(orders: [List<Pair>]) -> Shift { Shift { shop: shop_with(orders) } }

pub fn set_clock(edit shift: Shift, tick: Int) { shift.tick = tick }

// She'll hit it at this speed on the next tick.
pub fn run_at_home_bumper(edit shift: Shift, impact: Int) {
  shift.ladder = nearing(room.left_bumper, impact)
}

pub fn unbalance(edit shift: Shift, offset: Int) { shift.sway = Sway { offset } }

pub fn pick_up(edit shift: Shift, pair: Pair, is_flying: Bool = false) -> BoxId {
  fetch(edit shift.shop, pair, is_flying: is_flying)
}

// Her top box falls beside the rug.
pub fn drop_top(edit shift: Shift) -> BoxId? { shift.shop.drop_top(426_000) }

// It falls, and she picks it up again.
pub fn fumble(edit shift: Shift) {
  _ = drop_top(edit shift)
  _ = shift.shop.grab(shift.ladder.hand(), false)
}

pub fn play(edit shift: Shift, controls: Controls, ticks: Int) {
  for _ in 0..ticks { _ = shift.advance(controls) }
}

// Plays some ticks, and returns whoever came in.
pub fn arrivals(edit shift: Shift, ticks: [Controls]) -> List<Customer> {
  var came = List<Customer>()
  for asked in ticks {
    for happening in shift.advance(asked) {
      if happening is :arrived(newcomer) { came.push(newcomer) }
    }
  }

  came
}

pub fn pile_of(shift: Shift) -> List<Pair> {
  shift.shop.stock.armload.map(id => shift.shop.stock.boxes[id].pair)
}

// In shift 2, two of the first orders are straight above where her hand starts: box 12 at rung 4,
// and box 19 at rung 11.

fn Shift.climb_and_grab(edit self, rungs: Int) {
  play(edit self, Controls { up: true }, rungs * 24)
  play(edit self, Controls { grab: true }, 1)
}

test "an armload is sold once she's down at the counter, and a wrong box goes back" {
  var shift = Shift(2)
  for rungs in [4, 1, 6] { shift.climb_and_grab(rungs) }
  play(edit shift, Controls { down: true }, 11 * 12 - 1)
  expect shift.shop.stock.armload == [12, 13, 19]
  expect shift.advance(Controls {}) is [:sold(_), :reshelved(13), :sold(_)]
  expect Receipt(shift.shop) == Receipt { pairs: 2, shoes: 40, tips: 25, boxes_on_floor: 0 }
}

test "nothing is sold away from the counter, or on the way past it" {
  var shift = Shift(2)
  play(edit shift, Controls { right: true }, 1)
  shift.climb_and_grab(4)
  play(edit shift, Controls {}, 300)
  play(edit shift, Controls { down: true }, 100)
  expect not shift.is_on_rug() and shift.shop.stock.armload.size == 1
  play(edit shift, Controls { left: true }, 70)
  expect shift.is_on_rug() and shift.shop.stock.armload.size == 1
  play(edit shift, Controls { down: true }, 30)
  expect shift.shop.stock.armload.is_empty()
}

test "a grab is on the fly only if the ladder is still rolling fast" {
  (kicks, is_flying) = each((0, false), (1, false), (2, true))
  var shift = Shift(2)
  play(edit shift, Controls { right: true }, kicks * 30)
  shift.climb_and_grab(2)
  expect shift.shop.was_snatched(shift.shop.stock.armload[0]) == is_flying
}

test "a crash spills her box, and she can pick it up" {
  var shift = Shift(2)
  play(edit shift, Controls { right: true }, 240)
  shift.climb_and_grab(2)
  play(edit shift, Controls {}, 70)
  expect shift.shop.stock.armload.is_empty() and Receipt(shift.shop).boxes_on_floor == 1
  play(edit shift, Controls { down: true }, 240)
  play(edit shift, Controls { right: true }, 1)
  play(edit shift, Controls {}, 60)
  expect shift.advance(Controls { grab: true }) is [:grabbed(_)]
  expect Receipt(shift.shop).boxes_on_floor == 0
}

test "a grab takes the box that was marked, even as she climbs or slides past it" {
  (rung, move) = each((3, Controls { up: true }), (5, Controls { down: true }))
  var shift = Shift(2)
  play(edit shift, Controls { up: true }, rung * 24)

  // This is the last tick at which box 12 is the one that's marked.
  play(edit shift, move, if move.up { 36 } else { 17 })
  expect shift.advance(Controls { ..move, grab: true }) == [:grabbed(12)]
  expect shift.shop.stock.armload == [12]
}

test "once she's up, no key makes any difference to the ride" (asked: Controls) {
  var left_alone = Shift(2)
  play(edit left_alone, Controls { right: true }, 60)
  play(edit left_alone, Controls { up: true }, 6 * 24)
  var steered = copy left_alone
  play(edit left_alone, Controls {}, 6 * 12)
  play(edit steered, asked, 6 * 12)
  expect steered.ladder.x == left_alone.ladder.x and steered.ladder.speed == 2 * 900 - 276 * 3
}

// She has rolled off the rug and filled her arms, and is at rest on the bottom rung.
fn laden_with(boxes: Int) -> Shift {
  var shift = Shift(2)
  play(edit shift, Controls { right: true }, 1)
  play(edit shift, Controls {}, 1200)
  for id in 0..boxes { _ = shift.shop.grab(room.slot_center(id), false) }
  shift
}

test "one kick spills all but the bottom seven boxes of her pile" {
  boxes = each(0..=12)
  var shift = laden_with(boxes)
  play(edit shift, Controls { right: true }, 1)
  play(edit shift, Controls {}, 300)
  expect shift.shop.stock.armload == [0, 1, 2, 3, 4, 5, 6][..min(boxes, 7)]
  expect Receipt(shift.shop).boxes_on_floor == max(boxes - 7, 0)
}

test "crashing home at top speed with five boxes sells none, and spills them all" {
  var shift = laden_with(5)
  run_at_home_bumper(edit shift, 3997)
  play(edit shift, Controls {}, 600)
  expect Receipt(shift.shop) == Receipt { pairs: 0, shoes: 0, tips: 0, boxes_on_floor: 5 }
}

// The ticks, counted from 1, on which a box leaves her arms.
fn Shift.ticks_of_letting_go(edit self, ticks: [Controls]) -> List<Int> {
  var found = List<Int>()
  for index, asked in ticks {
    if @advance(asked).any(happening => happening is :sold(_) | :reshelved(_) | :dropped(_)) {
      found.push(index + 1)
    }
  }

  found
}

test "a touch of the bumper doesn't hold up the handover, but a crash does, for 120 ticks" {
  (impact, tick) = each((999, 1), (1000, 121))
  var shift = laden_with(1)
  run_at_home_bumper(edit shift, impact)
  expect shift.ticks_of_letting_go(List.filled(600, Controls {})) == [tick]
  expect shift.shop.stock.boxes[0].place is :shelf | :sold
}

test "riding home with the boots, she spills them, sells them late, or brakes and sells at once" {
  (ride_home, crashes, tick, shoes, tips, boxes_on_floor) = each<(
    Text,
    List<Int>,
    Int,
    Int,
    Int,
    Int,
  )>(
    ("b121", [869], 884, 0, 0, 1),
    ("b91", [930], 1050, 60, 23, 0),
    ("b121a140i70", [], 846, 60, 24, 0),
  )
  ticks = idle_after(77, "c61e96a320q1i66{ride_home}").ticks()
  var shift = Shift(77)
  expect shift.ticks_of_letting_go(ticks) == [tick]
  expect Receipt(shift.shop) == Receipt { pairs: 1 - boxes_on_floor, shoes, tips, boxes_on_floor }
  expect shift.shop.stock.boxes[162].place != :shelf

  var ladder = Ladder(), crashed_on = List<Int>()
  for index, asked in ticks {
    if ladder.advance(asked) is some(:bump(1000..)) { crashed_on.push(index + 1) }
  }

  expect crashed_on == crashes
}

test "a box that she's too shaken to hand over by closing earns and costs nothing" {
  var shift = Shift(2)
  play(edit shift, Controls {}, 14_300)
  wanted = shift.shop.stock.boxes.find_where(box => shift.shop.is_ordered(box.pair))
  _ = shift.shop.grab(room.slot_center(wanted else panic("nobody is waiting")), false)
  run_at_home_bumper(edit shift, 1000)
  play(edit shift, Controls {}, 300)
  expect shift.is_over() and shift.shop.stock.armload.size == 1
  expect Receipt(shift.shop) == Receipt { pairs: 0, shoes: 0, tips: 0, boxes_on_floor: 0 }
}

test "no shelf is in reach from the bottom rung" {
  var shift = Shift(2)
  expect shift.advance(Controls { grab: true }) == [:missed]
}

test "an idle shift ends after two minutes, having lost its customers" {
  var shift = Shift(2)
  play(edit shift, Controls {}, 14_399)
  expect not shift.is_over() and shift.seconds_left() == 1
  play(edit shift, Controls {}, 9)

  // They came in at 0, 0, 0, 2, 40, 42, 44, 46 and 80 seconds.
  expect shift.is_over() and shift.seconds_left() == 0 and shift.shop.walkouts == 9
}

test "the last customer comes two seconds before closing, though there's room for more" {
  var shift = Shift(2)
  play(edit shift, Controls {}, 14_000)
  while shift.shop.lose_impatient(20_000) is not none {}
  play(edit shift, Controls {}, 400)
  expect shift.shop.waiting.map(customer => customer.arrived_at) == [14_160]
}

test "whatever she does, every box is accounted for" (seed: Seed, moves: List<(Controls, u8)>) {
  var shift = Shift(seed)
  for (controls, ticks) in moves {
    play(edit shift, controls, ticks)
    sums = Receipt(shift.shop)
    shelved = shift.shop.stock.boxes.count(box => box.place == :shelf)
    expect shelved + shift.shop.stock.armload.size + sums.boxes_on_floor + sums.pairs == 180
  }
}
