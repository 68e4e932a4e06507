// The steps that the tests in shop/ share, and then the tests of what a drop costs.
import ./controls { Controls }
import ./receipt { Receipt }
import ./shift { fumble, pick_up, play, set_clock, shift_with, unbalance }
import ./situations { boots, heels, loafers, slippers, sneakers, with_part_of_an_order }

fn Shop.let_in(edit self, now: Int = 0) -> Customer { @admit(now) else panic("nobody came in") }

// Puts a box from the wall on her pile, without the ride.
pub fn fetch(edit shop: Shop, pair: Pair, is_flying: Bool = false) -> BoxId {
  slot = shop.stock.boxes.find(ShoeBox { pair, place: :shelf }) else panic("it isn't on the wall")
  shop.grab(room.slot_center(slot), is_flying) else panic("the grab missed")
}

// A shop where customers with just these orders have been waiting since it opened.
pub fn shop_with(orders: [List<Pair>]) -> Shop {
  waiting = List.filled_by(orders.size, i => Customer {
    number: i,
    spot: i,
    order: orders[i],
    arrived_at: 0,
  })

  Shop { ..Shop(1), waiting, admitted: orders.size }
}

// Sells every box that's picked, to nobody in particular.
fn Shop.sell_out(edit self, is_picked: fn(Pair) -> Bool) {
  for id in 0..room.slot_count {
    if is_picked(@stock.boxes[id].pair) { @sell_box(id) }
  }
}

fn Shop.sell_box(edit self, id: BoxId) {
  _ = @stock.grab(room.slot_center(id))
  _ = @stock.release(0, :sold)
}

// Leaves just one box of each pair that's picked.
fn Shop.thin_out(edit self, is_picked: fn(Pair) -> Bool) {
  var sold = Set<Pair>()
  for id in 0..room.slot_count {
    pair = copy @stock.boxes[id].pair
    if is_picked(pair) and sold.add(pair) { @sell_box(id) }
  }
}

fn Shop.prices_and_tips(self) -> List<(Int, Int)> {
  @sales.map(sale => (sale.pair.style.price, sale.tip))
}

test "a flying snatch earns its tip, unless the box is dropped on the way" {
  is_dropped = each(false, true)
  var shop = Shop(1)
  id = fetch(edit shop, shop.let_in().order[0], is_flying: true)
  if is_dropped {
    expect shop.drop_top(700_000) == id
    expect shop.grab(room.floor_center(700_000), true) == id
  }

  _ = shop.hand_over(0)
  expect shop.sales[0].tip == (if is_dropped { 10 } else { 25 })
}

test "a party's bonus is lost if one of its boxes falls, but not if another does" {
  (is_theirs, heels_tip, rise) = each((true, 10, 193), (false, 25, 283))
  var shift = with_part_of_an_order()
  play(edit shift, Controls {}, 1)
  if not is_theirs { _ = pick_up(edit shift, slippers) }
  fumble(edit shift)
  expect shift.shop.offers_bonus(shift.shop.waiting[0]) == not is_theirs
  play(edit shift, Controls {}, 1)
  _ = pick_up(edit shift, loafers)
  set_clock(edit shift, 21 * 120)
  play(edit shift, Controls {}, 1)
  expect shift.shop.prices_and_tips()[1..] == [(36, 5), (52, heels_tip), (60, 30)]
  expect Receipt(shift.shop).takings() == 38 + rise
}

test "a spare box that falls on the very tick of the handover costs its party's bonus, and no other's" {
  var shift = shift_with([[boots, heels], [loafers, sneakers, slippers]])
  for pair in [boots, heels, loafers, sneakers, slippers, boots] { _ = pick_up(edit shift, pair) }
  unbalance(edit shift, 20_000)
  expect shift.advance(Controls {}) is [:dropped(_), ..]
  expect Receipt(shift.shop) is Receipt { pairs: 5, bonuses: 75, boxes_on_floor: 1, .. }
}

test "a fall on the tick that a party comes doesn't cost its bonus, but one on the next tick does" {
  (tick, is_offered) = each((2400, true), (2401, false))
  var rehearsal = shop_with([])
  pair = (rehearsal.admit(2400) else panic("nobody came")).order[0]
  var shift = shift_with([])
  set_clock(edit shift, 2399)
  play(edit shift, Controls {}, tick - 2400)
  _ = pick_up(edit shift, pair)
  unbalance(edit shift, 60_000)
  expect shift.advance(Controls {}) is [:dropped(_), ..]
  party = shift.shop.waiting[0]
  expect party.order.has(pair) and shift.shop.offers_bonus(party) == is_offered
}
