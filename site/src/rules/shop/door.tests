import ../controls { Controls }
import ../receipt { Receipt }
import ../recordings { careful_in_edition_1, idle_after }
import ../shift { Shift, arrivals }

test "four customers fit at the counter, and a newcomer takes the spot that came free" {
  var shop = Shop(1)
  for spot in 0..4 { expect shop.let_in().spot == spot }
  expect shop.admit(0) is none
  _ = fetch(edit shop, copy shop.waiting[2].order[0])
  _ = shop.hand_over(0)
  expect shop.let_in() is Customer { number: 4, spot: 2, .. }
}

test "a customer walks out after forty seconds" {
  var shop = Shop(1)
  first = shop.let_in(now: 100)
  second = shop.let_in(now: 200)
  expect shop.lose_impatient(4899) is none
  expect shop.lose_impatient(4900) == first
  expect shop.waiting == [second] and shop.walkouts == 1
}

test "parties come in order and once each, and use up none of the single customers' orders" (
  seed: u32,
) {
  var plain = Shop(seed), shop = Shop(seed), sizes = List<Int>()
  for now in [2399, 2400, 5999, 9600, 9600, 9600, 14_000] {
    order = shop.let_in(now: now).order
    sizes.push(order.size)
    if order.size == 1 { expect order == plain.let_in().order }
    _ = shop.lose_impatient(99_999)
    _ = plain.lose_impatient(99_999)
  }

  expect sizes == [1, 2, 1, 3, 4, 1, 1]
}

test "if stock can't fill a party's order, a single customer comes and the party stays due" {
  var shop = Shop(1)
  last_heels = Pair { style: :heels, half_sizes: 12 }
  shop.sell_out(pair => pair.style != :boots and pair != last_heels)
  shop.waiting.push(Customer { number: 0, spot: 0, order: [last_heels], arrived_at: -2300 })
  expect shop.let_in(now: 2400).order.size == 1
  expect shop.lose_impatient(2500)?.order == [last_heels]
  party = shop.let_in(now: 2640)
  expect party.order.size == 2 and party.order.has(last_heels)
}

test "if no pair has both boxes, a single customer comes and the party of four stays due" {
  var shop = Shop { ..Shop(1), parties: 2, admitted: 2 }
  shop.thin_out(_ => true)
  expect shop.let_in(now: 9600).order.size == 1 and shop.party_due(9840) == 4
}

test "in an idle shift, each party comes as soon as it's due and there's a spot" {
  var shift = Shift(77)
  came = arrivals(edit shift, idle_after(77, "i1").ticks())
  expect came.map(customer => (customer.arrived_at, customer.order.size)) == [
    (240, 1), (4800, 2), (5040, 1), (5280, 1), (5520, 1), (9600, 3), (9840, 4), (10_080, 1),
    (10_320, 1),
  ]
  expect came[5..7].map(party => party.order.map(pair => pair.label()).join(", "))
    == ["Boots 10½, Heels 9½, Sandals 7", "Boots 11½, Boots 11½, Slippers 7½, Loafers 5½"]
  expect shift.shop.walkouts == 9
  expect Receipt(shift.shop) == Receipt { pairs: 0, shoes: 0, tips: 0, boxes_on_floor: 0 }
}

test "a party takes a customer's place, and orders the same however the shift has gone" {
  var shift = Shift(2), idle = Shift(2)
  ticks = careful_in_edition_1.ticks()
  party = arrivals(edit shift, ticks[..2400]).last() else panic("nobody came")
  expect party.arrived_at == 2400 and party.order.size == 2
  expect Receipt(shift.shop).pairs == 5 and Receipt(shift.shop).takings() == 292
  expect arrivals(edit idle, List.filled(4800, Controls {})).last()?.order == party.order
  expect arrivals(edit shift, ticks[2400..])[0].order.map(pair => pair.label()) == ["Slippers 7½"]
}
