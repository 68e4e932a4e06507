test "four customers fit at the counter, and a newcomer takes the spot that came free" {
  var shop = Shop(1)
  for spot in 0..4 { expect shop.let_in().spot == spot }
  expect shop.admit(0) is none
  _ = shop.fetch(copy shop.waiting[2].order[0])
  _ = shop.hand_over(0)
  expect shop.let_in() is Customer { number: 4, spot: 2, .. }
}

test "a customer walks out after forty seconds" {
  var shop = Shop(1)
  first = shop.let_in(now: 100)
  second = shop.let_in(now: 200)
  expect shop.lose_impatient(4899) is none
  expect shop.lose_impatient(4900) == first
  expect shop.waiting == [second] and shop.walkouts == 1
}

test "parties come in order and once each, and use up none of the single customers' orders" (
  seed: u32,
) {
  var plain = Shop(seed), shop = Shop(seed), sizes = List<Int>()
  for now in [2399, 2400, 5999, 9600, 9600, 9600, 14_000] {
    order = shop.let_in(now: now).order
    sizes.push(order.size)
    if order.size == 1 { expect order == plain.let_in().order }
    _ = shop.lose_impatient(99_999)
    _ = plain.lose_impatient(99_999)
  }

  expect sizes == [1, 2, 1, 3, 4, 1, 1]
}

test "if stock can't fill a party's order, a single customer comes and the party stays due" {
  var shop = Shop(1)
  last_heels = Pair { style: :heels, half_sizes: 12 }
  shop.sell_out(pair => pair.style != :boots and pair != last_heels)
  shop.waiting.push(Customer { number: 0, spot: 0, order: [last_heels], arrived_at: -2300 })
  expect shop.let_in(now: 2400).order.size == 1
  expect shop.lose_impatient(2500)?.order == [last_heels]
  party = shop.let_in(now: 2640)
  expect party.order.size == 2 and party.order.has(last_heels)
}

test "if no pair has both boxes, a single customer comes and the party of four stays due" {
  var shop = Shop { ..Shop(1), parties: 2, admitted: 2 }
  shop.thin_out(_ => true)
  expect shop.let_in(now: 9600).order.size == 1 and shop.party_due(9840) == 4
}
