fn Shop.let_in(edit self, now: Int = 0) -> Customer { @admit(now) else panic("nobody came in") }

fn Shop.fetch(edit self, pair: Pair, is_flying: Bool = false) -> BoxId {
  slot = @stock.boxes.find(ShoeBox { pair, place: :shelf }) else panic("it isn't on the wall")
  @grab(room.slot_center(slot), is_flying) else panic("the grab missed")
}

// A shop where customers with just these orders have been waiting since it opened.
pub fn shop_with(orders: [List<Pair>]) -> Shop {
  waiting = List.filled_by(orders.size, i => Customer {
    number: i,
    spot: i,
    order: orders[i],
    arrived_at: 0,
  })

  Shop { ..Shop(1), waiting, admitted: orders.size }
}

test "every order can be filled, down to the last box, and then nobody comes" {
  var shop = Shop(each(1, 2))
  for _ in 0..180 {
    _ = shop.fetch(shop.let_in().order[0])
    expect shop.hand_over(0) is [:sold(_)]
  }

  expect shop.admit(0) is none
}

test "four customers fit at the counter, and a newcomer takes the spot that came free" {
  var shop = Shop(1)
  for spot in 0..4 { expect shop.let_in().spot == spot }
  expect shop.admit(0) is none
  _ = shop.fetch(copy shop.waiting[2].order[0])
  _ = shop.hand_over(0)
  expect shop.let_in() is Customer { number: 4, spot: 2, .. }
}

test "a second box of the same pair goes back on its shelf" {
  var shop = Shop(1)
  customer = shop.let_in()
  (lower, upper) = (shop.fetch(customer.order[0]), shop.fetch(customer.order[0]))
  sale = Sale {
    customer,
    box: upper,
    pair: customer.order[0],
    tip: 10,
    bonus: 0,
    was_flying: false,
  }

  expect shop.hand_over(0) == [:sold(sale), :reshelved(lower)]
  expect shop.hand_over(0).is_empty()
  expect shop.stock.boxes[lower].place == :shelf and shop.sales == [sale]
}

test "a flying snatch earns its tip, unless the box is dropped on the way" {
  is_dropped = each(false, true)
  var shop = Shop(1)
  id = shop.fetch(shop.let_in().order[0], is_flying: true)
  if is_dropped {
    expect shop.drop_top(700_000) == id
    expect shop.grab(room.floor_center(700_000), true) == id
  }

  _ = shop.hand_over(0)
  expect shop.sales[0].tip == (if is_dropped { 10 } else { 25 })
}

test "a customer walks out after forty seconds" {
  var shop = Shop(1)
  first = shop.let_in(now: 100)
  second = shop.let_in(now: 200)
  expect shop.lose_impatient(4899) is none
  expect shop.lose_impatient(4900) == first
  expect shop.waiting == [second] and shop.walkouts == 1
}
