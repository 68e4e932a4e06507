fn Shop.let_in(edit self, now: Int = 0) -> Customer { @admit(now) else panic("nobody came in") }

fn Shop.fetch(edit self, pair: Pair, is_flying: Bool = false) -> BoxId {
  slot = @stock.boxes.find(ShoeBox { pair, place: :shelf }) else panic("it isn't on the wall")
  @grab(room.slot_center(slot), is_flying) else panic("the grab missed")
}

// A shop where customers with just these orders have been waiting since it opened.
pub fn shop_with(orders: [List<Pair>]) -> Shop {
  waiting = List.filled_by(orders.size, i => Customer {
    number: i,
    spot: i,
    order: orders[i],
    arrived_at: 0,
  })

  Shop { ..Shop(1), waiting, admitted: orders.size }
}

test "every order can be filled, down to the last box, and then nobody comes" {
  var shop = Shop(each(1, 2))
  for _ in 0..180 {
    _ = shop.fetch(shop.let_in().order[0])
    expect shop.hand_over(0) is [:sold(_)]
  }

  expect shop.admit(0) is none
}

test "four customers fit at the counter, and a newcomer takes the spot that came free" {
  var shop = Shop(1)
  for spot in 0..4 { expect shop.let_in().spot == spot }
  expect shop.admit(0) is none
  _ = shop.fetch(copy shop.waiting[2].order[0])
  _ = shop.hand_over(0)
  expect shop.let_in() is Customer { number: 4, spot: 2, .. }
}

test "a second box of the same pair goes back on its shelf" {
  var shop = Shop(1)
  customer = shop.let_in()
  (lower, upper) = (shop.fetch(customer.order[0]), shop.fetch(customer.order[0]))
  sale = Sale {
    customer,
    box: upper,
    pair: customer.order[0],
    tip: 10,
    bonus: 0,
    was_flying: false,
  }

  expect shop.hand_over(0) == [:sold(sale), :reshelved(lower)]
  expect shop.hand_over(0).is_empty()
  expect shop.stock.boxes[lower].place == :shelf and shop.sales == [sale]
}

test "a flying snatch earns its tip, unless the box is dropped on the way" {
  is_dropped = each(false, true)
  var shop = Shop(1)
  id = shop.fetch(shop.let_in().order[0], is_flying: true)
  if is_dropped {
    expect shop.drop_top(700_000) == id
    expect shop.grab(room.floor_center(700_000), true) == id
  }

  _ = shop.hand_over(0)
  expect shop.sales[0].tip == (if is_dropped { 10 } else { 25 })
}

test "a customer walks out after forty seconds" {
  var shop = Shop(1)
  first = shop.let_in(now: 100)
  second = shop.let_in(now: 200)
  expect shop.lose_impatient(4899) is none
  expect shop.lose_impatient(4900) == first
  expect shop.waiting == [second] and shop.walkouts == 1
}

// Sells every box that's picked, to nobody in particular.
fn Shop.sell_out(edit self, is_picked: fn(Pair) -> Bool) {
  for id in 0..room.slot_count {
    if is_picked(@stock.boxes[id].pair) { @sell_box(id) }
  }
}

fn Shop.sell_box(edit self, id: BoxId) {
  _ = @stock.grab(room.slot_center(id))
  _ = @stock.release(0, :sold)
}

test "parties come in order and once each, and use up none of the single customers' orders" (
  seed: u32,
) {
  var plain = Shop(seed), shop = Shop(seed), sizes = List<Int>()
  for now in [2399, 2400, 5999, 9600, 9600, 9600, 14_000] {
    order = shop.let_in(now: now).order
    sizes.push(order.size)
    if order.size == 1 { expect order == plain.let_in().order }
    _ = shop.lose_impatient(99_999)
    _ = plain.lose_impatient(99_999)
  }

  expect sizes == [1, 2, 1, 3, 4, 1, 1]
}

test "only a pair that can't be ordered gives way, and to another style only if it has to" (
  seed: u32,
) {
  (size, is_bay_bare) = (each(2..=4), each(false, true))
  wished = Shop(seed).choose_party_order(size) else panic("a full wall can't fill it")
  gone = wished[each(0..size)]
  var shop = Shop(seed)
  if is_bay_bare {
    shop.sell_out(pair => pair.style == gone.style)
  } else if each(false, true) {
    shop.sell_out(pair => pair == gone)
  } else {
    shop.waiting.push(Customer { number: 0, spot: 0, order: [gone], arrived_at: 0 })
  }

  order = shop.choose_party_order(size) else panic("it wasn't filled")
  expect wished.filter(pair => not order.has(pair)) == wished.filter(pair => pair == gone)
  expect order.any(pair => pair.style == gone.style) == not is_bay_bare
  expect Set.of(order.map(pair => pair.style)).size == min(size, 3)
}

test "but for the twins', a party's pair doesn't give way while either of its boxes is unsold" (
  seed: u32,
) {
  size = each(2..=4)
  var shop = Shop(seed), sold = Set<Pair>()
  wished = shop.choose_party_order(size)
  if size == 4 and wished is some(order) { _ = sold.add(order[0]) }
  is_from_the_right = each(false, true)
  for count in 0..room.slot_count {
    id = if is_from_the_right { room.slot_count - 1 - count } else { count }
    if sold.add(shop.stock.boxes[id].pair) { shop.sell_box(id) }
  }

  expect shop.choose_party_order(size) == wished
}

test "if stock can't fill a party's order, a single customer comes and the party stays due" {
  var shop = Shop(1)
  last_heels = Pair { style: :heels, half_sizes: 12 }
  shop.sell_out(pair => pair.style != :boots and pair != last_heels)
  shop.waiting.push(Customer { number: 0, spot: 0, order: [last_heels], arrived_at: -2300 })
  expect shop.let_in(now: 2400).order.size == 1
  expect shop.lose_impatient(2500)?.order == [last_heels]
  party = shop.let_in(now: 2640)
  expect party.order.size == 2 and party.order.has(last_heels)
}

// Leaves just one box of each pair that's picked.
fn Shop.thin_out(edit self, is_picked: fn(Pair) -> Bool) {
  var sold = Set<Pair>()
  for id in 0..room.slot_count {
    pair = copy @stock.boxes[id].pair
    if is_picked(pair) and sold.add(pair) { @sell_box(id) }
  }
}

fn Shop.order_of_four(self) -> List<Pair> { @choose_party_order(4) else panic("it wasn't filled") }

test "the twins' pair gives way once either of its boxes is sold" (seed: u32) {
  var shop = Shop(seed)
  wished = shop.order_of_four()
  whole = ShoeBox { pair: wished[0], place: :shelf }
  id = if each(false, true) {
    shop.stock.boxes.find_where(box => box == whole)
  } else {
    shop.stock.boxes.find_last_where(box => box == whole)
  }

  shop.sell_box(id else panic("it isn't on the wall"))
  order = shop.order_of_four()
  expect order[0] == order[1] and order[0] != wished[0] and order[0].style == wished[0].style
  expect order[2..] == wished[2..]
}

test "the twins' pair doesn't give way for a box that's in her arms or on the floor" (seed: u32) {
  var shop = Shop(seed)
  wished = shop.order_of_four()
  for _ in 0..2 { _ = shop.fetch(wished[0]) }
  _ = shop.drop_top(700_000)
  expect shop.order_of_four() == wished
}

test "if the first bay has no pair with both boxes, the twins take the next bay's" (seed: u32) {
  var shop = Shop(seed)
  wished = shop.order_of_four()
  shop.thin_out(pair => pair.style == wished[0].style)
  expect shop.order_of_four()[..3] == [wished[2], wished[2], wished[3]]
}

test "if no pair has both boxes, a single customer comes and the party of four stays due" {
  var shop = Shop { ..Shop(1), parties: 2, admitted: 2 }
  shop.thin_out(_ => true)
  expect shop.let_in(now: 9600).order.size == 1 and shop.party_due(9840) == 4
}
