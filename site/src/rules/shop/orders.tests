test "every order can be filled, down to the last box, and then nobody comes" {
  var shop = Shop(each(1, 2))
  for _ in 0..180 {
    _ = fetch(edit shop, shop.let_in().order[0])
    expect shop.hand_over(0) is [:sold(_)]
  }

  expect shop.admit(0) is none
}

test "only a pair that can't be ordered gives way, and to another style only if it has to" (
  seed: u32,
) {
  (size, is_bay_bare) = (each(2..=4), each(false, true))
  wished = Shop(seed).choose_party_order(size) else panic("a full wall can't fill it")
  gone = wished[each(0..size)]
  var shop = Shop(seed)
  if is_bay_bare {
    shop.sell_out(pair => pair.style == gone.style)
  } else if each(false, true) {
    shop.sell_out(pair => pair == gone)
  } else {
    shop.waiting.push(Customer { number: 0, spot: 0, order: [gone], arrived_at: 0 })
  }

  order = shop.choose_party_order(size) else panic("it wasn't filled")
  expect wished.filter(pair => not order.has(pair)) == wished.filter(pair => pair == gone)
  expect order.any(pair => pair.style == gone.style) == not is_bay_bare
  expect Set.of(order.map(pair => pair.style)).size == min(size, 3)
}

test "but for the twins', a party's pair doesn't give way while either of its boxes is unsold" (
  seed: u32,
) {
  size = each(2..=4)
  var shop = Shop(seed), sold = Set<Pair>()
  wished = shop.choose_party_order(size)
  if size == 4 and wished is some(order) { _ = sold.add(order[0]) }
  is_from_the_right = each(false, true)
  for count in 0..room.slot_count {
    id = if is_from_the_right { room.slot_count - 1 - count } else { count }
    if sold.add(shop.stock.boxes[id].pair) { shop.sell_box(id) }
  }

  expect shop.choose_party_order(size) == wished
}

fn Shop.order_of_four(self) -> List<Pair> { @choose_party_order(4) else panic("it wasn't filled") }

test "the twins' pair gives way once either of its boxes is sold" (seed: u32) {
  var shop = Shop(seed)
  wished = shop.order_of_four()
  whole = ShoeBox { pair: wished[0], place: :shelf }
  id = if each(false, true) {
    shop.stock.boxes.find_where(box => box == whole)
  } else {
    shop.stock.boxes.find_last_where(box => box == whole)
  }

  shop.sell_box(id else panic("it isn't on the wall"))
  order = shop.order_of_four()
  expect order[0] == order[1] and order[0] != wished[0] and order[0].style == wished[0].style
  expect order[2..] == wished[2..]
}

test "the twins' pair doesn't give way for a box that's in her arms or on the floor" (seed: u32) {
  var shop = Shop(seed)
  wished = shop.order_of_four()
  for _ in 0..2 { _ = fetch(edit shop, wished[0]) }
  _ = shop.drop_top(700_000)
  expect shop.order_of_four() == wished
}

test "if the first bay has no pair with both boxes, the twins take the next bay's" (seed: u32) {
  var shop = Shop(seed)
  wished = shop.order_of_four()
  shop.thin_out(pair => pair.style == wished[0].style)
  expect shop.order_of_four()[..3] == [wished[2], wished[2], wished[3]]
}
