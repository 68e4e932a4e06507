test "a second box of the same pair goes back on its shelf" {
  var shop = Shop(1)
  customer = shop.let_in()
  (lower, upper) = (shop.fetch(customer.order[0]), shop.fetch(customer.order[0]))
  sale = Sale {
    customer,
    box: upper,
    pair: customer.order[0],
    tip: 10,
    bonus: 0,
    was_flying: false,
  }

  expect shop.hand_over(0) == [:sold(sale), :reshelved(lower)]
  expect shop.hand_over(0).is_empty()
  expect shop.stock.boxes[lower].place == :shelf and shop.sales == [sale]
}

test "a flying snatch earns its tip, unless the box is dropped on the way" {
  is_dropped = each(false, true)
  var shop = Shop(1)
  id = shop.fetch(shop.let_in().order[0], is_flying: true)
  if is_dropped {
    expect shop.drop_top(700_000) == id
    expect shop.grab(room.floor_center(700_000), true) == id
  }

  _ = shop.hand_over(0)
  expect shop.sales[0].tip == (if is_dropped { 10 } else { 25 })
}
