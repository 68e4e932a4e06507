import ./receipt { Receipt }

test "she keeps trade moving, and snatches some boxes on the fly" {
  var shift = Shift(each(1..=6))
  while not shift.is_over() { _ = shift.advance(steer(shift)) }
  expect Receipt(shift.shop).pairs >= 25
  expect shift.shop.sales.count(sale => sale.was_flying) >= 10
}
