import ./recordings { busy, careful }
import ./shift { Shift }

test "one sale stands for each order, even the twins', and it's that of the order's last pair" {
  recording = each(careful, busy)
  var shift = Shift(recording.seed)
  for asked in recording.ticks() { _ = shift.advance(asked) }
  expect Set.of(shift.shop.sales.map(sale => sale.customer.order.size)).size == 4
  for sale in shift.shop.sales {
    standing = shift.shop.sales.filter(it => it.customer == sale.customer and it.stands_for_order())
    expect standing.map(it => it.pair) == sale.customer.order[sale.customer.order.size - 1..]
  }
}
