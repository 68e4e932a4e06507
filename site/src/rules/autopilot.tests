import random
import ./receipt { Receipt }
import ./shift { shift_with }
import ./shoes { Pair, Style }

test "she keeps trade moving, snatches some boxes on the fly, and earns every bonus" {
  var shift = Shift(each(1..=6))
  while not shift.is_over() { _ = shift.advance(steer(shift)) }
  expect Receipt(shift.shop).pairs >= 25
  expect shift.shop.sales.count(sale => sale.was_flying) >= 10
  expect Receipt(shift.shop).bonuses == 25 * (2 + 3 + 4)
}

test "she serves a party, and keeps its bonus" {
  (size, number) = (each(2..=4), each(0..20))
  var rng = random.new(number)
  order = rng.sample(Style.all, size).map(style => Pair { style, half_sizes: rng.between(10, 24) })
  var shift = shift_with([order])
  while shift.shop.waiting.first()?.number == 0 { _ = shift.advance(steer(shift)) }
  expect Receipt(shift.shop).bonuses == 25 * size
}

test "she serves a party with twins, and keeps its bonus" {
  var rng = random.new(each(0..40))
  pairs = rng.sample(Style.all, 3).map(style => Pair { style, half_sizes: rng.between(10, 24) })
  var shift = shift_with([[pairs[0]] + pairs])
  while shift.shop.waiting.first()?.number == 0 { _ = shift.advance(steer(shift)) }
  expect shift.shop.sales.count(sale => sale.pair == pairs[0]) == 2
  expect Receipt(shift.shop).bonuses == 100
}
