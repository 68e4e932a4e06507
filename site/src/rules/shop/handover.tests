import ../controls { Controls }
import ../receipt { Receipt }
import ../shift { pick_up, pile_of, play, run_at_home_bumper, set_clock, shift_with }
import ../situations {
  boots, heels, loafers, slippers, sneakers, their_order, their_slippers, twin_boots,
  with_part_of_an_order, with_twins,
}

// A party buys its whole order, or nothing.

test "she keeps part of a party's order, and hands over the rest of her pile" {
  var shift = with_part_of_an_order()
  expect shift.advance(Controls {}) is [:reshelved(_), :sold(_)]
  expect shift.shop.prices_and_tips() == [(28, 10)] and pile_of(shift) == [boots, heels]
  expect shift.advance(Controls {}).is_empty() and pile_of(shift) == [boots, heels]
}

test "with a box for just one twin, the party buys nothing" {
  var shift = with_twins()
  for pair in [twin_boots, their_slippers, loafers] { _ = pick_up(edit shift, pair) }
  expect shift.advance(Controls {}).is_empty() and shift.shop.sales.is_empty()
  expect pile_of(shift) == [twin_boots, their_slippers, loafers]
}

test "whatever her pile, the twins' party buys four boxes or none, and no box of theirs goes back" (
  picks: List<u8>,
) {
  var shift = shift_with([their_order])
  for pick in picks {
    pair = [twin_boots, their_slippers, loafers, heels][pick % 4]
    if pile_of(shift).count(held => held == pair) < 2 { _ = pick_up(edit shift, pair) }
  }

  pile = pile_of(shift)
  boots_held = pile.count(held => held == twin_boots)
  is_whole = boots_held == 2 and pile.has(their_slippers) and pile.has(loafers)
  play(edit shift, Controls {}, 1)
  expect shift.shop.sales.size == (if is_whole { 4 } else { 0 })
  expect shift.shop.stock.boxes.count(box => box.pair == twin_boots and box.place != :shelf)
    == boots_held
}

// What each box earns.

test "a party buys once she has all of its pairs, and tips for each, and pays a bonus" {
  var shift = with_part_of_an_order()
  play(edit shift, Controls {}, 1)
  _ = pick_up(edit shift, loafers)
  set_clock(edit shift, 21 * 120)
  play(edit shift, Controls {}, 1)
  expect shift.shop.prices_and_tips()[1..] == [(36, 5), (52, 25), (60, 30)]
  expect pile_of(shift).is_empty() and shift.shop.waiting.is_empty()
  expect Receipt(shift.shop).bonuses == 75 and Receipt(shift.shop).takings() == 38 + 283
}

test "the armload tip counts the pairs that were sold from above, to anyone" {
  var shift = shift_with([[boots, heels], [sneakers], [loafers, slippers]])
  for pair in [boots, loafers, sneakers, heels] { _ = pick_up(edit shift, pair) }
  play(edit shift, Controls {}, 1)
  expect shift.shop.prices_and_tips() == [(52, 10), (28, 15), (60, 20)]
    and pile_of(shift) == [loafers]
}

test "each of the twins' boxes is a sale, with its own price and tips" {
  var shift = with_twins()
  play(edit shift, Controls {}, 21 * 120)
  for pair in [twin_boots, their_slippers, twin_boots, loafers] {
    _ = pick_up(edit shift, pair, is_flying: pair == twin_boots)
  }

  expect shift.advance(Controls {}) is [:sold(_), :sold(_), :sold(_), :sold(_)]
  expect shift.shop.prices_and_tips() == [(36, 5), (60, 25), (20, 15), (60, 35)]
  expect Receipt(shift.shop).bonuses == 100 and Receipt(shift.shop).takings() == 356
  expect pile_of(shift).is_empty() and shift.shop.waiting.all(other => other.order != their_order)
}

// Which boxes go back to the wall.

test "a second box of the same pair goes back on its shelf" {
  var shop = Shop(1)
  customer = shop.let_in()
  (lower, upper) = (fetch(edit shop, customer.order[0]), fetch(edit shop, customer.order[0]))
  sale = Sale {
    customer,
    box: upper,
    pair: customer.order[0],
    tip: 10,
    bonus: 0,
    was_flying: false,
  }

  expect shop.hand_over(0) == [:sold(sale), :reshelved(lower)]
  expect shop.hand_over(0).is_empty()
  expect shop.stock.boxes[lower].place == :shelf and shop.sales == [sale]
}

test "of two boxes of a party's pair she keeps the upper, until the party walks out" {
  var shift = shift_with([[boots, heels]])
  (lower, upper) = (pick_up(edit shift, boots), pick_up(edit shift, boots))
  expect shift.advance(Controls {}) == [:reshelved(lower)]
  play(edit shift, Controls {}, 4798)
  expect shift.advance(Controls {}) is [:walked_out(_), ..] and shift.shop.stock.armload == [upper]
  expect shift.advance(Controls {}) == [:reshelved(upper)] and shift.shop.walkouts == 1
}

test "of two boxes of a party's pair the upper is sold" {
  var shift = shift_with([[boots, heels]])
  (bottom, middle, top) =
    (pick_up(edit shift, boots), pick_up(edit shift, heels), pick_up(edit shift, boots))
  play(edit shift, Controls {}, 1)
  expect shift.shop.sales.map(sale => sale.box) == [top, middle]
  expect shift.shop.stock.boxes[bottom].place == :shelf and Receipt(shift.shop).bonuses == 50
}

test "she keeps both of the twins' boxes, but the lower of any other pair goes back" {
  var shift = with_twins()
  lower_slippers = pick_up(edit shift, their_slippers)
  for pair in [twin_boots, their_slippers, twin_boots] { _ = pick_up(edit shift, pair) }
  expect shift.advance(Controls {}) == [:reshelved(lower_slippers)]
  expect pile_of(shift) == [twin_boots, their_slippers, twin_boots]
  while not shift.is_over() { play(edit shift, Controls {}, 1) }
  expect pile_of(shift) == [twin_boots, their_slippers, twin_boots] and shift.shop.sales.is_empty()
}

test "a party walks out with nothing while she's shaken, and then its boxes go back" {
  var shift = shift_with([[boots, heels]])
  (lower, upper) = (pick_up(edit shift, boots), pick_up(edit shift, heels))
  set_clock(edit shift, 4800 - 60)
  run_at_home_bumper(edit shift, 1000)
  play(edit shift, Controls {}, 120)
  expect shift.shop.walkouts == 1 and pile_of(shift) == [boots, heels]
  expect shift.advance(Controls {}) == [:reshelved(upper), :reshelved(lower)]
  expect Receipt(shift.shop).total() == 0
}

test "once the twins have walked out, both of their boxes go back" {
  var shift = shift_with([[boots, boots, heels, loafers]])
  (lower, upper) = (pick_up(edit shift, boots), pick_up(edit shift, boots))
  play(edit shift, Controls {}, 4800)
  expect shift.advance(Controls {}) == [:reshelved(upper), :reshelved(lower)]
}
