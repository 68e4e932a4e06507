// What's proved of every tick of play, as one spec function for each rule that README.md names.
// `Shift.advance` claims them all. Numbers are written out here, so that they check the code's.
part of shift

// The clock.
spec fn clock_rule(before: Shift, after: Shift) -> Bool {
  if is_open(before) { after.tick == before.tick + 1 } else { identical(after, before) }
}

spec fn is_open(shift: Shift) -> Bool { shift.tick < closing_tick }

// Kicks and brakes.
spec fn kicks_and_brakes_rule(before: Shift, controls: Controls, after: Shift) -> Bool {
  (was, now) = (before.ladder, after.ladder)
  is_aloft = was.height > 0

  // She can kick and brake from the bottom rung, and from nowhere else.
  coasts_aloft = if is_open(before) and is_aloft { has_coasted(was, now) }
  uses_feet_below = if is_open(before) and not is_aloft { has_used_feet(was, now, controls) }

  // So once she's up, she can't go faster or stop short of a bumper. These two follow from
  // `has_coasted`, but that copies the ladder's sums, and they'd catch a slip that it shared.
  never_speeds_up = if is_aloft { now.speed.abs() <= was.speed.abs() }
  never_stops_short = if is_aloft and room.left_bumper < now.x < room.right_bumper {
    (now.speed - was.speed).abs() <= friction
  }

  never_jumps = -slide_speed <= now.height - was.height <= climb_speed
  coasts_aloft and uses_feet_below and never_speeds_up and never_stops_short and never_jumps
}

// Grabs.
spec fn grabs_rule(before: Shift, controls: Controls, after: Shift, news: [Happening]) -> Bool {
  (stock, hand) = (before.shop.stock, before.ladder.hand())
  pile = pile_after_grab(before, controls)

  // Whatever else she's doing, a grab takes the reachable box that's nearest her hand.
  takes_nearest = if is_open(before) and controls.grab {
    match news.first() {
      some(:grabbed(id)) => is_right_choice(stock, hand, id) and pile.last() == id
      some(:missed) => is_right_choice(stock, hand, none)
      else => false
    }
  }

  // It stays on top of her pile, unless that topples or she hands it over.
  is_undisturbed = not after.sway.topples(pile.size) and not can_hand_over(after.ladder)
  stays_on_top = if is_open(before) and is_undisturbed { after.shop.stock.armload == pile }

  // No other box leaves its shelf, the floor or its buyer.
  moves_no_other = every id, box in stock.boxes {
    box.place == :arms or pile.last() == id or after.shop.stock.boxes[id] == box
  }

  takes_nearest and stays_on_top and moves_no_other
}

// Her pile, once any grab that's asked for has been made.
spec fn pile_after_grab(before: Shift, controls: Controls) -> [BoxId] {
  pile = before.shop.stock.armload
  if controls.grab and before.box_in_reach() is some(id) { pile + [id] } else { pile }
}

// Sway.
spec fn sway_rule(before: Shift, controls: Controls, after: Shift) -> Bool {
  pile = pile_after_grab(before, controls)

  // She's rocked by each change of speed and by a grab's tug, and it doesn't matter what she holds.
  tug = if pile.size > before.shop.stock.armload.size { before.ladder.speed / 4 } else { 0 }
  is_rocked = if is_open(before) {
    after.sway == rocked(before.sway, tug, after.ladder.speed - before.ladder.speed)
  }

  // Her whole pile is measured. If it leans too far, its top box falls, and no other box ever does.
  top_falls = if is_open(before) and after.sway.topples(pile.size) {
    after.shop.stock.boxes[pile[pile.size - 1]].place is :floor(_)
      and (can_hand_over(after.ladder) or after.shop.stock.armload == pile[..pile.size - 1])
  }

  no_other_falls = every id, box in after.shop.stock.boxes {
    if box.place is :floor(_) and box != before.shop.stock.boxes[id] {
      pile.last() == id and after.sway.topples(pile.size)
    }
  }

  is_rocked and top_falls and no_other_falls
}

spec fn rocked(before: Sway, tug: Int, jolt: Int) -> Sway {
  var after = Sway { ..before, speed: before.speed - tug }
  after.advance(jolt)
  after
}

// Crashes.
spec fn crashes_rule(before: Shift, controls: Controls, after: Shift) -> Bool {
  has_crashed = will_crash(before.ladder, controls)

  // A crash leaves her shaken for its own tick and the next 119, and nothing else shakes her.
  shakes_her = if is_open(before) {
    after.ladder.shaken_for == if has_crashed { 120 } else { max(before.ladder.shaken_for - 1, 0) }
  }

  // Within a second of a crash, no box gets to a buyer, or back to its shelf.
  hands_nothing_over = if has_crashed or before.ladder.shaken_for > 1 {
    every id, box in after.shop.stock.boxes {
      if box.place is :sold | :shelf { box == before.shop.stock.boxes[id] }
    }
  }

  shakes_her and hands_nothing_over
}

// Handovers.
spec fn handovers_rule(before: Shift, controls: Controls, after: Shift) -> Bool {
  (pile, stock) = (pile_after_grab(before, controls), after.shop.stock)

  // Unless she's shaken, she hands over her pile at the counter, but for what she's keeping for a
  // party. She sells at no other time.
  hands_over = if is_open(before) and can_hand_over(after.ladder) {
    holds_only_part_orders(before.shop.waiting, stock)
  }

  sells_only_then = if not can_hand_over(after.ladder) { after.shop.sales == before.shop.sales }

  // What's left of her pile is in the order that it was.
  keeps_order = if is_open(before) {
    stock.armload == pile.filter(id => stock.boxes[id].place == :arms)
  }

  hands_over and sells_only_then and keeps_order
}

spec fn can_hand_over(ladder: Ladder) -> Bool { is_at_counter(ladder) and ladder.shaken_for == 0 }

// She's on the bottom rung, over the rug, and has slowed down.
spec fn is_at_counter(ladder: Ladder) -> Bool {
  ladder.height == 0 and ladder.x <= room.rug_end and -flying_speed < ladder.speed < flying_speed
}

// Whole orders: a party buys a box for each of its members in one handover, or buys nothing.
spec fn whole_orders_rule(before: Shift, after: Shift) -> Bool {
  every customer in before.shop.waiting {
    has_bought_all(after.shop.sales, customer) or has_bought_nothing(after.shop.sales, customer)
  }
}

// Wanted boxes: she never sends back a box that someone is waiting for, and so neither twin's.
spec fn wanted_boxes_rule(before: Shift, controls: Controls, after: Shift) -> Bool {
  if is_open(before) {
    keeps_wanted_pairs(before.shop.waiting, pile_after_grab(before, controls), after.shop.stock)
  }
}

// Bonuses.
spec fn bonuses_rule(before: Shift, controls: Controls, after: Shift) -> Bool {
  pile = pile_after_grab(before, controls)
  (earlier, sales) = (before.shop.sales.size, after.shop.sales)

  // A party comes with its bonus on offer, and loses it just when a box of one of its pairs falls.
  is_offered = if is_open(before) {
    every customer in after.shop.waiting {
      after.shop.offers_bonus(customer)
        == if before.shop.waiting.has(customer) {
          keeps_bonus(before.shop, customer, pile, after.sway)
        } else {
          customer.order.size > 1
        }
    }
  }

  // If it's still on offer when they're served, they pay $25 with each pair. Nobody else pays any.
  earlier_sales_stand = earlier <= sales.size and sales[..earlier] == before.shop.sales
  is_paid = every i in earlier..sales.size {
    buyer = sales[i].customer
    before.shop.waiting.has(buyer)
      and sales[i].bonus == (if keeps_bonus(before.shop, buyer, pile, after.sway) { 25 } else { 0 })
  }

  is_offered and earlier_sales_stand and is_paid
}

// Their bonus was on offer, and the box that's falling from this pile, if any is, isn't one of
// theirs.
spec fn keeps_bonus(shop: Shop, customer: Customer, pile: [BoxId], sway: Sway) -> Bool {
  is_theirs = pile.last() is some(top) and customer.order.has(shop.stock.boxes[top].pair)
  shop.offers_bonus(customer) and not (is_theirs and sway.topples(pile.size))
}

// Patience.
spec fn patience_rule(before: Shift, after: Shift) -> Bool {
  forty_seconds = 40 * ticks_per_second

  // A customer goes only with their shoes, or once they've waited that long.
  none_leaves_early = every customer in before.shop.waiting {
    is_waiting_or_served(after.shop, customer) or after.tick >= customer.arrived_at + forty_seconds
  }

  none_waits_longer = if is_open(before) {
    every customer in after.shop.waiting { after.tick < customer.arrived_at + forty_seconds }
  }

  none_leaves_early and none_waits_longer
}
