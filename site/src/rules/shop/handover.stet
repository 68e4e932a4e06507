// Handing her pile over at the counter. The code comes first, and then the spec functions that say
// what a handover is.
part of shop

// What would become of a box of her pile, if she were at the counter.
pub type Fate = sold_to(Customer) | kept | sent_back

// What became of a box that she put on the counter.
pub type Handover = sold(Sale) | reshelved(BoxId)

pub fn Shop.fate(self, id: BoxId) -> Fate {
  pair = @stock.boxes[id].pair
  customer = @ordered_by(pair) else return :sent_back
  level = @stock.armload.find(id) else return :sent_back

  // An order is filled from the top of the pile, so a box is spare if there are enough above it.
  above = @stock.count_among(@stock.armload[level + 1..], pair)
  if above >= customer.boxes_wanted(pair) { return :sent_back }
  if @can_serve(customer) { :sold_to(customer) } else { :kept }
}

// Hands over her pile from the top down, but for the boxes of a party whose order isn't complete.
pub fn Shop.hand_over(edit self, now: Int) -> List<Handover> {
  claim is_handover(old self, self)

  spec pile = @stock.armload

  // Every fate is settled first, since a party's order is no longer whole once a box of it is sold.
  fates = @stock.armload.map(id => @fate(id))

  // She may stand here for many ticks with nothing to hand over, so those have to be cheap.
  if fates.all(fate => fate == :kept) {
    prove every id in pile { @fate(id) == :kept }
    prove every customer in @waiting { not @can_serve(customer) } by {
      if @can_serve(customer) {
        top_boxes_are_taken(self, customer, customer.order[0], 0)
        prove any id in pile {
          @stock.boxes[id].pair == customer.order[0] and @fate(id) != :sent_back
        }
      }
    }

    return []
  }

  @waiting = @waiting.filter(customer => not @can_serve(customer))
  var handovers = List<Handover>(), pairs_sold = 0
  for level, fate in reverse fates {
    invariant @waiting == (old @waiting).filter(customer => not (old self).can_serve(customer))
    invariant identical(@let_down, old @let_down) and @admitted == old @admitted
    invariant @stock.armload
      == pile[..level] + pile[level..].filter(id => (old self).fate(id) == :kept)
    invariant have_met_fates(old self, @stock, pile[level..])
    invariant are_fated_sales(old self, @sales)
    invariant have_bought_from(old self, @sales, pile[level..])

    prove @stock.armload[level] == pile[level]
    prove fate == (old self).fate(pile[level])
    prove not pile[level + 1..].has(pile[level])
    proof fate_at_level(old self, level)
    match fate {
      :sold_to(customer) => {
        handovers.push(:sold(@sell(level, customer, now, pairs_sold)))
        pairs_sold += 1
      }
      :sent_back => handovers.push(:reshelved(@stock.release(level, :shelf)))
      :kept => {}
    }
  }

  handovers
}

fn Shop.sell(edit self, level: Int, customer: Customer, now: Int, pairs_before: Int) -> Sale {
  proved require 0 <= level < @stock.armload.size
  proved require can_buy(self, customer, @stock.boxes[@stock.armload[level]].pair)
  claim @sales == old @sales + [result]
    and result.customer == customer
    and result.box == (old @stock.armload)[level]
  claim result.bonus == (if @offers_bonus(customer) { 25 } else { 0 })
  claim is_one_move(old @stock, @stock, result.box, :sold)
  claim @stock.armload == (old @stock.armload)[..level] + (old @stock.armload)[level + 1..]

  box = @stock.armload[level]
  (pair, was_flying) = (@stock.boxes[box].pair, @was_snatched(box))
  tip = customer.tip(now, was_flying, pairs_before)
  bonus = if @offers_bonus(customer) { bonus_per_pair } else { 0 }
  sale = Sale { customer, box, pair, tip, bonus, was_flying }
  _ = @stock.release(level, :sold)
  @sales.push(sale)
  sale
}

// They ordered this pair, have left the queue, and haven't been given enough of it yet.
spec fn can_buy(shop: Shop, customer: Customer, pair: Pair) -> Bool {
  customer.order.has(pair)
    and customer.number < shop.admitted
    and (every other in shop.waiting { not other.order.has(pair) })
    and boxes_bought(shop.sales, customer, pair) < customer.boxes_wanted(pair)
}

// Every box of her pile has met its fate, and the buyers have gone.
pub spec fn is_handover(before: Shop, after: Shop) -> Bool {
  have_met_fates(before, after.stock, before.stock.armload)
    and are_fated_sales(before, after.sales)
    and after.stock.armload == before.stock.armload.filter(id => before.fate(id) == :kept)
    and after.waiting == before.waiting.filter(customer => not before.can_serve(customer))
    and identical(after.let_down, before.let_down)
    and every customer in before.waiting {
      if before.can_serve(customer) { has_bought_all(after.sales, customer) }
    }
}

// These boxes have met their fates, and every other is where it was.
spec fn have_met_fates(before: Shop, after: Stock, handed: [BoxId]) -> Bool {
  every id in 0..room.slot_count {
    after.boxes[id].pair == before.stock.boxes[id].pair
      and after.boxes[id].place
        == (if handed.has(id) { place_for(before.fate(id)) } else { before.stock.boxes[id].place })
  }
}

spec fn place_for(fate: Fate) -> Place {
  match fate {
    :sold_to(_) => :sold
    :kept => :arms
    :sent_back => :shelf
  }
}

// The earlier sales stand, and each new one is as its box was fated.
spec fn are_fated_sales(before: Shop, sales: [Sale]) -> Bool {
  before.sales.size <= sales.size
    and sales[..before.sales.size] == before.sales
    and every i in before.sales.size..sales.size {
      before.fate(sales[i].box) == :sold_to(sales[i].customer)
        and sales[i].bonus == (if before.offers_bonus(sales[i].customer) { 25 } else { 0 })
    }
}

// Whoever can be served has bought as many of these boxes as they want.
spec fn have_bought_from(before: Shop, sales: [Sale], handed: [BoxId]) -> Bool {
  every customer in before.waiting {
    every pair in customer.order {
      if before.can_serve(customer) {
        boxes_bought(sales, customer, pair)
          == min(before.stock.count_among(handed, pair), customer.boxes_wanted(pair))
      }
    }
  }
}

pub spec fn is_waiting_or_served(shop: Shop, customer: Customer) -> Bool {
  shop.waiting.has(customer) or has_bought_all(shop.sales, customer)
}

// Wanted boxes: a box of this pile went back only if, for each person who wanted its pair, one
// above it was sold or kept.
pub spec fn keeps_wanted_pairs(waiting: [Customer], pile: [BoxId], after: Stock) -> Bool {
  every level, id in pile {
    pair = after.boxes[id].pair
    if after.boxes[id].place == :shelf {
      every customer in waiting {
        sold_or_kept(pile[level + 1..], pair, after) >= customer.boxes_wanted(pair)
      }
    }
  }
}

spec fn sold_or_kept(ids: [BoxId], pair: Pair, stock: Stock) -> Int {
  ids.count(id => stock.boxes[id].pair == pair and stock.boxes[id].place is :arms | :sold)
}

// Handovers: each box in her arms is for someone who wants another box that she doesn't have.
pub spec fn holds_only_part_orders(waiting: [Customer], stock: Stock) -> Bool {
  every id in stock.armload {
    any customer in waiting {
      customer.order.has(stock.boxes[id].pair)
        and not customer.order.all(pair => stock.boxes_carried(pair) >= customer.boxes_wanted(pair))
    }
  }
}

// Bonuses: the earlier sales stand. Each new one is to someone who was waiting, and has a bonus of
// $25 just if theirs was on offer.
pub spec fn pays_offered_bonuses(before: Shop, sales: [Sale]) -> Bool {
  before.sales.size <= sales.size
    and sales[..before.sales.size] == before.sales
    and every i in before.sales.size..sales.size {
      before.waiting.has(sales[i].customer)
        and sales[i].bonus == (if before.offers_bonus(sales[i].customer) { 25 } else { 0 })
    }
}
