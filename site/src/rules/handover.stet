// What a handover at the counter means for the customers. Nothing here runs.
import ./customer { Customer }
import ./shoes { Pair }
import ./shop { Sale, Shop, has_bought_all, has_bought_nothing, is_handover }
import ./stock { BoxId, Stock }

// Whoever's whole order is in her pile buys all of it, and everyone else goes on waiting.
pub proof fn orders_are_bought_whole(before: Shop, after: Shop, customer: Customer) {
  require is_handover(before, after) and before.waiting.has(customer)
  claim if before.can_serve(customer) {
    has_bought_all(after.sales, customer)
  } else {
    after.waiting.has(customer)
  }

  if before.can_serve(customer) {
    prove every pair in customer.order {
      any sale in after.sales { sale.customer == customer and sale.pair == pair }
    } by {
      pair_is_bought(before, after, customer, pair)
    }
  }
}

proof fn pair_is_bought(before: Shop, after: Shop, customer: Customer, pair: Pair) {
  require is_handover(before, after) and before.waiting.has(customer)
  require before.can_serve(customer) and customer.order.has(pair)
  claim any sale in after.sales { sale.customer == customer and sale.pair == pair }

  if before.stock.uppermost(pair) is some(id) {
    prove before.fate(id) == :sold_to(customer)
    prove after.stock.boxes[id].place == :sold
    prove before.sales.count(sale => sale.box == id) == 0
    if after.sales.find_where(sale => sale.box == id) is some(i) { prove i >= before.sales.size }
  }
}

// If a box of this pile went back though someone wanted its pair, one above it was sold or kept.
pub spec fn keeps_wanted_pairs(waiting: [Customer], pile: [BoxId], after: Stock) -> Bool {
  every level, id in pile {
    pair = after.boxes[id].pair
    if after.boxes[id].place == :shelf and (any customer in waiting { customer.order.has(pair) }) {
      any above in level + 1..pile.size {
        after.boxes[pile[above]].pair == pair and after.boxes[pile[above]].place is :arms | :sold
      }
    }
  }
}

pub proof fn wanted_pairs_are_kept(before: Shop, after: Shop) {
  require is_handover(before, after)
  claim keeps_wanted_pairs(before.waiting, before.stock.armload, after.stock)

  pile = before.stock.armload
  prove every level, id in pile {
    pair = after.stock.boxes[id].pair
    if after.stock.boxes[id].place == :shelf and before.is_ordered(pair) {
      any above in level + 1..pile.size {
        after.stock.boxes[pile[above]].pair == pair
          and after.stock.boxes[pile[above]].place is :arms | :sold
      }
    }
  } by {
    if pile.find_last_where(held => before.stock.boxes[held].pair == before.stock.boxes[id].pair)
        is some(top) {
      prove before.stock.uppermost(before.stock.boxes[id].pair) == pile[top]
    }
  }
}

// Each box in her arms is for someone who wants another pair that she doesn't have.
pub spec fn holds_only_part_orders(waiting: [Customer], stock: Stock) -> Bool {
  every id in stock.armload {
    any customer in waiting {
      customer.order.has(stock.boxes[id].pair)
        and not customer.order.all(pair => stock.is_carried(pair))
    }
  }
}

pub proof fn only_part_orders_are_kept(before: Shop, after: Shop) {
  require is_handover(before, after)
  claim holds_only_part_orders(before.waiting, after.stock)
  claim after.stock.armload
    == before.stock.armload.filter(id => after.stock.boxes[id].place == :arms)

  prove every pair: Pair {
    if after.stock.is_carried(pair) { before.stock.is_carried(pair) }
  }

  prove every id in after.stock.armload { before.fate(id) == :kept }
  prove every id in before.stock.armload {
    (before.fate(id) == :kept) == (after.stock.boxes[id].place == :arms)
  }
}

// The earlier sales stand. Each new one is to someone who was waiting, and has a bonus of $25 just
// if theirs was on offer.
pub spec fn pays_offered_bonuses(before: Shop, sales: [Sale]) -> Bool {
  before.sales.size <= sales.size
    and sales[..before.sales.size] == before.sales
    and every i in before.sales.size..sales.size {
      before.waiting.has(sales[i].customer)
        and sales[i].bonus == (if before.offers_bonus(sales[i].customer) { 25 } else { 0 })
    }
}
