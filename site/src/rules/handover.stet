// What a handover at the counter means for the customers. Nothing here runs.
import ./customer { Customer }
import ./shoes { Pair }
import ./shop { Fate, Sale, Shop, has_bought_all, has_bought_nothing, is_handover }
import ./stock { BoxId, Stock }

// A box goes back just if nobody wants its pair, or there are enough of that pair above it.
pub proof fn fate_at_level(shop: Shop, level: Int) {
  require 0 <= level < shop.stock.armload.size

  spec pile = shop.stock.armload
  spec pair = shop.stock.boxes[pile[level]].pair
  claim if not shop.is_ordered(pair) { shop.fate(pile[level]) == :sent_back }
  claim every customer in shop.waiting {
    if customer.order.has(pair) {
      shop.fate(pile[level])
        == if shop.stock.count_among(pile[level + 1..], pair) >= customer.boxes_wanted(pair) {
          Fate.sent_back
        } else if shop.can_serve(customer) {
          Fate.sold_to(customer)
        } else {
          Fate.kept
        }
    }
  }

  is_held_once(shop.stock, level)
}

proof fn is_held_once(stock: Stock, level: Int) {
  require 0 <= level < stock.armload.size
  claim stock.armload.find(stock.armload[level]) == level

  (pile, id) = (stock.armload, stock.armload[level])
  prove pile.count(held => held == id) == (if stock.boxes[id].place == :arms { 1 } else { 0 })
}

// From any level up, as many boxes of a wanted pair are sold or kept as there are, or as are
// wanted.
pub proof fn top_boxes_are_taken(shop: Shop, customer: Customer, pair: Pair, level: Int) {
  require shop.waiting.has(customer) and customer.order.has(pair)
  require 0 <= level <= shop.stock.armload.size

  spec top = shop.stock.armload[level..]
  claim top.count(id => shop.stock.boxes[id].pair == pair and shop.fate(id) != :sent_back)
    == min(shop.stock.count_among(top, pair), customer.boxes_wanted(pair))

  if level < shop.stock.armload.size {
    top_boxes_are_taken(shop, customer, pair, level + 1)
    fate_at_level(shop, level)
  }
}

// Whoever's whole order is in her pile buys all of it, and everyone else goes on waiting.
pub proof fn orders_are_bought_whole(before: Shop, after: Shop, customer: Customer) {
  require is_handover(before, after) and before.waiting.has(customer)
  claim if before.can_serve(customer) {
    has_bought_all(after.sales, customer)
  } else {
    after.waiting.has(customer)
  }
}

// A box of this pile went back only if, for each person who wanted its pair, one above it was sold
// or kept.
pub spec fn keeps_wanted_pairs(waiting: [Customer], pile: [BoxId], after: Stock) -> Bool {
  every level, id in pile {
    pair = after.boxes[id].pair
    if after.boxes[id].place == :shelf {
      every customer in waiting {
        sold_or_kept(pile[level + 1..], pair, after) >= customer.boxes_wanted(pair)
      }
    }
  }
}

spec fn sold_or_kept(ids: [BoxId], pair: Pair, stock: Stock) -> Int {
  ids.count(id => stock.boxes[id].pair == pair and stock.boxes[id].place is :arms | :sold)
}

// `held` is what was left of the pile after any spill.
pub proof fn a_spill_sends_nothing_back(
  waiting: [Customer],
  pile: [BoxId],
  held: [BoxId],
  after: Stock,
) {
  require keeps_wanted_pairs(waiting, held, after)
  require held == pile
    or (pile.last() is some(top) and held + [top] == pile and after.boxes[top].place is :floor(_))
  claim keeps_wanted_pairs(waiting, pile, after)
}

pub proof fn wanted_pairs_are_kept(before: Shop, after: Shop) {
  require is_handover(before, after)
  claim keeps_wanted_pairs(before.waiting, before.stock.armload, after.stock)

  pile = before.stock.armload
  prove every level, id in pile {
    every customer in before.waiting {
      pair = after.stock.boxes[id].pair
      if after.stock.boxes[id].place == :shelf {
        sold_or_kept(pile[level + 1..], pair, after.stock) >= customer.boxes_wanted(pair)
      }
    }
  } by {
    only_a_spare_goes_back(before, after, level)
  }
}

proof fn only_a_spare_goes_back(before: Shop, after: Shop, level: Int) {
  spec pile = before.stock.armload

  require is_handover(before, after) and 0 <= level < pile.size

  spec pair = after.stock.boxes[pile[level]].pair
  claim every customer in before.waiting {
    if after.stock.boxes[pile[level]].place == :shelf {
      sold_or_kept(pile[level + 1..], pair, after.stock) >= customer.boxes_wanted(pair)
    }
  }

  fate_at_level(before, level)
  count_same(
    pile[level + 1..],
    id => after.stock.boxes[id].pair == pair and after.stock.boxes[id].place is :arms | :sold,
    id => before.stock.boxes[id].pair == pair and before.fate(id) != :sent_back,
  )
  prove every customer in before.waiting {
    if after.stock.boxes[pile[level]].place == :shelf {
      sold_or_kept(pile[level + 1..], pair, after.stock) >= customer.boxes_wanted(pair)
    }
  } by {
    if customer.order.has(pair) { top_boxes_are_taken(before, customer, pair, level + 1) }
  }
}

// Each box in her arms is for someone who wants another box that she doesn't have.
pub spec fn holds_only_part_orders(waiting: [Customer], stock: Stock) -> Bool {
  every id in stock.armload {
    any customer in waiting {
      customer.order.has(stock.boxes[id].pair)
        and not customer.order.all(pair => stock.boxes_carried(pair) >= customer.boxes_wanted(pair))
    }
  }
}

pub proof fn only_part_orders_are_kept(before: Shop, after: Shop) {
  require is_handover(before, after)
  claim holds_only_part_orders(before.waiting, after.stock)
  claim after.stock.armload
    == before.stock.armload.filter(id => after.stock.boxes[id].place == :arms)

  prove every pair: Pair {
    after.stock.boxes_carried(pair) <= before.stock.boxes_carried(pair)
  }

  prove every id in after.stock.armload { before.fate(id) == :kept }
  prove every id in before.stock.armload {
    (before.fate(id) == :kept) == (after.stock.boxes[id].place == :arms)
  }
}

// The earlier sales stand. Each new one is to someone who was waiting, and has a bonus of $25 just
// if theirs was on offer.
pub spec fn pays_offered_bonuses(before: Shop, sales: [Sale]) -> Bool {
  before.sales.size <= sales.size
    and sales[..before.sales.size] == before.sales
    and every i in before.sales.size..sales.size {
      before.waiting.has(sales[i].customer)
        and sales[i].bonus == (if before.offers_bonus(sales[i].customer) { 25 } else { 0 })
    }
}
