// The steps that the proofs about a handover need. What they prove is in handover.stet.
part of shop

// A box goes back just if nobody wants its pair, or there are enough of that pair above it.
proof fn fate_at_level(shop: Shop, level: Int) {
  require 0 <= level < shop.stock.armload.size

  spec pile = shop.stock.armload
  spec pair = shop.stock.boxes[pile[level]].pair
  claim if not shop.is_ordered(pair) { shop.fate(pile[level]) == :sent_back }
  claim every customer in shop.waiting {
    if customer.order.has(pair) {
      shop.fate(pile[level])
        == if shop.stock.count_among(pile[level + 1..], pair) >= customer.boxes_wanted(pair) {
          Fate.sent_back
        } else if shop.can_serve(customer) {
          Fate.sold_to(customer)
        } else {
          Fate.kept
        }
    }
  }

  is_held_once(shop.stock, level)
}

proof fn is_held_once(stock: Stock, level: Int) {
  require 0 <= level < stock.armload.size
  claim stock.armload.find(stock.armload[level]) == level

  (pile, id) = (stock.armload, stock.armload[level])
  prove pile.count(held => held == id) == (if stock.boxes[id].place == :arms { 1 } else { 0 })
}

// From any level up, as many boxes of a wanted pair are sold or kept as there are, or as are
// wanted.
proof fn top_boxes_are_taken(shop: Shop, customer: Customer, pair: Pair, level: Int) {
  require shop.waiting.has(customer) and customer.order.has(pair)
  require 0 <= level <= shop.stock.armload.size

  spec top = shop.stock.armload[level..]
  claim top.count(id => shop.stock.boxes[id].pair == pair and shop.fate(id) != :sent_back)
    == min(shop.stock.count_among(top, pair), customer.boxes_wanted(pair))

  if level < shop.stock.armload.size {
    top_boxes_are_taken(shop, customer, pair, level + 1)
    fate_at_level(shop, level)
  }
}

// Whoever's whole order is in her pile buys all of it, and everyone else goes on waiting.
pub proof fn orders_are_bought_whole(before: Shop, after: Shop, customer: Customer) {
  require is_handover(before, after) and before.waiting.has(customer)
  claim if before.can_serve(customer) {
    has_bought_all(after.sales, customer)
  } else {
    after.waiting.has(customer)
  }
}

// `held` is what was left of the pile after any spill.
pub proof fn a_spill_sends_nothing_back(
  waiting: [Customer],
  pile: [BoxId],
  held: [BoxId],
  after: Stock,
) {
  require keeps_wanted_pairs(waiting, held, after)
  require held == pile
    or (pile.last() is some(top) and held + [top] == pile and after.boxes[top].place is :floor(_))
  claim keeps_wanted_pairs(waiting, pile, after)
}

pub proof fn wanted_pairs_are_kept(before: Shop, after: Shop) {
  require is_handover(before, after)
  claim keeps_wanted_pairs(before.waiting, before.stock.armload, after.stock)

  pile = before.stock.armload
  prove every level, id in pile {
    every customer in before.waiting {
      pair = after.stock.boxes[id].pair
      if after.stock.boxes[id].place == :shelf {
        sold_or_kept(pile[level + 1..], pair, after.stock) >= customer.boxes_wanted(pair)
      }
    }
  } by {
    only_a_spare_goes_back(before, after, level)
  }
}

proof fn only_a_spare_goes_back(before: Shop, after: Shop, level: Int) {
  spec pile = before.stock.armload

  require is_handover(before, after) and 0 <= level < pile.size

  spec pair = after.stock.boxes[pile[level]].pair
  claim every customer in before.waiting {
    if after.stock.boxes[pile[level]].place == :shelf {
      sold_or_kept(pile[level + 1..], pair, after.stock) >= customer.boxes_wanted(pair)
    }
  }

  fate_at_level(before, level)
  count_same(
    pile[level + 1..],
    id => after.stock.boxes[id].pair == pair and after.stock.boxes[id].place is :arms | :sold,
    id => before.stock.boxes[id].pair == pair and before.fate(id) != :sent_back,
  )
  prove every customer in before.waiting {
    if after.stock.boxes[pile[level]].place == :shelf {
      sold_or_kept(pile[level + 1..], pair, after.stock) >= customer.boxes_wanted(pair)
    }
  } by {
    if customer.order.has(pair) { top_boxes_are_taken(before, customer, pair, level + 1) }
  }
}

pub proof fn only_part_orders_are_kept(before: Shop, after: Shop) {
  require is_handover(before, after)
  claim holds_only_part_orders(before.waiting, after.stock)
  claim after.stock.armload
    == before.stock.armload.filter(id => after.stock.boxes[id].place == :arms)

  prove every pair: Pair {
    after.stock.boxes_carried(pair) <= before.stock.boxes_carried(pair)
  }

  prove every id in after.stock.armload { before.fate(id) == :kept }
  prove every id in before.stock.armload {
    (before.fate(id) == :kept) == (after.stock.boxes[id].place == :arms)
  }
}
