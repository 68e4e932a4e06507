// The shop's trade: who is waiting for what, and what has been sold. This file has what's always
// true of a shop, and her grabs and drops. Each of its other jobs is a part, in shop/.
part shop/orders, shop/door, shop/wanted, shop/handover, shop/handover_lemmas

import random
import ./controls { ticks_per_second }
import ./customer { Customer, bonus_per_pair, patience }
import ./party
import ./room { FloorX, Point }
import ./sale { Sale, boxes_bought, has_bought_all, has_bought_nothing }
import ./shoes { Pair, Style }
import ./stock { BoxId, Place, ShoeBox, Stock, is_one_move, is_right_choice }

pub type Shop {
  pub readonly seed: Int,
  pub readonly stock: Stock,
  pub readonly waiting: List<Customer> = [],
  pub readonly sales: List<Sale> = [],
  pub readonly walkouts: Int = 0,
  admitted: Int = 0,
  // How many of those were parties.
  parties: Int = 0,
  // The boxes whose latest grab was from a shelf, on the fly.
  snatched: Set<BoxId> = Set(),
  // The numbers of the customers who have seen a box of their order fall.
  let_down: Set<Int> = Set(),
}
  // Orders in stock: for as long as a customer waits, there's an unsold box for each member.
  claim every customer in @waiting { can_fill(@stock, customer.order) }
  // No two customers wait for the same pair, so one can't buy the last box from under the other.
  claim every later in 0..@waiting.size {
    every earlier in 0..later { are_apart(@waiting[earlier], @waiting[later]) }
  }

  // Parties: every order is for something, and its pairs differ in style, but for the twins'.
  claim every customer in @waiting { customer.order.size > 0 and is_well_formed(customer.order) }
  // No party is skipped or comes again, since only letting one in moves their count.
  claim every method except [admit] { @parties == old @parties }

  // One place: each sold box is in the sales once, and no other box is there at all.
  claim every id in 0..room.slot_count {
    @sales.count(sale => sale.box == id) == (if @stock.boxes[id].place == :sold { 1 } else { 0 })
  }

  // Whole orders: nobody who's waiting has bought anything, so no order takes two handovers.
  claim every customer in @waiting { has_bought_nothing(@sales, customer) }
  // Nobody leaves with the wrong shoes.
  claim every sale in @sales {
    @stock.boxes[sale.box].pair == sale.pair and sale.customer.order.has(sale.pair)
  }
  // Nobody buys more boxes of a pair than they ordered, or pays a bonus on more.
  claim every sale in @sales {
    boxes_bought(@sales, sale.customer, sale.pair) <= sale.customer.boxes_wanted(sale.pair)
  }

  // The proofs of those rules need to know that a newcomer's number has never been used.
  claim every customer in @waiting { customer.number < @admitted }
  claim every sale in @sales { sale.customer.number < @admitted }
  claim every number in @let_down { number < @admitted }

spec fn are_apart(one: Customer, other: Customer) -> Bool {
  one.number != other.number and every pair in one.order { not other.order.has(pair) }
}

spec fn are_unalike(pairs: [Pair]) -> Bool {
  every later in 0..pairs.size {
    every earlier in 0..later { pairs[earlier].style != pairs[later].style }
  }
}

// The first two of a party of four want the same pair, and no other two even want the same style.
spec fn is_well_formed(order: [Pair]) -> Bool {
  if order.size == 4 {
    order[0] == order[1] and are_unalike(order[1..])
  } else {
    are_unalike(order)
  }
}

spec fn can_fill(stock: Stock, order: [Pair]) -> Bool {
  every pair in order {
    stock.boxes_unsold(pair) >= order.count(ordered => ordered == pair)
  }
}

pub fn Shop.new(seed: Int) -> Shop { Shop { seed, stock: Stock(seed) } }

pub fn Shop.grab(edit self, hand: Point, is_flying: Bool) -> BoxId? {
  // Grabs: these pass on what `Stock.grab` claims.
  claim is_right_choice(old @stock, hand, result)
  claim result == (old @stock).nearest(hand)
  claim if result is some(id) { is_one_move(old @stock, @stock, id, :arms) }

  is_from_shelf = @stock.nearest(hand) is some(nearest) and @stock.boxes[nearest].place == :shelf
  id = try @stock.grab(hand)
  if is_flying and is_from_shelf { @snatched.add(id) } else { @snatched.swap_remove(id) }
  id
}

pub fn Shop.was_snatched(self, id: BoxId) -> Bool { @snatched.has(id) }

pub fn Shop.drop_top(edit self, x: FloorX) -> BoxId? {
  claim result == (old @stock.armload).last()
  claim if result is some(id) { is_one_move(old @stock, @stock, id, :floor(x)) }
  claim if result is some(id) { @stock.armload + [id] == old @stock.armload }

  // Bonuses: a fall costs the bonus of whoever waits for that pair, and nobody else's.
  claim every customer in @waiting {
    @offers_bonus(customer)
      == (old @offers_bonus(customer)
        and not (result is some(id) and customer.order.has(@stock.boxes[id].pair)))
  }

  top = try @stock.armload.last()
  if @ordered_by(@stock.boxes[top].pair) is some(customer) { @let_down.add(customer.number) }
  @stock.release(@stock.armload.size - 1, :floor(x))
}

// Whether they'll pay a bonus if they're served.
pub fn Shop.offers_bonus(self, customer: Customer) -> Bool {
  customer.is_party() and not @let_down.has(customer.number)
}
