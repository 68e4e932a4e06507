// A box that has been sold, and what a list of those says about a customer.
import ./customer { Customer }
import ./party
import ./shoes { Pair }
import ./stock { BoxId }

// `bonus` is this pair's share of its party's bonus.
pub data Sale {
  customer: Customer,
  key box: BoxId,
  pair: Pair,
  tip: Int,
  bonus: Int,
  was_flying: Bool,
}

pub fn Sale.paid(self) -> Int { @pair.style.price + @tip + @bonus }

// A party's boxes are all sold on one tick, but it pays and leaves just once. This picks the one
// sale that shows it doing so.
pub fn Sale.stands_for_order(self) -> Bool {
  @pair == @customer.order[party.payer(@customer.order.size)]
}

pub spec fn has_bought_nothing(sales: [Sale], customer: Customer) -> Bool {
  every sale in sales { sale.customer != customer }
}

pub spec fn boxes_bought(sales: [Sale], customer: Customer, pair: Pair) -> Int {
  sales.count(sale => sale.customer == customer and sale.pair == pair)
}

// They've bought one box for each member, so twins have two of their pair.
pub spec fn has_bought_all(sales: [Sale], customer: Customer) -> Bool {
  every pair in customer.order {
    boxes_bought(sales, customer, pair) == customer.boxes_wanted(pair)
  }
}
