// Letting customers in, and seeing out those who won't wait any longer.
part of shop

pub const counter_spots = 4

// Lets the next customer in, if there's room at the counter and something left to order. That's a
// party, if one is due and its order can be filled.
pub fn Shop.admit(edit self, now: Int) -> Customer? {
  // Orders in stock: a newcomer joins the queue with pairs that are in stock. The shop's own claim
  // covers the stock, but this says so where SPEC.md does, at the moment of choosing.
  claim if result is some(customer) {
    customer.order.all(pair => @stock.has(pair)) and @waiting == old @waiting + [customer]
  }

  claim identical(@stock, old @stock)

  // Nobody is kept out while there's a spot for them and a pair that they could order.
  claim if result is none {
    (every spot in 0..counter_spots {
      any customer in @waiting { customer.spot == spot }
    })
      or (every box in @stock.boxes {
        box.place == :sold or any customer in @waiting { customer.order.has(box.pair) }
      })
  }

  // Parties: they come in order, once each and never early, and each with its bonus on offer.
  claim if result is some(newcomer) and newcomer.order.size > 1 {
    newcomer.order.size == 2 + old @parties
      and newcomer.order.size <= 4
      and now >= (20 + 30 * old @parties) * ticks_per_second
      and @parties == old @parties + 1
      and @offers_bonus(newcomer)
  } else {
    @parties == old @parties
  }

  spot = try @free_spot()
  customer = Customer { number: @admitted, spot, order: try @next_order(now), arrived_at: now }
  @admitted += 1
  if customer.is_party() { @parties += 1 }
  @waiting.push(customer)
  customer
}

fn Shop.free_spot(self) -> Int? {
  for spot in 0..counter_spots {
    if @waiting.all(customer => customer.spot != spot) { return spot }
  }

  none
}

fn Shop.next_order(self, now: Int) -> List<Pair>? {
  if @party_due(now) is some(size) and @choose_party_order(size) is some(order) { return order }
  [try @choose_order()]
}

// The size of the next party, if it's due.
fn Shop.party_due(self, now: Int) -> Int? {
  next = try party.bookings.get(@parties)
  if now >= next.second * ticks_per_second { next.size } else { none }
}

// Sends away a customer whose patience has run out, if there is one.
pub fn Shop.lose_impatient(edit self, now: Int) -> Customer? {
  // Patience: it's someone whose time is up, and everyone else stays.
  claim match result {
    some(leaver) => now >= leaver.arrived_at + patience
    none => every customer in @waiting { now < customer.arrived_at + patience }
  }

  claim every customer in old @waiting { result == customer or @waiting.has(customer) }

  index = try @waiting.find_where(customer => customer.patience_left(now) == 0)
  @walkouts += 1
  @waiting.remove(index)
}
