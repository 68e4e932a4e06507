// Who is waiting for which box, and how much of their order she holds. The page, the coach and the
// handover all go by these answers.
part of shop

// The customer that she should fetch this box for, unless she has as many of its pair as they want.
pub fn Shop.wanted_by(self, id: BoxId) -> Customer? {
  box = @stock.boxes[id]
  if box.place is :arms | :sold { return none }
  customer = try @ordered_by(box.pair)
  if @has_enough(customer, box.pair) { none } else { customer }
}

fn Shop.ordered_by(self, pair: Pair) -> Customer? {
  @waiting.first_where(customer => customer.order.has(pair))
}

pub fn Shop.is_ordered(self, pair: Pair) -> Bool {
  @waiting.any(customer => customer.order.has(pair))
}

// Whether her pile has a box of this pair for each member who wants it.
pub fn Shop.has_enough(self, customer: Customer, pair: Pair) -> Bool {
  @stock.boxes_carried(pair) >= customer.boxes_wanted(pair)
}

// Whether her pile has a box for this member. The first box of the twins' pair is the first twin's.
pub fn Shop.has_box_for(self, customer: Customer, member: Int) -> Bool {
  pair = customer.order[member]
  @stock.boxes_carried(pair) > customer.order[..member].count(earlier => earlier == pair)
}

// Whether her pile has all that this customer ordered.
pub fn Shop.can_serve(self, customer: Customer) -> Bool {
  customer.order.all(pair => @has_enough(customer, pair))
}
