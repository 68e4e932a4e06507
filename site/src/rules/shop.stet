// The shop's trade: who is waiting for what, and what has been sold.
import random
import ./controls { ticks_per_second }
import ./customer { Customer, bonus_per_pair, patience }
import ./handover
import ./room { FloorX, Point }
import ./shoes { Pair, Style }
import ./stock { BoxId, Place, ShoeBox, Stock, is_one_move, is_right_choice }

pub const counter_spots = 4

// The parties, in the order that they come, and how many seconds into the shift each is due.
data Booking { size: Int, second: Int }

const bookings: List<Booking> = [
  Booking { size: 2, second: 20 },
  Booking { size: 3, second: 50 },
  Booking { size: 4, second: 80 },
]

// The first two members of the party of this size are twins.
const twins_party_size = 4

// `bonus` is this pair's share of its party's bonus.
pub data Sale {
  customer: Customer,
  key box: BoxId,
  pair: Pair,
  tip: Int,
  bonus: Int,
  was_flying: Bool,
}

pub fn Sale.paid(self) -> Int { @pair.style.price + @tip + @bonus }

// What became of a box that she put on the counter.
pub type Handover = sold(Sale) | reshelved(BoxId)

pub type Shop {
  pub readonly seed: Int,
  pub readonly stock: Stock,
  pub readonly waiting: List<Customer> = [],
  pub readonly sales: List<Sale> = [],
  pub readonly walkouts: Int = 0,
  admitted: Int = 0,
  // How many of those were parties.
  parties: Int = 0,
  // The boxes whose latest grab was from a shelf, on the fly.
  snatched: Set<BoxId> = Set(),
  // The numbers of the customers who have seen a box of their order fall.
  let_down: Set<Int> = Set(),
}
  // An order stays in stock for as long as its customer waits.
  claim every customer in @waiting { customer.order.all(pair => @stock.has(pair)) }
  // It has an unsold box for each member, so twins never wait for a pair that has only one left.
  claim every customer in @waiting { can_fill(@stock, customer.order) }
  // No two customers wait for the same pair, so one can't buy the last box from under the other.
  claim every later in 0..@waiting.size {
    every earlier in 0..later { are_apart(@waiting[earlier], @waiting[later]) }
  }
  // Each sold box is in the sales once, and no other box is there at all.
  claim every id in 0..room.slot_count {
    @sales.count(sale => sale.box == id) == (if @stock.boxes[id].place == :sold { 1 } else { 0 })
  }
  // Nobody leaves with the wrong shoes.
  claim every sale in @sales {
    @stock.boxes[sale.box].pair == sale.pair and sale.customer.order.has(sale.pair)
  }
  // Every order is for something, and a party's pairs are of different styles, but for the twins'.
  claim every customer in @waiting { customer.order.size > 0 and is_well_formed(customer.order) }
  // Nobody who's waiting has bought anything, so an order is never filled over two handovers.
  claim every customer in @waiting { has_bought_nothing(@sales, customer) }
  // Nobody buys more boxes of a pair than they ordered, or pays a bonus on more.
  claim every sale in @sales {
    boxes_bought(@sales, sale.customer, sale.pair) <= sale.customer.boxes_wanted(sale.pair)
  }
  // A newcomer's number has never been used.
  claim every customer in @waiting { customer.number < @admitted }
  claim every sale in @sales { sale.customer.number < @admitted }
  claim every number in @let_down { number < @admitted }
  // No party is skipped or comes again, since only letting one in moves their count.
  claim every method except [admit] { @parties == old @parties }

spec fn are_apart(one: Customer, other: Customer) -> Bool {
  one.number != other.number and every pair in one.order { not other.order.has(pair) }
}

spec fn are_unalike(pairs: [Pair]) -> Bool {
  every later in 0..pairs.size {
    every earlier in 0..later { pairs[earlier].style != pairs[later].style }
  }
}

// The first two of a party of four want the same pair, and no other two even want the same style.
spec fn is_well_formed(order: [Pair]) -> Bool {
  if order.size == 4 {
    order[0] == order[1] and are_unalike(order[1..])
  } else {
    are_unalike(order)
  }
}

spec fn can_fill(stock: Stock, order: [Pair]) -> Bool {
  every pair in order {
    stock.boxes_unsold(pair) >= order.count(ordered => ordered == pair)
  }
}

pub spec fn has_bought_nothing(sales: [Sale], customer: Customer) -> Bool {
  every sale in sales { sale.customer != customer }
}

pub spec fn boxes_bought(sales: [Sale], customer: Customer, pair: Pair) -> Int {
  sales.count(sale => sale.customer == customer and sale.pair == pair)
}

// They've bought one box for each member, so twins have two of their pair.
pub spec fn has_bought_all(sales: [Sale], customer: Customer) -> Bool {
  every pair in customer.order {
    boxes_bought(sales, customer, pair) == customer.boxes_wanted(pair)
  }
}

pub fn Shop.new(seed: Int) -> Shop { Shop { seed, stock: Stock(seed) } }

// The customer that she should fetch this box for, unless she has as many of its pair as they want.
pub fn Shop.wanted_by(self, id: BoxId) -> Customer? {
  box = @stock.boxes[id]
  if box.place is :arms | :sold { return none }
  customer = try @ordered_by(box.pair)
  if @has_enough(customer, box.pair) { none } else { customer }
}

fn Shop.ordered_by(self, pair: Pair) -> Customer? {
  @waiting.first_where(customer => customer.order.has(pair))
}

pub fn Shop.is_ordered(self, pair: Pair) -> Bool {
  @waiting.any(customer => customer.order.has(pair))
}

// Whether her pile has a box of this pair for each member who wants it.
pub fn Shop.has_enough(self, customer: Customer, pair: Pair) -> Bool {
  @stock.boxes_carried(pair) >= customer.boxes_wanted(pair)
}

// Whether her pile has a box for this member. The first box of the twins' pair is the first twin's.
pub fn Shop.has_box_for(self, customer: Customer, member: Int) -> Bool {
  pair = customer.order[member]
  @stock.boxes_carried(pair) > customer.order[..member].count(earlier => earlier == pair)
}

// Whether her pile has all that this customer ordered.
pub fn Shop.can_serve(self, customer: Customer) -> Bool {
  customer.order.all(pair => @has_enough(customer, pair))
}

fn Shop.can_be_ordered(self, box: ShoeBox) -> Bool {
  box.place != :sold and not @is_ordered(box.pair)
}

// The seed and the number of single customers so far point at a box. If that can't be ordered, the
// next one that can is chosen, so two runs of a shift get mostly the same orders however
// differently they're played.
fn Shop.choose_order(self) -> Pair? {
  claim if result is some(pair) {
    @stock.has(pair) and @waiting.all(other => not other.order.has(pair))
  }

  claim (result is none) == @stock.boxes.all(box => not @can_be_ordered(box))

  var rng = random.stream(@seed, @admitted - @parties + 1)
  start = rng.below(room.slot_count)
  if @stock.boxes[start..].first_where(box => @can_be_ordered(box)) is some(box) { return box.pair }
  @stock.boxes.first_where(box => @can_be_ordered(box))?.pair
}

// The seed and the party's size put the styles in an order, and point at a box in each one's bay.
// The party takes a pair from each of the first bays that have one to offer. Twins both want the
// first, so that one needs both of its boxes.
fn Shop.choose_party_order(self, size: Int) -> List<Pair>? {
  claim if result is some(pairs) {
    pairs.size == size
      and is_well_formed(pairs)
      and can_fill(@stock, pairs)
      and every pair in pairs { @stock.has(pair) and not @is_ordered(pair) }
  }

  // The streams above 0 are the single customers'.
  var rng = random.stream(@seed, -size), styles: List<Style> = Style.all, order = List<Pair>()
  prove every style: Style { styles.count(other => other == style) == 1 }
  rng.shuffle(edit styles)
  for at, style in styles {
    invariant every pair in order {
      @stock.has(pair) and not @is_ordered(pair) and styles[..at].has(pair.style)
    }

    invariant can_fill(@stock, order)
    invariant if size == twins_party_size and order.size > 0 {
      order.size >= 2 and order[0] == order[1] and are_unalike(order[1..])
    } else {
      are_unalike(order)
    }

    prove styles.count(other => other == style) <= 1
    prove not styles[..at].has(style)
    start = Int(style) * room.slots_per_bay + rng.below(room.slots_per_bay)
    boxes = if size == twins_party_size and order.is_empty() { 2 } else { 1 }
    if @choose_in_style(style, start, boxes) is some(pair) { order.grow_by(boxes, pair) }
    if order.size == size { return order }
  }

  none
}

// This goes by the pair and not by the box, so that selling one box of two changes no order but the
// twins'.
fn Shop.choose_in_style(self, style: Style, start: BoxId, boxes: Int) -> Pair? {
  claim if result is some(pair) { @can_supply(style, pair, boxes) }
  claim if @can_supply(style, @stock.boxes[start].pair, boxes) {
    result == @stock.boxes[start].pair
  }

  onward = @stock.boxes[start..].first_where(box => @can_supply(style, box.pair, boxes))
  if onward is some(box) { return box.pair }
  @stock.boxes.first_where(box => @can_supply(style, box.pair, boxes))?.pair
}

fn Shop.can_supply(self, style: Style, pair: Pair, boxes: Int) -> Bool {
  pair.style == style and @stock.boxes_unsold(pair) >= boxes and not @is_ordered(pair)
}

// The size of the next party, if it's due.
fn Shop.party_due(self, now: Int) -> Int? {
  next = try bookings.get(@parties)
  if now >= next.second * ticks_per_second { next.size } else { none }
}

fn Shop.next_order(self, now: Int) -> List<Pair>? {
  if @party_due(now) is some(size) and @choose_party_order(size) is some(order) { return order }
  [try @choose_order()]
}

// Lets the next customer in, if there's room at the counter and something left to order. That's a
// party, if one is due and its order can be filled.
pub fn Shop.admit(edit self, now: Int) -> Customer? {
  claim if result is some(customer) {
    customer.order.all(pair => @stock.has(pair)) and @waiting == old @waiting + [customer]
  }

  claim identical(@stock, old @stock)

  // Parties come in order, once each and never early, and each starts with its bonus on offer.
  claim if result is some(party) and party.order.size > 1 {
    party.order.size == 2 + old @parties
      and party.order.size <= 4
      and now >= (20 + 30 * old @parties) * ticks_per_second
      and @parties == old @parties + 1
      and @offers_bonus(party)
  } else {
    @parties == old @parties
  }

  // Nobody is kept out while there's a spot for them and a pair that they could order.
  claim if result is none {
    (every spot in 0..counter_spots {
      any customer in @waiting { customer.spot == spot }
    })
      or (every box in @stock.boxes {
        box.place == :sold or any customer in @waiting { customer.order.has(box.pair) }
      })
  }

  spot = try @free_spot()
  customer = Customer { number: @admitted, spot, order: try @next_order(now), arrived_at: now }
  @admitted += 1
  if customer.is_party() { @parties += 1 }
  @waiting.push(customer)
  customer
}

fn Shop.free_spot(self) -> Int? {
  for spot in 0..counter_spots {
    if @waiting.all(customer => customer.spot != spot) { return spot }
  }

  none
}

// Sends away a customer whose patience has run out, if there is one.
pub fn Shop.lose_impatient(edit self, now: Int) -> Customer? {
  claim match result {
    some(leaver) => now >= leaver.arrived_at + patience
    none => every customer in @waiting { now < customer.arrived_at + patience }
  }

  claim every customer in old @waiting { result == customer or @waiting.has(customer) }

  index = try @waiting.find_where(customer => customer.patience_left(now) == 0)
  @walkouts += 1
  @waiting.remove(index)
}

pub fn Shop.grab(edit self, hand: Point, is_flying: Bool) -> BoxId? {
  claim is_right_choice(old @stock, hand, result)
  claim result == (old @stock).nearest(hand)
  claim if result is some(id) { is_one_move(old @stock, @stock, id, :arms) }

  is_from_shelf = @stock.nearest(hand) is some(nearest) and @stock.boxes[nearest].place == :shelf
  id = try @stock.grab(hand)
  if is_flying and is_from_shelf { @snatched.add(id) } else { @snatched.swap_remove(id) }
  id
}

pub fn Shop.was_snatched(self, id: BoxId) -> Bool { @snatched.has(id) }

pub fn Shop.drop_top(edit self, x: FloorX) -> BoxId? {
  claim result == (old @stock.armload).last()
  claim if result is some(id) { is_one_move(old @stock, @stock, id, :floor(x)) }
  claim if result is some(id) { @stock.armload + [id] == old @stock.armload }
  claim every customer in @waiting {
    @offers_bonus(customer)
      == (old @offers_bonus(customer)
        and not (result is some(id) and customer.order.has(@stock.boxes[id].pair)))
  }

  top = try @stock.armload.last()
  if @ordered_by(@stock.boxes[top].pair) is some(customer) { @let_down.add(customer.number) }
  @stock.release(@stock.armload.size - 1, :floor(x))
}

// Whether they'll pay a bonus if they're served.
pub fn Shop.offers_bonus(self, customer: Customer) -> Bool {
  customer.is_party() and not @let_down.has(customer.number)
}

pub spec fn is_waiting_or_served(shop: Shop, customer: Customer) -> Bool {
  shop.waiting.has(customer) or has_bought_all(shop.sales, customer)
}

// What would become of a box of her pile, if she were at the counter.
pub type Fate = sold_to(Customer) | kept | sent_back

pub fn Shop.fate(self, id: BoxId) -> Fate {
  pair = @stock.boxes[id].pair
  customer = @ordered_by(pair) else return :sent_back
  level = @stock.armload.find(id) else return :sent_back

  // An order is filled from the top of the pile, so a box is spare if there are enough above it.
  above = @stock.count_among(@stock.armload[level + 1..], pair)
  if above >= customer.boxes_wanted(pair) { return :sent_back }
  if @can_serve(customer) { :sold_to(customer) } else { :kept }
}

spec fn place_for(fate: Fate) -> Place {
  match fate {
    :sold_to(_) => :sold
    :kept => :arms
    :sent_back => :shelf
  }
}

// These boxes have met their fates, and every other is where it was.
spec fn have_met_fates(before: Shop, after: Stock, handed: [BoxId]) -> Bool {
  every id in 0..room.slot_count {
    after.boxes[id].pair == before.stock.boxes[id].pair
      and after.boxes[id].place
        == (if handed.has(id) { place_for(before.fate(id)) } else { before.stock.boxes[id].place })
  }
}

// The earlier sales stand, and each new one is as its box was fated.
spec fn are_fated_sales(before: Shop, sales: [Sale]) -> Bool {
  before.sales.size <= sales.size
    and sales[..before.sales.size] == before.sales
    and every i in before.sales.size..sales.size {
      before.fate(sales[i].box) == :sold_to(sales[i].customer)
        and sales[i].bonus == (if before.offers_bonus(sales[i].customer) { 25 } else { 0 })
    }
}

// Whoever can be served has bought as many of these boxes as they want.
spec fn have_bought_from(before: Shop, sales: [Sale], handed: [BoxId]) -> Bool {
  every customer in before.waiting {
    every pair in customer.order {
      if before.can_serve(customer) {
        boxes_bought(sales, customer, pair)
          == min(before.stock.count_among(handed, pair), customer.boxes_wanted(pair))
      }
    }
  }
}

// Every box of her pile has met its fate, and the buyers have gone. handover.stet shows what
// follows.
pub spec fn is_handover(before: Shop, after: Shop) -> Bool {
  have_met_fates(before, after.stock, before.stock.armload)
    and are_fated_sales(before, after.sales)
    and after.stock.armload == before.stock.armload.filter(id => before.fate(id) == :kept)
    and after.waiting == before.waiting.filter(customer => not before.can_serve(customer))
    and identical(after.let_down, before.let_down)
    and every customer in before.waiting {
      if before.can_serve(customer) { has_bought_all(after.sales, customer) }
    }
}

// Hands over her pile from the top down, but for the boxes of a party whose order isn't complete.
pub fn Shop.hand_over(edit self, now: Int) -> List<Handover> {
  claim is_handover(old self, self)

  spec pile = @stock.armload

  // Every fate is settled first, since a party's order is no longer whole once a box of it is sold.
  fates = @stock.armload.map(id => @fate(id))

  // She may stand here for many ticks with nothing to hand over, so those have to be cheap.
  if fates.all(fate => fate == :kept) {
    prove every id in pile { @fate(id) == :kept }
    prove every customer in @waiting { not @can_serve(customer) } by {
      if @can_serve(customer) {
        handover.top_boxes_are_taken(self, customer, customer.order[0], 0)
        prove any id in pile {
          @stock.boxes[id].pair == customer.order[0] and @fate(id) != :sent_back
        }
      }
    }

    return []
  }

  @waiting = @waiting.filter(customer => not @can_serve(customer))
  var handovers = List<Handover>(), pairs_sold = 0
  for level, fate in reverse fates {
    invariant @waiting == (old @waiting).filter(customer => not (old self).can_serve(customer))
    invariant identical(@let_down, old @let_down) and @admitted == old @admitted
    invariant @stock.armload
      == pile[..level] + pile[level..].filter(id => (old self).fate(id) == :kept)
    invariant have_met_fates(old self, @stock, pile[level..])
    invariant are_fated_sales(old self, @sales)
    invariant have_bought_from(old self, @sales, pile[level..])

    prove @stock.armload[level] == pile[level]
    prove fate == (old self).fate(pile[level])
    prove not pile[level + 1..].has(pile[level])
    proof handover.fate_at_level(old self, level)
    match fate {
      :sold_to(customer) => {
        handovers.push(:sold(@sell(level, customer, now, pairs_sold)))
        pairs_sold += 1
      }
      :sent_back => handovers.push(:reshelved(@stock.release(level, :shelf)))
      :kept => {}
    }
  }

  handovers
}

fn Shop.sell(edit self, level: Int, customer: Customer, now: Int, pairs_before: Int) -> Sale {
  proved require 0 <= level < @stock.armload.size
  proved require can_buy(self, customer, @stock.boxes[@stock.armload[level]].pair)
  claim @sales == old @sales + [result]
    and result.customer == customer
    and result.box == (old @stock.armload)[level]
  claim result.bonus == (if @offers_bonus(customer) { 25 } else { 0 })
  claim is_one_move(old @stock, @stock, result.box, :sold)
  claim @stock.armload == (old @stock.armload)[..level] + (old @stock.armload)[level + 1..]

  box = @stock.armload[level]
  (pair, was_flying) = (@stock.boxes[box].pair, @was_snatched(box))
  tip = customer.tip(now, was_flying, pairs_before)
  bonus = if @offers_bonus(customer) { bonus_per_pair } else { 0 }
  sale = Sale { customer, box, pair, tip, bonus, was_flying }
  _ = @stock.release(level, :sold)
  @sales.push(sale)
  sale
}

// They ordered this pair, have left the queue, and haven't been given enough of it yet.
spec fn can_buy(shop: Shop, customer: Customer, pair: Pair) -> Bool {
  customer.order.has(pair)
    and customer.number < shop.admitted
    and (every other in shop.waiting { not other.order.has(pair) })
    and boxes_bought(shop.sales, customer, pair) < customer.boxes_wanted(pair)
}
