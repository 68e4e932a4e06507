// One shift, from opening to closing. Its seed and the controls at each tick decide all of it.
part tick_rules

import ./controls { Controls, ticks_per_second }
import ./customer { Customer, patience }
import ./ladder {
  Ladder, climb_speed, friction, has_coasted, has_used_feet, slide_speed, will_crash,
}
import ./room { Point }
import ./sale { Sale, has_bought_all, has_bought_nothing }
import ./shop {
  Shop, holds_only_part_orders, is_waiting_or_served, keeps_wanted_pairs, pays_offered_bonuses,
}
import ./stock { BoxId, Stock, is_one_move, is_right_choice }
import ./sway { Sway, tipping_lean }

pub const closing_tick = 120 * ticks_per_second

// At this speed or more a grab is on the fly, and she's going too fast to hand anything over.
pub const flying_speed = 1000

// A few customers come in as the doors open, and after that they come one at a time.
const opening_crowd = 3
const arrival_gap = 2 * ticks_per_second

pub type Seed = Int where 1 <= it <= 99_999_999, "A shift's number is from 1 to 99999999."

// Something that the page may want to show or sound.
pub type Happening =
  | kicked
  | bumped(speed: Int)
  | grabbed(BoxId)
  | missed
  | dropped(BoxId)
  | sold(Sale)
  | reshelved(BoxId)
  | arrived(Customer)
  | walked_out(Customer)

pub type Shift {
  pub readonly shop: Shop,
  pub readonly ladder: Ladder = Ladder(),
  pub readonly sway: Sway = Sway {},
  pub readonly tick: Int = 0,
}

pub fn Shift.new(seed: Seed) -> Shift {
  claim result.ladder.shaken_for == 0

  var opened = Shop(seed)
  for _ in 0..opening_crowd { _ = opened.admit(0) }
  Shift { shop: opened }
}

pub fn Shift.is_over(self) -> Bool { @tick >= closing_tick }

pub fn Shift.seconds_left(self) -> Int { (closing_tick - @tick).ceil_div(ticks_per_second) }

pub fn Shift.is_flying(self) -> Bool { @ladder.speed.abs() >= flying_speed }

pub fn Shift.is_on_rug(self) -> Bool { @ladder.x <= room.rug_end }

pub fn Shift.lean(self) -> Int {
  // Sway: what the player sees is a true warning of a spill.
  claim (result.abs() > tipping_lean) == @sway.topples(@shop.stock.armload.size)

  @sway.lean(@shop.stock.armload.size)
}

// Sway: of two clerks who are equally off balance, the one with more boxes has the pile that leans
// further.
pub proof fn a_taller_pile_leans_further(light: Shift, laden: Shift) {
  require laden.sway.offset == light.sway.offset and light.sway.offset != 0
  require laden.shop.stock.armload.size > light.shop.stock.armload.size
  claim laden.lean().abs() > light.lean().abs()
}

// The box that a grab would take now.
pub fn Shift.box_in_reach(self) -> BoxId? {
  claim is_right_choice(@shop.stock, @ladder.hand(), result)

  @shop.stock.nearest(@ladder.hand())
}

// Plays one tick.
pub fn Shift.advance(edit self, controls: Controls) -> List<Happening> {
  // Each of these is a rule of README.md's, which tick_rules.stet spells out.
  claim clock_rule(old self, self)
  claim kicks_and_brakes_rule(old self, controls, self)
  claim grabs_rule(old self, controls, self, result)
  claim sway_rule(old self, controls, self)
  claim crashes_rule(old self, controls, self)
  claim handovers_rule(old self, controls, self)
  claim whole_orders_rule(old self, self)
  claim wanted_boxes_rule(old self, controls, self)
  claim bonuses_rule(old self, controls, self)
  claim patience_rule(old self, self)

  spec pile = pile_after_grab(old self, controls)
  var news = List<Happening>()
  if @is_over() { return news }

  // The grab comes before anything moves, so that it takes the box that the player saw marked.
  if controls.grab {
    news.push(if @grab() is some(id) { :grabbed(id) } else { :missed })
  }

  spec grab_news = news
  @ride(controls, edit news)

  // This step and the next spare the proof a long search.
  prove @ladder.is_shaken() == (will_crash(old @ladder, controls) or old @ladder.shaken_for > 1)
  @spill(edit news)
  spec held = @shop.stock.armload
  @serve(edit news)
  proof shop.a_spill_sends_nothing_back(old @shop.waiting, pile, held, @shop.stock)
  @tick += 1
  @mind_the_door(edit news)

  // Whatever came after it, the grab is still the first of the news.
  prove if controls.grab { news.first() == grab_news.first() }
  news
}

spec fn only_the_shop_changed(before: Shift, after: Shift) -> Bool {
  after.ladder == before.ladder and after.sway == before.sway and after.tick == before.tick
}

spec fn is_added_to(before: [Happening], after: [Happening]) -> Bool {
  before.size <= after.size and after[..before.size] == before
}

fn Shift.grab(edit self) -> BoxId? {
  // Grabs: these pass on what `Shop.grab` claims.
  claim is_right_choice(old @shop.stock, @ladder.hand(), result)
  claim result == old @box_in_reach()

  id = try @shop.grab(@ladder.hand(), @is_flying())

  // The box was standing still, so it tugs at her.
  @sway.speed -= @ladder.speed / 4
  id
}

fn Shift.ride(edit self, controls: Controls, edit news: List<Happening>) {
  claim identical(@shop, old @shop) and @tick == old @tick and is_added_to(old news, news)

  speed_before = @ladder.speed
  match @ladder.advance(controls) {
    some(:kick) => news.push(:kicked)
    some(:bump(speed)) => news.push(:bumped(speed))
    none => {}
  }

  @sway.advance(@ladder.speed - speed_before)
}

// A box that falls carries on for a moment at the ladder's speed, on the side that the pile leaned.
fn Shift.spill(edit self, edit news: List<Happening>) {
  claim only_the_shop_changed(old self, self) and is_added_to(old news, news)
  claim @shop.waiting == old @shop.waiting and @shop.sales == old @shop.sales
  spec pile = old @shop.stock.armload
  claim every customer in @shop.waiting {
    @shop.offers_bonus(customer) == keeps_bonus(old @shop, customer, pile, @sway)
  }

  claim if @sway.topples(pile.size) {
    pile.last() is some(top)
      and @shop.stock.armload + [top] == pile
      and @shop.stock.boxes[top].place is :floor(x)
      and is_one_move(old @shop.stock, @shop.stock, top, :floor(x))
  } else {
    identical(self, old self)
  }

  if not @sway.topples(@shop.stock.armload.size) { return }
  x = room.landing_spot(@ladder.x + @lean() + @ladder.speed * ticks_per_second / 4)
  if @shop.drop_top(x) is some(id) { news.push(:dropped(id)) }
}

spec fn only_handovers_between(before: Stock, after: Stock) -> Bool {
  every id in 0..room.slot_count {
    after.boxes[id] == before.boxes[id]
      or (before.boxes[id].place == :arms and after.boxes[id].place is :sold | :shelf)
  }
}

fn Shift.serve(edit self, edit news: List<Happening>) {
  claim only_the_shop_changed(old self, self) and is_added_to(old news, news)
  claim only_handovers_between(old @shop.stock, @shop.stock)
  claim every customer in old @shop.waiting { is_waiting_or_served(@shop, customer) }
  claim every customer in @shop.waiting {
    (old @shop.waiting).has(customer)
      and @shop.offers_bonus(customer) == (old @shop).offers_bonus(customer)
  }

  claim pays_offered_bonuses(old @shop, @shop.sales)
  claim keeps_wanted_pairs(old @shop.waiting, old @shop.stock.armload, @shop.stock)
  claim @shop.stock.armload
    == (old @shop.stock.armload).filter(id => @shop.stock.boxes[id].place == :arms)
  claim if can_hand_over(@ladder) {
    holds_only_part_orders(old @shop.waiting, @shop.stock)
  } else {
    identical(self, old self)
  }

  if not @is_on_rug() or not @ladder.is_on_bottom_rung() or @is_flying() { return }
  if @ladder.is_shaken() { return }
  handovers = @shop.hand_over(@tick)
  proof shop.wanted_pairs_are_kept(old @shop, @shop)
  proof shop.only_part_orders_are_kept(old @shop, @shop)
  prove every customer in old @shop.waiting { is_waiting_or_served(@shop, customer) } by {
    shop.orders_are_bought_whole(old @shop, @shop, customer)
  }

  for handed in handovers {
    invariant is_added_to(old news, news)

    news.push(match handed {
      :sold(sale) => :sold(sale)
      :reshelved(id) => :reshelved(id)
    })
  }
}

spec fn only_the_impatient_left(before: Shop, after: Shop, now: Int) -> Bool {
  every customer in before.waiting {
    after.waiting.has(customer) or now >= customer.arrived_at + patience
  }
}

fn Shift.mind_the_door(edit self, edit news: List<Happening>) {
  claim only_the_shop_changed(old self, self) and is_added_to(old news, news)
  claim identical(@shop.stock, old @shop.stock) and @shop.sales == old @shop.sales
  claim only_the_impatient_left(old @shop, @shop, @tick)
  claim every customer in @shop.waiting { @tick < customer.arrived_at + patience }
  claim every customer in @shop.waiting {
    if (old @shop.waiting).has(customer) {
      @shop.offers_bonus(customer) == (old @shop).offers_bonus(customer)
    } else {
      customer.arrived_at == @tick and @shop.offers_bonus(customer) == (customer.order.size > 1)
    }
  }

  while @shop.lose_impatient(@tick) is some(leaver) { news.push(:walked_out(leaver)) }
  if @tick % arrival_gap != 0 or @is_over() { return }
  if @shop.admit(@tick) is some(newcomer) { news.push(:arrived(newcomer)) }
}
