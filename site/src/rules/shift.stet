// One shift, from opening to closing. Its seed and the controls at each tick decide all of it.
import ./controls { Controls, ticks_per_second }
import ./customer { Customer }
import ./ladder { Ladder }
import ./room { Point }
import ./shop { Sale, Shop }
import ./stock { BoxId, is_right_choice }
import ./sway { Sway }

pub const closing_tick = 120 * ticks_per_second

// At this speed or more a grab is on the fly, and she's going too fast to hand anything over.
pub const flying_speed = 1000

// A few customers come in as the doors open, and after that they come one at a time.
const opening_crowd = 3
const arrival_gap = 2 * ticks_per_second

pub type Seed = Int where 1 <= it <= 99_999_999, "A shift's number is from 1 to 99999999."

// Something that the page may want to show or sound.
pub type Happening =
  | kicked
  | bumped(speed: Int)
  | grabbed(BoxId)
  | missed
  | dropped(BoxId)
  | sold(Sale)
  | reshelved(BoxId)
  | arrived(Customer)
  | walked_out(Customer)

pub type Shift {
  pub readonly shop: Shop,
  pub readonly ladder: Ladder = Ladder(),
  pub readonly sway: Sway = Sway {},
  pub readonly tick: Int = 0,
}

pub fn Shift.new(seed: Seed) -> Shift {
  var opened = Shop(seed)
  for _ in 0..opening_crowd { _ = opened.admit(0) }
  Shift { shop: opened }
}

pub fn Shift.is_over(self) -> Bool { @tick >= closing_tick }

pub fn Shift.seconds_left(self) -> Int { (closing_tick - @tick).ceil_div(ticks_per_second) }

pub fn Shift.is_flying(self) -> Bool { @ladder.speed.abs() >= flying_speed }

pub fn Shift.is_on_rug(self) -> Bool { @ladder.x <= room.rug_end }

pub fn Shift.lean(self) -> Int { @sway.lean(@shop.stock.armload.size) }

// The box that a grab would take now.
pub fn Shift.box_in_reach(self) -> BoxId? { @shop.stock.nearest(@ladder.hand()) }

// Plays one tick.
pub fn Shift.advance(edit self, controls: Controls) -> List<Happening> {
  claim if old @ladder.height > 0 { @ladder.speed.abs() <= (old @ladder.speed).abs() }
  claim if old @tick >= closing_tick { identical(self, old self) }

  var news = List<Happening>()
  if @is_over() { return news }

  // The grab comes before anything moves, so that it takes the box that the player saw marked.
  if controls.grab {
    news.push(if @grab() is some(id) { :grabbed(id) } else { :missed })
  }

  @ride(controls, edit news)
  @spill(edit news)
  @serve(edit news)
  @tick += 1
  @mind_the_door(edit news)
  news
}

fn Shift.grab(edit self) -> BoxId? {
  claim is_right_choice(old @shop.stock, @ladder.hand(), result)

  id = try @shop.grab(@ladder.hand(), @is_flying())

  // The box was standing still, so it tugs at her.
  @sway.speed -= @ladder.speed / 4
  id
}

fn Shift.ride(edit self, controls: Controls, edit news: List<Happening>) {
  speed_before = @ladder.speed
  match @ladder.advance(controls) {
    some(:kick) => news.push(:kicked)
    some(:bump(speed)) => news.push(:bumped(speed))
    none => {}
  }

  @sway.advance(@ladder.speed - speed_before)
}

// A box that falls carries on for a moment at the ladder's speed, on the side that the pile leaned.
fn Shift.spill(edit self, edit news: List<Happening>) {
  if not @sway.topples(@shop.stock.armload.size) { return }
  x = room.landing_spot(@ladder.x + @lean() + @ladder.speed * ticks_per_second / 4)
  if @shop.drop_top(x) is some(id) { news.push(:dropped(id)) }
}

fn Shift.serve(edit self, edit news: List<Happening>) {
  if not @is_on_rug() or not @ladder.is_on_bottom_rung() or @is_flying() { return }
  var pairs_sold = 0
  while @shop.hand_over_top(@tick, pairs_sold) is some(handover) {
    match handover {
      :sold(sale) => {
        news.push(:sold(sale))
        pairs_sold += 1
      }
      :reshelved(id) => news.push(:reshelved(id))
    }
  }
}

fn Shift.mind_the_door(edit self, edit news: List<Happening>) {
  while @shop.lose_impatient(@tick) is some(leaver) { news.push(:walked_out(leaver)) }
  if @tick % arrival_gap != 0 or @is_over() { return }
  if @shop.admit(@tick) is some(newcomer) { news.push(:arrived(newcomer)) }
}
