// An auditor watches a shift and keeps her own books, by README.md's rules and with none of the
// game's helpers or constants. At every tick, her books have to agree with the shop's.
import ./autopilot
import ./controls { Controls }
import ./customer { Customer }
import ./ladder { Ladder }
import ./receipt { Receipt }
import ./recordings { busy, careful, greedy, reckless }
import ./sale { Sale }
import ./shift { Happening, Seed, Shift, closing_tick }
import ./shoes { Pair }
import ./shop { Shop }
import ./stock { BoxId, Place }

data Carried { id: BoxId, is_snatched: Bool }

data Books {
  pairs: List<Pair>,
  waiting: List<Customer>,
  places: List<Place> = List.filled(180, Place.shelf),
  pile: List<Carried> = [],
  sums: Receipt = Receipt { pairs: 0, shoes: 0, tips: 0, boxes_on_floor: 0 },
  walkouts: Int = 0,
  steady_from: Int = 0,
  parties: Int = 0,
  // The pair of each box that has fallen, and when it did.
  falls: List<(Pair, Int)> = [],
}

const one_second = 120
const forty_seconds = 4800

fn audit(seed: Seed, ticks: [Controls]) {
  var shift = Shift(seed)
  var books = Books {
    pairs: shift.shop.stock.boxes.map(box => box.pair),
    waiting: shift.shop.waiting,
  }

  for now, asked in ticks {
    was_fast = shift.ladder.speed.abs() >= 1000
    news = shift.advance(asked)
    books.enter_ride(news, now, was_fast, shift.shop)
    handovers = if books.can_hand_over(shift.ladder, now) { books.hand_over(now) } else { [] }
    expect news.filter(happening => happening is :sold(_) | :reshelved(_)) == handovers
    books.enter_door(news, now + 1)
    books.compare(shift.shop)
    expect books.waiting.all(customer => now + 1 < customer.arrived_at + forty_seconds)
  }
}

// The clerk is at the counter, and hasn't crashed within a second.
fn Books.can_hand_over(self, ladder: Ladder, now: Int) -> Bool {
  ladder.height == 0 and ladder.x <= 450_000 and ladder.speed.abs() < 1000 and now >= @steady_from
}

// She looks at the shop only to see where a dropped box has landed.
fn Books.enter_ride(edit self, news: [Happening], now: Int, was_fast: Bool, shop: Shop) {
  for happening in news {
    match happening {
      :kicked | :missed | :sold(_) | :reshelved(_) | :arrived(_) | :walked_out(_) => {}
      :bumped(speed) => if speed >= 1000 { @steady_from = now + one_second }
      :grabbed(id) => {
        expect @places[id] is :shelf | :floor(_)
        if @places[id] != :shelf { @sums.boxes_on_floor -= 1 }
        @pile.push(Carried { id, is_snatched: was_fast and @places[id] == :shelf })
        @places[id] = :arms
      }
      :dropped(id) => {
        expect @pile.pop()?.id == id
        @places[id] = shop.stock.boxes[id].place
        @sums.boxes_on_floor += 1
        @falls.push((@pairs[id], now))
      }
    }
  }
}

fn twins_pair(customer: Customer) -> Pair? {
  if customer.order.size == 4 { customer.order[0] } else { none }
}

fn is_enough(held: [Pair], customer: Customer) -> Bool {
  if twins_pair(customer) is some(pair) and held.count(other => other == pair) < 2 { return false }
  customer.order.all(pair => held.has(pair))
}

// What has to happen at the counter, from the top of the pile down.
fn Books.hand_over(edit self, now: Int) -> List<Happening> {
  held = @pile.map(carried => @pairs[carried.id])
  buyers = @waiting.filter(customer => is_enough(held, customer))
  var due = List<Happening>(), above = List<Pair>(), kept = List<Carried>()
  while @pile.pop() is some(top) {
    pair = @pairs[top.id]
    is_spare = above.has(pair) and @waiting.all(customer => twins_pair(customer) != pair)
    if is_spare or @waiting.all(customer => not customer.order.has(pair)) {
      @places[top.id] = :shelf
      due.push(:reshelved(top.id))
    } else if buyers.first_where(customer => customer.order.has(pair)) is some(buyer) {
      due.push(:sold(@enter_sale(top, buyer, now, due.count(earlier => earlier is :sold(_)))))
    } else {
      kept.insert(0, top)
    }

    above.push(pair)
  }

  @pile = kept
  for buyer in buyers { @see_out(buyer) }
  due
}

fn Books.enter_sale(
  edit self,
  top: Carried,
  customer: Customer,
  now: Int,
  sold_before: Int,
) -> Sale {
  // The tip for speed loses a dollar every four seconds.
  for_speed = 10 - (now - customer.arrived_at) / 480
  tip = for_speed + 15 * Int(top.is_snatched) + 5 * sold_before
  has_fallen =
    @falls.any(((pair, tick)) => customer.order.has(pair) and tick >= customer.arrived_at)
  bonus = if customer.order.size == 1 or has_fallen { 0 } else { 25 }
  @places[top.id] = :sold
  @sums.pairs += 1
  @sums.tips += tip
  @sums.bonuses += bonus

  // Each bay of thirty boxes is $8 dearer than the one before.
  @sums.shoes += 20 + top.id / 30 * 8
  Sale { customer, box: top.id, pair: @pairs[top.id], tip, bonus, was_flying: top.is_snatched }
}

fn Books.enter_door(edit self, news: [Happening], tick: Int) {
  for happening in news {
    if happening is :walked_out(leaver) {
      expect tick == leaver.arrived_at + forty_seconds
      @see_out(leaver)
      @walkouts += 1
    }
  }

  // No shift is long enough to sell so much that an order can't be filled.
  newcomers =
    news.filter_map(happening => if happening is :arrived(who) { some(who) } else { none })
  expect newcomers.size == Int(tick % 240 == 0 and tick < 14_400 and @waiting.size < 4)
  newcomer = newcomers.first() else return
  is_party_due = @parties < 3 and tick >= (20 + 30 * @parties) * one_second
  expect newcomer.order.size == (if is_party_due { 2 + @parties } else { 1 })
  expect newcomer.arrived_at == tick and 0 <= newcomer.spot < 4
  expect @waiting.all(other => other.spot != newcomer.spot)
  if twins_pair(newcomer) is some(pair) {
    expect newcomer.order[1] == pair
    expect every id in 0..180 { @pairs[id] != pair or @places[id] != :sold }
  }

  for pair in newcomer.order {
    members = if twins_pair(newcomer) == pair { 2 } else { 1 }
    expect newcomer.order.count(other => other.style == pair.style) == members
    expect @waiting.all(other => not other.order.has(pair))
    expect any id in 0..180 { @pairs[id] == pair and @places[id] != :sold }
  }

  @parties += Int(is_party_due)
  @waiting.push(newcomer)
}

fn Books.see_out(edit self, leaver: Customer) {
  _ = @waiting.remove(@waiting.find(leaver) else panic("they weren't waiting"))
}

fn Books.compare(self, shop: Shop) {
  expect every id in 0..180 { shop.stock.boxes[id].place == @places[id] }
  expect shop.stock.armload == @pile.map(carried => carried.id)
  expect shop.waiting == @waiting and shop.walkouts == @walkouts
  expect Receipt(shop) == @sums
}

test "the books of each recorded shift are in order" {
  recording = each(careful, greedy, reckless, busy)
  audit(recording.seed, recording.ticks())
}

// With another shift's orders, she fetches mostly the wrong boxes, and sells some by luck.
test "so are the books of any shift that's played by the reckless tape" (seed: Seed) {
  audit(seed, reckless.ticks())
}

// Between her fits of recklessness she works well, so that parties are served from untidy piles.
test "so are those of a shift in which the autopilot and the reckless tape take turns" (
  seed: Seed,
) {
  var shift = Shift(seed), ticks = reckless.ticks()
  for tick in 0..closing_tick {
    if tick % 1500 >= 400 { ticks[tick] = autopilot.steer(shift) }
    _ = shift.advance(ticks[tick])
  }

  audit(seed, ticks)
}
