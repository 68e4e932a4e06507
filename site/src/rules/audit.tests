// An auditor watches a shift and keeps her own books, by README.md's rules and with none of the
// game's helpers or constants. At every tick, her books have to agree with the shop's.
import ./controls { Controls }
import ./customer { Customer }
import ./ladder { Ladder }
import ./receipt { Receipt }
import ./recordings { busy, careful, greedy, reckless }
import ./shift { Happening, Seed, Shift }
import ./shoes { Pair }
import ./shop { Sale, Shop }
import ./stock { BoxId, Place }

data Carried { id: BoxId, is_snatched: Bool }

data Books {
  pairs: List<Pair>,
  waiting: List<Customer>,
  places: List<Place> = List.filled(180, Place.shelf),
  pile: List<Carried> = [],
  sums: Receipt = Receipt { pairs: 0, shoes: 0, tips: 0, boxes_on_floor: 0 },
  walkouts: Int = 0,
  steady_from: Int = 0,
}

const one_second = 120
const forty_seconds = 4800

fn audit(seed: Seed, ticks: [Controls]) {
  var shift = Shift(seed)
  var books = Books {
    pairs: shift.shop.stock.boxes.map(box => box.pair),
    waiting: shift.shop.waiting,
  }

  for now, asked in ticks {
    was_fast = shift.ladder.speed.abs() >= 1000
    news = shift.advance(asked)
    books.enter(news, now, was_fast, shift.shop)
    books.compare(shift.shop)
    if books.can_hand_over(shift.ladder, now) {
      expect books.pile.is_empty()
    } else {
      expect not news.any(happening => happening is :sold(_) | :reshelved(_))
    }

    expect books.waiting.all(customer => now + 1 < customer.arrived_at + forty_seconds)
  }
}

// The clerk is at the counter, and hasn't crashed within a second.
fn Books.can_hand_over(self, ladder: Ladder, now: Int) -> Bool {
  ladder.height == 0 and ladder.x <= 450_000 and ladder.speed.abs() < 1000 and now >= @steady_from
}

// She looks at the shop only to see where a dropped box has landed.
fn Books.enter(edit self, news: [Happening], now: Int, was_fast: Bool, shop: Shop) {
  for index, happening in news {
    match happening {
      :kicked | :missed => {}
      :bumped(speed) => if speed >= 1000 { @steady_from = now + one_second }
      :grabbed(id) => {
        expect @places[id] is :shelf | :floor(_)
        if @places[id] != :shelf { @sums.boxes_on_floor -= 1 }
        @pile.push(Carried { id, is_snatched: was_fast and @places[id] == :shelf })
        @places[id] = :arms
      }
      :dropped(id) => {
        expect @pile.pop()?.id == id
        @places[id] = shop.stock.boxes[id].place
        @sums.boxes_on_floor += 1
      }
      :reshelved(id) => {
        expect @pile.pop()?.id == id
        expect @waiting.all(customer => not customer.order.has(@pairs[id]))
        @places[id] = :shelf
      }
      :sold(sale) => @enter_sale(sale, now, news[..index].count(earlier => earlier is :sold(_)))
      :arrived(newcomer) => {
        expect newcomer.arrived_at == now + 1 and 0 <= newcomer.spot < 4
        expect @waiting.all(other => other.spot != newcomer.spot)
        for pair in newcomer.order {
          expect @waiting.all(other => not other.order.has(pair))
          expect any id in 0..180 { @pairs[id] == pair and @places[id] != :sold }
        }

        @waiting.push(newcomer)
      }
      :walked_out(leaver) => {
        expect now + 1 == leaver.arrived_at + forty_seconds
        @see_out(leaver)
        @walkouts += 1
      }
    }
  }
}

fn Books.enter_sale(edit self, sale: Sale, now: Int, sold_before: Int) {
  top = @pile.pop() else panic("she sold from empty arms")
  expect sale.box == top.id and sale.pair == @pairs[top.id] and sale.customer.order.has(sale.pair)

  // The tip for speed loses a dollar every four seconds.
  for_speed = 10 - (now - sale.customer.arrived_at) / 480
  tip = for_speed + 15 * Int(top.is_snatched) + 5 * sold_before
  expect (sale.tip, sale.was_flying) == (tip, top.is_snatched)
  @see_out(sale.customer)
  @places[top.id] = :sold
  @sums.pairs += 1
  @sums.tips += tip

  // Each bay of thirty boxes is $8 dearer than the one before.
  @sums.shoes += 20 + top.id / 30 * 8
}

fn Books.see_out(edit self, leaver: Customer) {
  _ = @waiting.remove(@waiting.find(leaver) else panic("they weren't waiting"))
}

fn Books.compare(self, shop: Shop) {
  expect every id in 0..180 { shop.stock.boxes[id].place == @places[id] }
  expect shop.stock.armload == @pile.map(carried => carried.id)
  expect shop.waiting == @waiting and shop.walkouts == @walkouts
  expect Receipt(shop) == @sums
}

test "the books of each recorded shift are in order" {
  recording = each(careful, greedy, reckless, busy)
  audit(recording.seed, recording.ticks())
}

// With another shift's orders, she fetches mostly the wrong boxes, and sells some by luck.
test "so are the books of any shift that's played by the reckless tape" (seed: Seed) {
  audit(seed, reckless.ticks())
}
