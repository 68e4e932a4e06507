// Words that float up for a moment after something happens.
import ../news { News }
import ../rules/customer { Customer }
import ../rules/ladder { crash_speed }
import ../rules/room { Point, pixel }
import ../rules/shop { Shop }
import ./counter { spot_x }
import ./drawing { move_to }

fn paid_by(buyer: Customer, shop: Shop) -> Int {
  shop.sales.filter(sale => sale.customer == buyer).sum(sale => sale.paid())
}

pub view Flourishes(recent: List<News>, shop: Shop) {
  for news in recent {
    above_hand = Point {
      x: min(news.hand.x, room.right_bumper),
      y: min(news.hand.y + 64 * pixel, 645 * pixel),
    }
    match news.happening {
      :sold(sale) if sale.stands_for_order() => <Shout
        at={on_counter(sale.customer.spot)}
        words="+${paid_by(sale.customer, shop)}"
      />
      :walked_out(leaver) => <Shout at={on_counter(leaver.spot)} words="Hmph!" is_bad={true}/>
      :grabbed(id) if shop.was_snatched(id) and shop.is_ordered(shop.stock.boxes[id].pair) => <Shout
        at={above_hand}
        words="On the fly!"
      />
      :missed => <Shout at={above_hand} words="Can't reach" is_bad={true}/>
      :bumped(speed) if speed >= crash_speed => <Shout
        at={above_hand}
        words="Clang!"
        is_bad={true}
      />
      else => continue
    }
  }
}

// Neighbors' words are at different heights, since an armload may be sold all at once.
fn on_counter(spot: Int) -> Point {
  Point { x: (spot_x(spot) + 12) * pixel, y: (6 + spot % 2 * 28) * pixel }
}

view Shout(at: Point, words: Str, is_bad: Bool = false) {
  <g transform={move_to(at)}><text class="shout" class.bad={is_bad}>{words}</text></g>
}
