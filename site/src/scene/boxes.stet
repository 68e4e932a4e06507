// The boxes that are on the wall and on the floor.
import ../news { News }
import ../rules/controls { ticks_per_second }
import ../rules/room { Point }
import ../rules/shift { Shift }
import ../rules/shop { Shop }
import ../rules/stock { BoxId }
import ./carton { Carton }
import ./drawing { move_to, pixels }
import ./face { Heads }

const counter_top = Point { x: 230 * room.pixel, y: 80 * room.pixel }

// Those that are `returning` have just been tossed back from the counter.
pub view ShelvedBoxes(shop: Shop, returning: List<BoxId>) {
  <g class="shelved">
    for id in 0..room.slot_count {
      if shop.stock.boxes[id].place == :shelf {
        <FlyIn
          at={room.slot_center(id)}
          from={counter_top}
          class.returning={returning.any(tossed => tossed == id)}
        >
          <StockBox shop={shop} id={id}/>
        </FlyIn>
      }
    }
  </g>
}

pub view FallenBoxes(shift: Shift, recent: List<News>) {
  live shop = shift.shop
  live in_reach = shift.box_in_reach()
  live fallen = @shop.stock.fallen_back_to_front(shift.ladder.hand())

  <g class="fallen">
    // Moving an element restarts its animation, so a box that changes places gets a new one.
    for id in @fallen key (id, id == @in_reach) {
      <FollowBox id={id} shift={shift} recent={recent}><StockBox shop={@shop} id={id}/></FollowBox>
    }
  </g>
}

// Keeps its children on a box, wherever that is. If it's still falling from her pile, they fall the
// rest of the way with it.
view FollowBox(id: BoxId, shift: Shift, recent: List<News>, children: view(), ...g) {
  live fall = recent.last_where(news => news.happening == :dropped(id))

  center = shift.shop.stock.center(id) else return
  <FlyIn
    key={@fall?.id}
    at={center}
    from={@fall.map(it => pile_beside(it.hand)) else center}
    ticks_ago={@fall.map(it => shift.tick - it.tick) else 0}
    class.falling={@fall is not none}
    ...
  >
    children()
  </FlyIn>
}

// Her pile is on one side of the ladder, and her free hand is on the other.
fn pile_beside(hand: Point) -> Point {
  ladder_x = hand.x - room.hand_offset
  Point { x: ladder_x + drawing.pile_offset, y: hand.y }
}

// Puts its children at a point, and tells the style sheet where they came from and when. That
// animates their flight, so they're only ever drawn once.
view FlyIn(at: Point, from: Point, ticks_ago: Int = 0, children: view(), ...g) {
  // This is a var so that it keeps its first value.
  var ms_flown = ticks_ago * 1000 / ticks_per_second

  <g
    transform={move_to(at)}
    style.--from-x="{pixels(from.x - at.x)}px"
    style.--from-y="{pixels(at.y - from.y)}px"
    style.--delay="{-@ms_flown}ms"
    ...
  >
    children()
  </g>
}

// A box that's wanted is lit up, and has its customer's face on it, or all of a party's.
view StockBox(shop: Shop, id: BoxId) {
  live customer = shop.wanted_by(id)
  live is_for_party = @customer is some(wanting) and wanting.is_party()

  <g class="box" class.wanted={@customer is not none} class.for-party={@is_for_party}>
    if @customer is not none {
      <rect class="glow" x="-29" y="-21" width="58" height="42" rx="4"/>
    }
    <Carton pair={shop.stock.boxes[id].pair}/>
    if @customer is some(customer) {
      <g transform="translate(-20 -14) scale({if @is_for_party { 0.48 } else { 0.62 }})">
        <Heads customer={customer}/>
      </g>
    }
  </g>
}

// Brackets round the box that a grab would take.
pub view Reach(shift: Shift, recent: List<News>) {
  id = shift.box_in_reach() else return

  <FollowBox
    id={id}
    shift={shift}
    recent={recent}
    class="reach"
    class.is-wanted={shift.shop.wanted_by(id) is not none}
  >
    <path d="M-33-11v-14h14M33-11v-14H19M-33 11v14h14M33 11v14H19"/>
  </FollowBox>
}
