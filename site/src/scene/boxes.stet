// The boxes that are on the wall and on the floor.
import ../rules/controls { ticks_per_second }
import ../rules/room { Point }
import ../rules/shift { Shift }
import ../rules/shop { Shop }
import ../rules/stock { BoxId }
import ./carton { Carton }
import ./drawing { move_to, pixels }
import ./face { Heads }
import ./flourishes { News }

const counter_top = Point { x: 230 * room.pixel, y: 80 * room.pixel }

// Those that are `returning` have just been tossed back from the counter.
pub view ShelvedBoxes(shop: Shop, returning: List<BoxId>) {
  <g class="shelved">
    for id in 0..room.slot_count {
      if shop.stock.boxes[id].place == :shelf {
        <Placed
          at={room.slot_center(id)}
          from={counter_top}
          class.returning={returning.any(tossed => tossed == id)}
        >
          <StockBox shop={shop} id={id}/>
        </Placed>
      }
    }
  </g>
}

pub view FallenBoxes(shift: Shift, recent: List<News>) {
  live shop = shift.shop
  live in_reach = shift.box_in_reach()
  live fallen = @shop.stock.fallen_back_to_front(shift.ladder.hand())

  <g class="fallen">
    // Moving an element restarts its animation, so a box that changes places gets a new one.
    for id in @fallen key (id, id == @in_reach) {
      <AtBox id={id} shift={shift} recent={recent}><StockBox shop={@shop} id={id}/></AtBox>
    }
  </g>
}

// Draws its children where a box is. If it's still falling, they fall the rest of the way with it.
view AtBox(id: BoxId, shift: Shift, recent: List<News>, children: view(), ...g) {
  live fall = recent.last_where(news => news.happening == :dropped(id))

  center = shift.shop.stock.center(id) else return
  <Placed
    key={@fall?.id}
    at={center}
    from={@fall.map(it => Point { ..it.hand, x: it.hand.x - 2 * room.hand_offset }) else center}
    ticks_ago={@fall.map(it => shift.tick - it.tick) else 0}
    class.falling={@fall is not none}
    ...
  >
    children()
  </Placed>
}

// The style sheet animates a box's flight to its place, so that it's only ever drawn once.
view Placed(at: Point, from: Point, ticks_ago: Int = 0, children: view(), ...g) {
  // This is a var so that it keeps its first value.
  var ms_flown = ticks_ago * 1000 / ticks_per_second

  <g
    transform={move_to(at)}
    style.--from-x="{pixels(from.x - at.x)}px"
    style.--from-y="{pixels(at.y - from.y)}px"
    style.--delay="{-@ms_flown}ms"
    ...
  >
    children()
  </g>
}

// A box that's wanted is lit up, and has its customer's face on it, or all of a party's.
view StockBox(shop: Shop, id: BoxId) {
  live customer = shop.wanted_by(id)
  live is_for_party = @customer is some(wanting) and wanting.is_party()

  <g class="box" class.wanted={@customer is not none} class.for-party={@is_for_party}>
    if @customer is not none {
      <rect class="glow" x="-29" y="-21" width="58" height="42" rx="4"/>
    }
    <Carton pair={shop.stock.boxes[id].pair}/>
    if @customer is some(customer) {
      <g transform="translate(-20 -14) scale({if @is_for_party { 0.48 } else { 0.62 }})">
        <Heads customer={customer}/>
      </g>
    }
  </g>
}

// Brackets round the box that a grab would take.
pub view Reach(shift: Shift, recent: List<News>) {
  id = shift.box_in_reach() else return

  <AtBox
    id={id}
    shift={shift}
    recent={recent}
    class="reach"
    class.is-wanted={shift.shop.wanted_by(id) is not none}
  >
    <path d="M-33-11v-14h14M33-11v-14H19M-33 11v14h14M33 11v14H19"/>
  </AtBox>
}
