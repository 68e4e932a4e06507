// The boxes that are on the wall and on the floor.
import ../rules/room
import ../rules/shift { Shift }
import ../rules/shop { Shop }
import ../rules/stock { BoxId }
import ./carton { Carton }
import ./drawing { move_to }
import ./face { Face }

pub view ShelvedBoxes(shop: Shop) {
  <g class="shelved">
    for id, box in shop.stock.boxes key id {
      if box.place == :shelf {
        <g transform={move_to(room.slot_center(id))}><StockBox shop={shop} id={id}/></g>
      }
    }
  </g>
}

pub view FallenBoxes(shop: Shop) {
  <g class="fallen">
    for id, box in shop.stock.boxes key id {
      if box.place is :floor(x) {
        <g transform={move_to(room.floor_center(x))}><StockBox shop={shop} id={id}/></g>
      }
    }
  </g>
}

// A box that's wanted is lit up, and has its customer's face on it.
view StockBox(shop: Shop, id: BoxId) {
  live customer = shop.wanted_by(id)

  <g class="box" class.wanted={@customer is not none}>
    if @customer is not none {
      <rect class="glow" x="-29" y="-21" width="58" height="42" rx="4"/>
    }
    <Carton pair={shop.stock.boxes[id].pair}/>
    if @customer is some(customer) {
      <g transform="translate(-20 -14) scale(0.62)"><Face number={customer.number}/></g>
    }
  </g>
}

// Brackets round the box that a grab would take.
pub view Reach(shift: Shift) {
  id = shift.box_in_reach() else return
  center = shift.shop.stock.center(id) else return

  <path
    class="reach"
    class.is-wanted={shift.shop.wanted_by(id) is not none}
    transform={move_to(center)}
    d="M-33-11v-14h14M33-11v-14H19M-33 11v14h14M33 11v14H19"
  />
}
