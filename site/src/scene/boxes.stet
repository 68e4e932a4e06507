// The boxes that are on the wall and on the floor.
import ../rules/room
import ../rules/stock { ShoeBox }
import ./carton { Carton }
import ./drawing { move_to }
import ../rules/shift { Shift }

pub view ShelvedBoxes(boxes: List<ShoeBox>) {
  <g class="shelved">
    for id, box in boxes key id {
      if box.place == :shelf {
        <g transform={move_to(room.slot_center(id))}><Carton pair={box.pair}/></g>
      }
    }
  </g>
}

pub view FallenBoxes(boxes: List<ShoeBox>) {
  <g class="fallen">
    for id, box in boxes key id {
      if box.place is :floor(x) {
        <g transform="{move_to(room.floor_center(x))} rotate({id % 5 * 4 - 8})">
          <Carton pair={box.pair}/>
        </g>
      }
    }
  </g>
}

// Brackets round the box that a grab would take.
pub view Reach(shift: Shift) {
  id = shift.box_in_reach() else return
  center = shift.shop.stock.center(id) else return

  <path
    class="reach"
    transform={move_to(center)}
    d="M-32-10v-14h14M32-10v-14H18M-32 10v14h14M32 10v14H18"
  />
}
