// The boxes that are on the wall and on the floor.
import ../rules/room
import ../rules/stock { ShoeBox }
import ./carton { Carton }
import ./drawing { move_to }

pub view ShelvedBoxes(boxes: List<ShoeBox>) {
  <g class="shelved">
    for id, box in boxes key id {
      if box.place == :shelf {
        <g transform={move_to(room.slot_center(id))}><Carton pair={box.pair}/></g>
      }
    }
  </g>
}
