// The picture of a shift.
import ../rules/shift { Shift }
import ./backdrop { Backdrop }
import ./boxes { ShelvedBoxes }
import ./drawing

pub view Scene(shift: Shift) {
  <div class="scene">
    <svg viewBox="0 0 {drawing.width} {drawing.height}" role="img" aria-label="The stock wall">
      <Backdrop/>
      <ShelvedBoxes boxes={shift.shop.stock.boxes}/>
    </svg>
  </div>
}
