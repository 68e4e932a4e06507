// The picture of a shift.
import ../rules/shift { Shift }
import ./backdrop { Backdrop }
import ./boxes { FallenBoxes, Reach, ShelvedBoxes }
import ./clerk { Rider }
import ./counter { Counter }
import ./drawing

// It has two layers, so that the browser needn't paint the whole wall again whenever she moves.
pub view Scene(shift: Shift) {
  live shop = shift.shop

  <div class="scene" role="img" aria-label="A clerk on a rolling ladder, at a wall of shoe boxes">
    <svg viewBox="0 0 {drawing.width} {drawing.height}" aria-hidden="true">
      <Backdrop/>
      <ShelvedBoxes shop={@shop}/>
    </svg>
    <svg class="moving" viewBox="0 0 {drawing.width} {drawing.height}" aria-hidden="true">
      <Counter waiting={@shop.waiting} now={shift.tick}/>
      <Rider shift={shift}/>
      <FallenBoxes shop={@shop}/>
      <Reach shift={shift}/>
    </svg>
  </div>
}
