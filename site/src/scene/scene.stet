// The picture of a shift.
import ../news { News }
import ../rules/shift { Shift }
import ./backdrop { Backdrop }
import ./boxes { FallenBoxes, Reach, ShelvedBoxes }
import ./clerk { Rider }
import ./counter { Counter }
import ./drawing
import ./flourishes { Flourishes }

const view_box = "0 -{drawing.headroom} {drawing.width} {drawing.headroom + drawing.height}"

// It has two layers, so that the browser needn't paint the whole wall again whenever she moves.
pub view Scene(shift: Shift, ghost: Shift?, recent: List<News>) {
  live shop = shift.shop
  live returning =
    recent.filter_map(news => if news.happening is :reshelved(id) { some(id) } else { none })

  <div class="scene" role="img" aria-label="A clerk on a rolling ladder, at a wall of shoe boxes">
    <svg viewBox={view_box} aria-hidden="true">
      <Backdrop/>
      <ShelvedBoxes shop={@shop} returning={@returning}/>
    </svg>
    <svg class="moving" viewBox={view_box} aria-hidden="true">
      <Counter waiting={@shop.waiting} recent={recent} now={shift.tick}/>
      if ghost is some(haunting) { <g class="specter"><Rider shift={haunting}/></g> }
      <Rider shift={shift}/>
      <FallenBoxes shift={shift} recent={recent}/>
      <Reach shift={shift} recent={recent}/>
      <Flourishes recent={recent} shop={@shop}/>
    </svg>
  </div>
}
