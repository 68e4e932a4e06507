import ./rules/shift { Shift }
import ./scene/scene { Scene }

var shown = Shift(2)

view Page() {
  <main class="dark">
    <Scene shift={@shown}/>
  </main>
}
