// The scene with its orders, as large as the window allows.
import ../rules/shift { Shift }
import ../scene/scene { Scene }
import ./orders { Orders }

pub view Stage(shift: Shift) {
  <div class="stage">
    <div class="frame">
      <Orders shift={shift}/>
      <Scene shift={shift}/>
    </div>
  </div>
}
