// The scene with its orders, as large as the window allows.
import ../game
import ../scene/scene { Scene }
import ./orders { Orders }

pub view Stage() {
  <div class="stage">
    <div class="frame">
      <Orders shift={game.current}/>
      <Scene shift={game.current} ghost={game.ghost_shift} recent={game.recent}/>
    </div>
  </div>
}
