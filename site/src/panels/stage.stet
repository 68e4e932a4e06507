// The scene with its orders, as large as the window allows. A tall, narrow window shows just the
// part that's round the ladder, with a map of the rest.
import ../game
import ../scene/drawing
import ../scene/scene { Scene }
import ./orders { Orders }
import ./wall_map { WallMap }

pub view Stage() {
  live percent_across = 100.0 * drawing.pixels(game.current.ladder.x) / F64(drawing.width)

  <div class="stage">
    <div class="frame">
      <Orders shift={game.current}/>
      <div class="window">
        <div class="camera" style.translate="clamp(100cqw - 100%, 50cqw - {@percent_across}%, 0px)">
          <Scene shift={game.current} ghost={game.ghost_shift} recent={game.recent}/>
        </div>
      </div>
      <WallMap shop={game.current.shop} hand={game.current.ladder.hand()}/>
    </div>
  </div>
}
