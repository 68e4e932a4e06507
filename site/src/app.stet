import ./game
import ./input
import ./scene/scene { Scene }

fn press_key(event: KeyEvent) {
  if event.ctrl or event.meta or event.alt { return }
  button = input.button_for(event.code) else return
  event.prevent_default()
  if not event.repeat { game.press(event.code, button) }
}

view Page() {
  <main class="dark" on.keydown={press_key(event)} on.keyup={input.release(event.code)}>
    <Scene shift={game.current}/>
  </main>
}
