import ./game
import ./input
import ./panels/scoreboard { Scoreboard }
import ./panels/stage { Stage }

fn press_key(event: KeyEvent) {
  if event.ctrl or event.meta or event.alt { return }
  button = input.button_for(event.code) else return
  event.prevent_default()
  if not event.repeat { game.press(event.code, button) }
}

view Page() {
  <main class="dark" on.keydown={press_key(event)} on.keyup={input.release(event.code)}>
    <header>
      <h1>"The Rolling Shoe Ladder"</h1>
      <Scoreboard shift={game.current}/>
    </header>
    <Stage shift={game.current}/>
  </main>
}
