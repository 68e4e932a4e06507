// The keys that pause and mute. A key's press never leaves a dialog, so the break's calls this too.
import widgets/shortcuts { Command }
import ./game
import ./sound

type Shortcut = pause | mute

const commands: List<Command<Shortcut>> = [
  Command { id: Shortcut.pause, label: "Pause", keys: "p" },
  Command { id: Shortcut.pause, label: "Pause", keys: "escape" },
  Command { id: Shortcut.mute, label: "Mute", keys: "m" },
]

var listener = shortcuts.Listener()

pub fn press(event: KeyEvent) {
  // The listener gets repeats too, so that the browser doesn't close a dialog at a held Escape.
  shortcut = @listener.press(event, commands) else return
  if event.repeat { return }
  match shortcut {
    :pause => if game.phase == :paused { game.resume() } else { game.pause() }
    :mute => sound.toggle()
  }
}
