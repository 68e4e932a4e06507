// The keys that pause and mute. A key's press never leaves a dialog, so the break's calls this too.
import browser
import widgets/shortcuts { Command }
import ./game
import ./sound

type Shortcut = pause | mute

const commands: List<Command<Shortcut>> = [
  Command { id: Shortcut.pause, label: "Pause", keys: "p" },
  Command { id: Shortcut.pause, label: "Pause", keys: "escape" },
  Command { id: Shortcut.mute, label: "Mute", keys: "m" },
]

var listener = shortcuts.Listener()

pub fn press(event: KeyEvent) {
  // The listener gets repeats too, so that the browser doesn't close a dialog at a held Escape.
  shortcut = @listener.press(KeyEvent { ..event, key: key_meant(event) }, commands) else return
  if event.repeat { return }
  match shortcut {
    :pause => if game.phase == :paused { game.resume() } else { game.pause() }
    :mute => sound.toggle()
  }
}

// A layout in another alphabet types no P or M, so the keys in their places stand for them.
fn key_meant(event: KeyEvent) -> Text {
  match event.code {
    "KeyP" if is_in_another_alphabet(event.key) => "p"
    "KeyM" if is_in_another_alphabet(event.key) => "m"
    else => event.key
  }
}

// A vowel sign counts as a letter. What alphabets share, such as µ or an accent, isn't another's.
fn is_in_another_alphabet(typed: Str) -> Bool {
  RegExp(`^(?![\p{sc=Latin}\p{sc=Common}\p{sc=Inherited}])[\p{L}\p{M}]`, "u").test(typed)
}
