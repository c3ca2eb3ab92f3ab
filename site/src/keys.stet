// The keyboard's shortcuts.
import widgets/shortcuts { Command, Listener }
import ./game
import ./preferences
import ./presses

pub type Shortcut = press | pause | hurry | mute

pub const commands: List<Command<Shortcut>> = [
  Command { id: :press, label: "Send the lantern holder in", keys: "space" },
  Command { id: :pause, label: "Pause, or walk on", keys: "p" },
  Command { id: :hurry, label: "Hurry on to the end of the verse", keys: "h" },
  Command { id: :mute, label: "Mute", keys: "m" },
]

var listener = Listener()

pub fn handle(event: KeyEvent) {
  // On the walk, Space is the big button wherever the focus is. Otherwise a focused control has it.
  if event.key == " " and not game.is_walking and not event.target_is_self { return }
  shortcut = @listener.press(event, commands) else return

  // A key that's held down mustn't send in whoever has the lantern first.
  if event.repeat { return }
  match shortcut {
    :press => presses.press_by_key()
    :pause => if game.is_walking { game.pause() } else { game.walk_on() }
    :hurry => game.hurry()
    :mute => preferences.toggle_sound()
  }
}
