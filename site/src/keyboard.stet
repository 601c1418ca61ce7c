// A letter for each key of the keypad, and the usual shortcuts for Undo and Redo.
import widgets/shortcuts { Command, Listener }
import ./desk
import ./keys { PadKey, keys_during }
import ./pad
import ./screens

type Shortcut = press(PadKey) | undo | redo

var listener = Listener()

pub fn press(event: KeyEvent) {
  if screens.current != :meeting or pad.open_form is not none { return }
  phase = (desk.book.open_meeting() else return).phase
  var commands = keys_during(phase)
    .map(key => Command { id: Shortcut.press(key), label: key.label, keys: key.letter })
  commands.push(Command { id: :undo, label: "Undo", keys: "mod+z" })
  commands.push(Command { id: :redo, label: "Redo", keys: "mod+shift+z" })
  shortcut = @listener.press(event, commands) else return
  match shortcut {
    :press(key) => pad.press(key)
    :undo => desk.undo()
    :redo => pad.redo()
  }
}
