// A letter for each key of the keypad, and the usual shortcuts for Undo and Redo. While a form is
// open, letters are for its fields.
import widgets/shortcuts { Command, Listener }
import ./desk
import ./keys { PadKey, keys_during }
import ./pad
import ./screens

type Shortcut = press(PadKey) | undo | redo

var listener = Listener()

pub fn press(event: KeyEvent) {
  if screens.current != :meeting { return }
  if pad.open_form is not none { return steer_to_field(event) }
  phase = (desk.book.open_meeting() else return).phase
  var commands = keys_during(phase)
    .map(key => Command { id: Shortcut.press(key), label: key.label, keys: key.letter })
  commands.push(Command { id: :undo, label: "Undo", keys: "mod+z" })
  commands.push(Command { id: :redo, label: "Redo", keys: "mod+shift+z" })
  shortcut = @listener.press(event, commands) else return
  match shortcut {
    :press(key) => pad.press(key)
    :undo => desk.undo()
    :redo => pad.redo()
  }
}

// Many forms open with the focus on a button, so that Enter is enough and a phone's keyboard stays
// down. The focus moves as the key goes down, and the browser then types it there.
fn steer_to_field(event: KeyEvent) {
  if is_typing(event) and not event.in_text_field {
    Window.focus_match(".pad-form :is(input, textarea)", 0)
  }
}

// An accent may come as a dead key before its letter, and Windows reports AltGr as Ctrl with Alt.
fn is_typing(event: KeyEvent) -> Bool {
  is_shortcut = event.meta or (event.ctrl and not event.alt)
  not is_shortcut and (event.key == "Dead" or (event.key.char_count() == 1 and event.key != " "))
}
