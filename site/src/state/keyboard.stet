// Turns key presses into commands.
import browser
import widgets/shortcuts
import ./commands
import ./sheet

var listener = shortcuts.Listener(alt_in_fields: true)

// The grid takes Alt and a letter as typing, so shortcuts have to be caught on their way down to
// it.
pub fn listen() { document.on_keydown(event => press(event), capture: true) }

fn press(event: KeyboardEvent) {
  if sheet.cursor.editing is not none or document.query_selector("dialog[open]") is not none {
    return
  }

  key = KeyEvent {
    key: event.key,
    code: event.code,
    shift: event.shift_key,
    ctrl: event.ctrl_key,
    alt: event.alt_key,
    meta: event.meta_key,
    repeat: event.repeat,
    in_text_field: event.in_text_field,
  }

  command = @listener.press(key, commands.listed) else return
  event.prevent_default()
  event.stop_propagation()
  commands.run(command)
}
