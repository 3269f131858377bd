// Turns key presses into commands.
import browser
import widgets/shortcuts
import ../rules/keys { KeyUse, is_text }
import ./choosing
import ./commands { Command }
import ./cursor
import ./sheet

var listener = shortcuts.Listener(alt_in_fields: true)

// The grid takes Alt and a letter as typing, so keys have to be caught on their way down to it.
pub fn listen() { document.on_keydown(event => press(event), capture: true) }

fn press(event: KeyboardEvent) {
  // While nothing has the focus, a press comes twice, because Stet sends a copy to where it last
  // was. The second is marked if the first was acted on.
  if event.default_prevented { return }

  // An input method has its own use for Enter and Tab.
  if event.is_composing { return }

  // A browser that names AltGr may report it as Ctrl and Alt as well.
  is_alt_gr = event.ctrl_key and event.alt_key and event.get_modifier_state("AltGraph")
  var key = KeyEvent {
    key: event.key,
    code: event.code,
    shift: event.shift_key,
    ctrl: event.ctrl_key and not is_alt_gr,
    alt: event.alt_key and not is_alt_gr,
    meta: event.meta_key,
    repeat: event.repeat,
    in_text_field: event.in_text_field,
  }

  if is_typing_in_cell() or is_dialog_open() {
    if is_undo_or_redo(key) { forget_typing_in_search() }
    if has_focus(sheet.grid.editor_id) and press_in_editor(key) == :taken { take_over(event) }
    return
  }

  // The listener would leave these keys to a text field, and here that's the search box.
  if is_undo_or_redo(key) { key.in_text_field = false }

  if @listener.press(key, commands.listed) is some(command) {
    take_over(event)
    commands.run(command)
  } else if is_in_grid() and key.alt and not is_text(key) {
    // The browser may still have a use for it, as it does for Alt+D.
    event.stop_propagation()
  } else if has_focus(sheet.grid.id) and press_in_grid(key) == :taken {
    take_over(event)
  }
}

fn press_in_editor(key: KeyEvent) -> KeyUse {
  if choosing.press(key) == :taken { :taken } else { cursor.press_in_editor(key) }
}

fn press_in_grid(key: KeyEvent) -> KeyUse {
  if cursor.is_in_gap { return cursor.press_in_gap(key) }
  if not is_text(key) or not sheet.grid.begin(key.key) { return :passed_on }
  _ = choosing.press(key)
  :taken
}

// Neither the grid nor the browser then acts on it.
pub fn take_over(event: Event) {
  event.prevent_default()
  event.stop_propagation()
}

fn is_undo_or_redo(key: KeyEvent) -> Bool {
  keys = shortcuts.keys_of(key) else return false
  keys == Command.undo.keys or keys == Command.redo.keys
}

// A cell that refuses its text stays open after the focus has left it.
fn is_typing_in_cell() -> Bool { sheet.grid.editing is not none and is_in_grid() }

fn is_in_grid() -> Bool {
  document.query_selector(".data-grid:focus-within") is not none
}

fn has_focus(id: Str) -> Bool { document.active_element?.id == id }

fn is_dialog_open() -> Bool { document.query_selector("dialog[open]") is not none }

// Chromium keeps one history of typing for the whole page, so an undo that finds nothing in its own
// field goes on to the search box. Putting the box back in its place drops it from that history.
fn forget_typing_in_search() {
  box = document.query_selector(commands.search_box) else return
  parent = box.parent_node else return
  _ = parent.insert_before(box, box.next_sibling)
}
