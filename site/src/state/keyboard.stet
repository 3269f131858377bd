// Decides who gets each key press. `press` has the three ways that one can go, and a key that the
// page doesn't take goes on to the grid or the field that has the focus.
import browser
import widgets/shortcuts
import ../rules/keys { KeyUse, is_text }
import ./choosing
import ./commands { Command }
import ./cursor
import ./dom
import ./sheet

// The grid takes Alt and a letter as typing, so keys have to be caught on their way down to it.
pub fn listen() { document.on_keydown(event => press(event), capture: true) }

fn press(event: KeyboardEvent) {
  key = dom.key_of(event) else return
  if is_typing_in_cell() or dom.is_dialog_open() {
    press_in_cell_or_dialog(event, key)
  } else if shortcut_for(key) is some(command) {
    dom.take_over(event)
    commands.run(command)
  } else {
    press_in_grid(event, key)
  }
}

// A cell that refuses its text stays open after the focus has left it.
fn is_typing_in_cell() -> Bool { sheet.grid.editing is not none and dom.is_focus_in_grid() }

// No shortcut works here. Undo and Redo are for what's been typed, and mustn't reach the search.
fn press_in_cell_or_dialog(event: KeyboardEvent, key: KeyEvent) {
  if is_undo_or_redo(key) { dom.forget_typing_in(commands.search_box) }
  if not dom.has_focus(sheet.grid.editor_id) { return }
  if choosing.press(key) == :taken or cursor.press_in_editor(key) == :taken { dom.take_over(event) }
}

var listener = shortcuts.Listener(alt_in_fields: true)

fn shortcut_for(key: KeyEvent) -> Command? {
  // The listener would leave these keys to a text field, and here that's the search box.
  in_text_field = key.in_text_field and not is_undo_or_redo(key)
  @listener.press(KeyEvent { ..key, in_text_field }, commands.listed)
}

fn is_undo_or_redo(key: KeyEvent) -> Bool {
  keys = shortcuts.keys_of(key) else return false
  keys == Command.undo.keys or keys == Command.redo.keys
}

// This does nothing if the focus is outside the grid.
fn press_in_grid(event: KeyboardEvent, key: KeyEvent) {
  if dom.is_focus_in_grid() and key.alt and not is_text(key) {
    // The browser may still have a use for it, as it does for Alt+D.
    dom.leave_to_browser(event)
  } else if dom.has_focus(sheet.grid.id) {
    use = if cursor.is_in_gap { cursor.press_in_gap(key) } else { begin_edit(key) }
    if use == :taken { dom.take_over(event) }
  }
}

// A character opens the cursor's cell, and is the first that's typed in it.
fn begin_edit(key: KeyEvent) -> KeyUse {
  if not is_text(key) { return :passed_on }
  is_open = sheet.grid.begin(key.key)
  if not is_open { return :passed_on }
  _ = choosing.press(key)
  :taken
}
