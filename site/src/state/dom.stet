// The browser's side of keys and clicks, with the workarounds that it needs. Nothing here knows
// what a key or a click is for.
import browser

// Neither the grid nor the browser then acts on it.
pub fn take_over(event: Event) {
  event.prevent_default()
  event.stop_propagation()
}

// The browser still acts on it, but the grid never hears it.
pub fn leave_to_browser(event: Event) { event.stop_propagation() }

// Returns none for a press that the page should ignore.
pub fn key_of(event: KeyboardEvent) -> KeyEvent? {
  // While nothing has the focus, a press comes twice, because Stet sends a copy to where it last
  // was. The second is marked if the first was acted on.
  if event.default_prevented { return none }

  // An input method has its own use for Enter and Tab.
  if event.is_composing { return none }

  // A browser that names AltGr may report it as Ctrl and Alt as well.
  is_alt_gr = event.ctrl_key and event.alt_key and event.get_modifier_state("AltGraph")
  KeyEvent {
    key: event.key,
    code: event.code,
    shift: event.shift_key,
    ctrl: event.ctrl_key and not is_alt_gr,
    alt: event.alt_key and not is_alt_gr,
    meta: event.meta_key,
    repeat: event.repeat,
    in_text_field: event.in_text_field,
  }
}

pub fn has_focus(id: Str) -> Bool { document.active_element?.id == id }

pub fn is_focus_in_grid() -> Bool {
  document.query_selector(".data-grid:focus-within") is not none
}

pub fn is_dialog_open() -> Bool { document.query_selector("dialog[open]") is not none }

// Chromium keeps one history of typing for the whole page, so an undo that finds nothing in its own
// field goes on to another. Putting a field back in its place drops it from that history.
pub fn forget_typing_in(selector: Str) {
  field = document.query_selector(selector) else return
  parent = field.parent_node else return
  _ = parent.insert_before(field, field.next_sibling)
}
