// Which presses are typing, and what becomes of a press.

// Once the page has taken a key, neither the grid nor the browser acts on it.
pub type KeyUse = taken | passed_on

// Windows may report AltGr as Ctrl and Alt. That counts unless the key is a plain letter, digit or
// space, which is what the two give when AltGr has nothing to type there.
pub fn is_text(press: KeyEvent) -> Bool {
  if press.meta or press.key.char_count() != 1 { return false }
  if not press.ctrl and not press.alt { return true }
  press.ctrl and press.alt and press.key[0] is not 'a'..='z' | 'A'..='Z' | '0'..='9' | ' '
}
