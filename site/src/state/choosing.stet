// Typing in a cell that has choices. Left to itself, its list never hears the letter that opened
// it, forgets the others after a second, and skips those that match nothing.
import extra/data_table { FilterOption }
import ../rules/choices
import ../rules/keys { KeyUse, is_text }
import ./sheet

// All that's been typed since the cell was opened, or a choice was picked from its list.
var typed = ""

live options: List<FilterOption> = sheet.grid.editing?.options else []

// What that comes to. If it's no choice, the dots keep the grid from taking it for a choice's
// value, such as "true", so the grid refuses it.
live choice = match choices.first_match(@options.map(each => each.label), @typed) {
  some(at) => @options[at]
  none => FilterOption { value: "{@typed}…", label: @typed }
}

// Text that's no choice goes at the top of the list, so that the cell shows it.
pub live listed = if @options.is_empty() or @options.has(@choice) {
  @options
} else {
  [@choice] + @options
}

task forget_typing {
  restart on sheet.grid.editing?.text

  if sheet.grid.editing?.text != @choice.value { @typed = "" }
}

// Takes a key that's typing, in a cell that has choices.
pub fn press(key: KeyEvent) -> KeyUse {
  editing = copy sheet.grid.editing else return :passed_on
  if editing.options.is_empty() { return :passed_on }

  // Before any text, Space opens the list.
  if is_text(key) and not (key.key == " " and @typed.is_empty()) {
    @typed += key.key
  } else if key.key != "Backspace" or @typed.pop() is none {
    return :passed_on
  }

  if not @typed.is_empty() {
    sheet.grid.set_text(@choice.value)
  } else {
    label = sheet.cell_text(editing.record.id, editing.column.field)
    sheet.grid.set_text(@options.first_where(each => each.label == label)?.value else label)
  }

  :taken
}
