// Hears clicks and taps before the grid does, since they can end an edit. A press on a cell goes to
// `cursor.click_on`, and then to the grid, unless it has moved rows. The click that follows goes to
// `card.hold_pair_at_cursor`, from views/returns.stet.
import browser
import extra/data_table/cells { Cell }
import ./cursor
import ./dom
import ./sheet

pub fn listen() {
  document.on_mousedown(event => press(event), capture: true)
  document.on_click(event => if is_stray_click(event) { dom.take_over(event) }, capture: true)

  // A click outside the table ends an edit by taking the focus from it.
  document.on_blur(event => if is_in_editor(event) { cursor.lose_focus() }, capture: true)
}

// Whether the latest click moved rows from under the pointer.
var has_moved_rows = false

// The second half of a double click would then be on someone else.
fn is_stray_click(event: MouseEvent) -> Bool { @has_moved_rows and event.detail > 1 }

// If the rows move, the grid doesn't hear of the press, or it would begin a drag over them.
fn press(event: MouseEvent) {
  if not is_stray_click(event) {
    @has_moved_rows = cell_under(event) is some(cell) and cursor.click_on(cell) == :rows_moved
  }

  if @has_moved_rows {
    dom.take_over(event)
    cursor.focus()
  }
}

fn cell_under(event: MouseEvent) -> Cell? {
  element = try (try event.target).as<Element>()
  cell = try (try element.closest(".data-grid td")).as<HTMLTableCellElement>()
  row_number = try (try cell.parent_element?.get_attribute("aria-rowindex")).to_int()

  // Rows are numbered from 1, which is the header's.
  Cell { line: row_number - 2, column: cell.cell_index }
}

fn is_in_editor(event: Event) -> Bool { event.target?.as<Element>()?.id == sheet.grid.editor_id }
