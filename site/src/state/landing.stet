// Where the cursor lands when an edit ends. Left to itself, the grid goes by the line that a row
// was on, and once the edit has moved rows, someone else is there.
import extra/data_table/cells { Cell }
import widgets/toasts
import ./sheet { Gap }
import ./work

// The row that's being corrected, as a gap that it may be about to leave.
fn open_row() -> Gap? {
  sheet.cursor.editing.map(editing => Gap { row: editing.record.id, order: sheet.unfolded_rows })
}

fn let_go_if_gone(gap: Gap) {
  if not sheet.unfolded_rows.has(gap.row) { sheet.let_go(gap) }
}

// Returns false if the cell refuses what was typed.
pub fn keep_edit() -> Bool {
  gap = open_row() else return true
  if not sheet.cursor.keep() { return false }
  let_go_if_gone(gap)
  true
}

// The grid keeps an edit when its cell loses the focus, so this waits for that.
pub action leave_cell() {
  overlap if running

  gap = open_row() else return
  await sleep(0s)
  if sheet.cursor.editing is none { let_go_if_gone(gap) }
}

// Returns whether the key was one that ends an edit.
pub fn press_in_editor(key: KeyEvent) -> Bool {
  if key.key is not "Tab" | "Enter" { return false }
  gap = open_row() else return false
  line = sheet.cursor.cell?.line else return false
  next = sheet.cursor.lines.get(if key.shift { line - 1 } else { line + 1 })?.position()
  sheet.cursor.press_in_editor(key)

  if key.key == "Tab" {
    if not sheet.unfolded_rows.has(gap.row) { land_on(gap) }
  } else if next is some(row) and not sheet.unfolded_rows.has(row) {
    if neighbor(gap, key.shift) is some(nearest) { sheet.go_to_row(nearest) }
  }

  true
}

// A row that still matches may have gone into a folded group, which this opens.
fn land_on(gap: Gap, column: Size? = none) {
  if sheet.matching_rows.has(gap.row) {
    sheet.go_to_row(gap.row, column)
  } else {
    sheet.let_go(gap)
  }
}

// While no row is picked, this returns whether the key should be kept from the grid.
pub fn press_in_gap(key: KeyEvent) -> Bool {
  gap = copy sheet.gap else return false
  move = cells.move_for(key.key, key.ctrl or key.meta, false) else {
    // Tab would go on to a button, which the rest of her typing could press.
    return key.key is "Tab" | "Enter" | " "
  }

  if move is :back | :forward | :start | :end { return false }
  if move is :up | :down and neighbor(gap, move == :up) is some(row) {
    sheet.go_to_row(row)
    return true
  }

  if sheet.cursor.cell is some(cell) { sheet.go_to(cell) }
  false
}

// The nearest row that was above or below the gap, and that the table still shows.
fn neighbor(gap: Gap, is_above: Bool) -> Size? {
  at = try gap.order.find(gap.row)
  unfolded = Set.of(sheet.unfolded_rows)
  if is_above {
    gap.order[..at].last_where(row => unfolded.has(row))
  } else {
    gap.order[at + 1..].first_where(row => unfolded.has(row))
  }
}

// Ends any edit in another cell, and returns whether that moved rows.
pub fn click_on(cell: Cell) -> Bool {
  if sheet.gap is not none { sheet.go_to(cell) }
  edited = open_row() else return false
  lines = copy sheet.cursor.lines
  clicked = lines[cell.line]
  key = sheet.cursor.key_of(clicked)
  if cell == sheet.cursor.cell or not sheet.cursor.keep() or sheet.cursor.lines == lines {
    return false
  }

  if sheet.cursor.lines.find_where(each => sheet.cursor.key_of(each) == key) is some(line) {
    sheet.go_to(Cell { ..cell, line })
  } else {
    // A heading goes only with the last of its rows, and then the edited row stands in for it.
    land_on(Gap { ..edited, row: clicked.position() else edited.row }, cell.column)
  }

  true
}

// The row can come to match again, as it does after an Undo.
live message: Text? = sheet.gap.map(gap => {
  advice = "Click a row, or press Up or Down, to go on."
  if work.forms.get(gap.row) is some(form) and not sheet.matching_rows.has(gap.row) {
    "{form.name} no longer matches the search or filter. {advice}"
  } else {
    "No row is picked. {advice}"
  }
})

// Only a toast with a button can be taken away once a row is picked.
task tell_of_gap {
  restart on @message

  if @message is some(text) {
    _ = await toasts.show_with_button(text, "OK", kind: :warning, duration: 0s)
  }
}
