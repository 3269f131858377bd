// The cursor's rules: which row is picked, and where the cursor lands when an edit ends. Left to
// itself, the grid goes by the line that a row was on, and once the edit has moved rows, someone
// else is there.
import extra/data_table/cells { Cell }
import ../rules/keys { KeyUse }
import ./sheet
import ./warnings
import ./work

// A row, with the unfolded rows as they were before an edit. So its neighbors can still be found if
// the edit takes it away.
data Bookmark { row: Size, order: List<Size> }

// Where the cursor's row was, once an edit has taken it out of the table. No row is then picked.
// The grid always has its cursor on some row, so that's hidden, and no cell can be edited.
var gap: Bookmark? = none
pub live is_in_gap = @gap is not none

pub live picked_row = if @is_in_gap { none } else { row_in_grid() }

fn row_in_grid() -> Size? {
  cell = try sheet.grid.cell
  match try sheet.grid.lines.get(cell.line) {
    :row(row) => row
    :heading(group) if sheet.grouping == :doubles => sheet.grid.groups[group].positions.first()
    :heading(_) => none
  }
}

type Presence = in_table | folded_away | filtered_out

fn presence(row: Size) -> Presence {
  if not sheet.matching_rows.has(row) { return :filtered_out }
  if sheet.unfolded_rows.has(row) { :in_table } else { :folded_away }
}

task follow_returns {
  restart on work.truths

  if sheet.grid.editing is not none { sheet.grid.cancel() }
  @gap = none
}

pub fn focus() {
  Window.focus(if sheet.grid.editing is none { sheet.grid.id } else { sheet.grid.editor_id })
}

// Moving the cursor.

fn go_to(cell: Cell) {
  @gap = none
  sheet.grid.go_to(cell)
}

// This opens the row's group. The cursor stays in its column, unless it's given another.
pub fn go_to_row(row: Size, new_column: Size? = none) {
  if sheet.grid.groups.first_where(group => group.positions.has(row)) is some(group) {
    sheet.grid.set_folded(group, false)
  }

  line = sheet.grid.lines.find(:row(row)) else return
  column = new_column else sheet.grid.cell?.column else 0

  // Going a little past the row first brings those below it into view, where its double may be.
  sheet.grid.go_to(Cell { line: min(line + 4, sheet.grid.lines.size - 1), column })
  go_to(Cell { line, column })
}

// Goes to a row wherever an edit has moved it, or to its gap if it no longer matches the filter.
fn follow(bookmark: Bookmark, column: Size? = none) {
  match presence(bookmark.row) {
    :in_table | :folded_away => go_to_row(bookmark.row, column)
    :filtered_out => @gap = bookmark
  }
}

// The nearest row that was above or below the bookmark, and that's still in the table.
fn neighbor(bookmark: Bookmark, is_above: Bool) -> Size? {
  at = try bookmark.order.find(bookmark.row)
  unfolded = Set.of(sheet.unfolded_rows)
  if is_above {
    bookmark.order[..at].last_where(row => unfolded.has(row))
  } else {
    bookmark.order[at + 1..].first_where(row => unfolded.has(row))
  }
}

// Ending an edit, by a key, by a click in the table, or by leaving the table.

fn bookmark_open_row() -> Bookmark? {
  sheet.grid.editing.map(editing => Bookmark { row: editing.record.id, order: sheet.unfolded_rows })
}

// Takes Tab and Enter. The grid saves the edit and moves, and this puts right where it ends up.
pub fn press_in_editor(key: KeyEvent) -> KeyUse {
  if key.key is not "Tab" | "Enter" { return :passed_on }
  edited = bookmark_open_row() else return :passed_on
  line = sheet.grid.cell?.line else return :passed_on
  next = sheet.grid.lines.get(if key.shift { line - 1 } else { line + 1 })?.position()
  sheet.grid.press_in_editor(key)

  if key.key == "Tab" {
    if presence(edited.row) != :in_table { follow(edited) }
  } else if next is some(row) and presence(row) != :in_table {
    if neighbor(edited, key.shift) is some(nearest) { go_to_row(nearest) }
  }

  :taken
}

pub type ClickEffect = rows_moved | rows_stayed

// Ends any edit in another cell. If that moves rows, this goes to the one that was clicked, and
// otherwise the grid will.
pub fn click_on(cell: Cell) -> ClickEffect {
  if @is_in_gap { go_to(cell) }
  edited = bookmark_open_row() else return :rows_stayed
  if cell == sheet.grid.cell { return :rows_stayed }
  lines = copy sheet.grid.lines
  clicked = lines[cell.line]
  key = sheet.grid.key_of(clicked)
  is_accepted = sheet.grid.keep()
  if not is_accepted or sheet.grid.lines == lines { return :rows_stayed }

  if sheet.grid.lines.find_where(each => sheet.grid.key_of(each) == key) is some(line) {
    go_to(Cell { ..cell, line })
  } else {
    // A heading goes only with the last of its rows, and then the edited row stands in for it.
    follow(Bookmark { ..edited, row: clicked.position() else edited.row }, cell.column)
  }

  :rows_moved
}

pub type EditEnd = accepted | refused | none_was_open

// For a button that has to end the edit before it acts. A cell that refuses its text stays open.
pub fn end_edit() -> EditEnd {
  edited = bookmark_open_row() else return :none_was_open
  is_accepted = sheet.grid.keep()
  if not is_accepted { return :refused }
  leave_gap_if_gone(edited)
  :accepted
}

// The grid ends an edit when its cell loses the focus, so this waits for that.
pub action lose_focus() {
  overlap if running

  edited = bookmark_open_row() else return
  await sleep(0s)
  if sheet.grid.editing is none { leave_gap_if_gone(edited) }
}

// She has turned to something outside the table, so this opens no group to follow the row.
fn leave_gap_if_gone(edited: Bookmark) {
  if presence(edited.row) != :in_table { @gap = edited }
}

// While no row is picked.

pub fn press_in_gap(key: KeyEvent) -> KeyUse {
  bookmark = copy @gap else return :passed_on
  move = cells.move_for(key.key, key.ctrl or key.meta, false) else {
    // Tab would go on to a button, which the rest of her typing could press.
    return if key.key is "Tab" | "Enter" | " " { :taken } else { :passed_on }
  }

  if move is :back | :forward | :start | :end { return :passed_on }
  if move is :up | :down and neighbor(bookmark, move == :up) is some(row) {
    go_to_row(row)
    return :taken
  }

  // This ends the gap, and the grid then makes the move from its hidden cursor.
  if sheet.grid.cell is some(cell) { go_to(cell) }
  :passed_on
}

// The row can come to match again, as it does after an Undo.
live message: Text? = @gap.map(bookmark => {
  advice = "Click a row, or press Up or Down, to go on."
  if work.forms.get(bookmark.row) is some(form) and presence(bookmark.row) == :filtered_out {
    "{form.name} no longer matches the search or filter. {advice}"
  } else {
    "No row is picked. {advice}"
  }
})

task tell_of_gap {
  restart on @message

  await warnings.show_until_stopped(@message)
}
