// How the table is sorted, filtered and grouped, and where its cursor is. It's given every row in
// order, so a row's position in the table's records is also its id.
import extra/data_table
import extra/data_table/cells { Cell }
import extra/data_table/grid
import ../rules/forms { District, Form }
import ../rules/rows { Row }
import ./columns { Grouping }
import ./work

pub var grouping = Grouping.district

// Where a row was before an edit took it away. `order` has the rows that the table showed then.
pub data Gap { row: Size, order: List<Size> }

// While the cursor is in a gap, no row is picked. The grid always has its cursor on some row, so
// that's hidden, and no cell can be edited.
pub var gap: Gap? = none

pub live all_rows = rows.all(work.census, work.review)
pub live table = data_table.table(@all_rows, row => "{row.id}", columns.all, is_paged: false)

pub live cursor = grid.cursor(
  @table,
  can_edit: (_, field) => field.starts_with("form.") and @gap is none,
  group_by: @grouping.field,
  on.edit: correct(value),
)

fn correct(edits: [grid.Edit<Row>]) {
  is_made =
    work.correct(edits.map(each => correction(each.before, each.after)), Set.of(@matching_rows))
  if not is_made { take_back_news() }
}

// Once `correct` returns, the grid says "Changed 2 cells", even if they were refused. Canceling
// clears that line.
action take_back_news() {
  restart if running

  await sleep(0s)
  if @cursor.editing is none and not @cursor.news.is_empty() { @cursor.cancel() }
}

fn correction(before: Row, after: Row) -> (Size, Form) {
  (after.id, work.forms[after.id].with_edit(before.form, after.form))
}

task follow_returns {
  restart on work.truths

  if @cursor.editing is not none { @cursor.cancel() }
  @gap = none
}

pub fn let_go(left: Gap) { @gap = left }

// The rows that match the search and the filters, in the table's order. Folding hides none.
pub live matching_rows = @table.positions
pub live is_filtered = @table.shown_query.is_filtered()

pub fn clear_filters() { @table.show(@table.shown_query.unfiltered()) }

pub fn is_showing_only(district: District) -> Bool {
  @table.shown_query.filter_values("form.district") == [district.name]
}

pub fn toggle_district(district: District) {
  chosen = if is_showing_only(district) { "" } else { district.name }
  @table.show(@table.shown_query.with_filter_value("form.district", chosen))
}

pub fn group_by(chosen: Grouping) { @grouping = chosen }

pub fn next_grouping() {
  @grouping = Grouping.all[(Int(@grouping) + 1) % Grouping.all.size]
}

pub fn sort_by_cursor_column() {
  cell = @cursor.cell else return
  @table.click_header(@table.visible_columns[cell.column].field)
}

pub fn focus() {
  Window.focus(if @cursor.editing is none { @cursor.id } else { @cursor.editor_id })
}

pub live is_all_folded =
  not @cursor.groups.is_empty() and @cursor.groups.all(group => group.is_folded)

// With every group folded, the headings read as a summary of the island.
pub fn toggle_folds() {
  should_fold = not @is_all_folded
  for group in copy @cursor.groups { @cursor.set_folded(group, should_fold) }
}

pub fn cell_text(row: Size, field: Str) -> Text { @table.cell_text(@all_rows[row], field) }

// The matching rows from top to bottom, as they'd be with every group unfolded.
pub live row_order = if @grouping == :nothing {
  @matching_rows
} else {
  @cursor.groups.flat_map(group => group.positions)
}

// The same, without those that are folded away. It's for the cursor, and never for a bulk edit,
// which reaches folded rows too.
pub live unfolded_rows = @cursor.lines.filter_map(line => line.position())

pub live cursor_row = if @gap is none { row_at_cursor() } else { none }

fn row_at_cursor() -> Size? {
  cell = try @cursor.cell
  match try @cursor.lines.get(cell.line) {
    :row(row) => row
    :heading(group) if @grouping == :doubles => @cursor.groups[group].positions.first()
    :heading(_) => none
  }
}

pub fn go_to(cell: Cell) {
  @gap = none
  @cursor.go_to(cell)
}

// The cursor stays in its column, unless it's given another.
pub fn go_to_row(row: Size, new_column: Size? = none) {
  if @cursor.groups.first_where(group => group.positions.has(row)) is some(group) {
    @cursor.set_folded(group, false)
  }

  line = @cursor.lines.find(:row(row)) else return
  column = new_column else @cursor.cell?.column else 0

  // Going a little past the row first brings those below it into view, where its double may be.
  @cursor.go_to(Cell { line: min(line + 4, @cursor.lines.size - 1), column })
  go_to(Cell { line, column })
}
