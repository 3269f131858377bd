// How the table is sorted, filtered and grouped, and how its corrections reach the census. It's
// given every row in order, so a row's position in the table's records is also its id.
import extra/data_table
import extra/data_table/grid
import widgets/toasts
import ../rules/forms { District, Form }
import ../rules/rows { Row }
import ./columns { Grouping }
import ./cursor
import ./work

pub var grouping = Grouping.district

pub live all_rows = rows.all(work.census, work.review)
pub live table = data_table.table(@all_rows, row => "{row.id}", columns.all, is_paged: false)

// The grid has the groups, the cell that it takes to be current, and the edit that's under way.
pub live grid = grid.cursor(
  @table,
  can_edit: (_, field) => field.starts_with("form.") and not cursor.is_in_gap,
  group_by: @grouping.field,
  on.edit: correct(value),
)

fn correct(edits: [grid.Edit<Row>]) {
  corrections = edits.map(each => correction(each.before, each.after))
  match work.correct(corrections, Set.of(@matching_rows)) {
    :not_made => take_back_news()
    :made(0) => {}
    :made(count) => toasts.show(
      "{count.with_noun("row", "rows")} came along, to keep each household in one district."
    )
  }
}

// Once `correct` returns, the grid says "Changed 2 cells", even if they were refused. Canceling
// clears that line.
action take_back_news() {
  restart if running

  await sleep(0s)
  if @grid.editing is none and not @grid.news.is_empty() { @grid.cancel() }
}

fn correction(before: Row, after: Row) -> (Size, Form) {
  (after.id, work.forms[after.id].with_edit(before.form, after.form))
}

// The rows that match the search and the filters, in the table's order. Folding hides none.
pub live matching_rows = @table.positions
pub live is_filtered = @table.shown_query.is_filtered()

pub fn clear_filters() { @table.show(@table.shown_query.unfiltered()) }

pub fn is_showing_only(district: District) -> Bool {
  @table.shown_query.filter_values("form.district") == [district.name]
}

pub fn toggle_district(district: District) {
  chosen = if is_showing_only(district) { "" } else { district.name }
  @table.show(@table.shown_query.with_filter_value("form.district", chosen))
}

pub fn group_by(chosen: Grouping) { @grouping = chosen }

pub fn next_grouping() {
  @grouping = Grouping.all[(Int(@grouping) + 1) % Grouping.all.size]
}

pub fn sort_by_cursor_column() {
  cell = @grid.cell else return
  @table.click_header(@table.visible_columns[cell.column].field)
}

pub live is_all_folded = not @grid.groups.is_empty() and @grid.groups.all(group => group.is_folded)

// With every group folded, the headings read as a summary of the island.
pub fn toggle_folds() {
  should_fold = not @is_all_folded
  for group in copy @grid.groups { @grid.set_folded(group, should_fold) }
}

pub fn cell_text(row: Size, field: Str) -> Text { @table.cell_text(@all_rows[row], field) }

// The matching rows from top to bottom, as they'd be with every group unfolded.
pub live row_order = if @grouping == :nothing {
  @matching_rows
} else {
  @grid.groups.flat_map(group => group.positions)
}

// The same, without those that are folded away. It's for the cursor, and never for a bulk edit,
// which reaches folded rows too.
pub live unfolded_rows = @grid.lines.filter_map(line => line.position())
