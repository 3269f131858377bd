// How the table is sorted, filtered and grouped, and where its cursor is. It's given every row in
// order, so a row's position in the table's records is also its id.
import extra/data_table
import extra/data_table/grid
import ../rules/rows
import ./columns { Grouping }
import ./work

pub var grouping = Grouping.district

pub live all_rows = rows.all(work.census, work.review)
pub live table = data_table.table(@all_rows, row => "{row.id}", columns.all, is_paged: false)

pub live cursor = grid.cursor(
  @table,
  can_edit: (_, field) => field.starts_with("form."),
  group_by: @grouping.field,
  on.edit: work.correct(value.map(each => (each.after.id, each.after.form))),
)

// The rows that match the search and the filters, in the table's order. Folding hides none.
pub live matching = @table.positions
pub live is_filtered = @table.shown_query.is_filtered()

pub fn clear_filters() { @table.show(@table.shown_query.unfiltered()) }

pub fn group_by(chosen: Grouping) { @grouping = chosen }

pub live is_all_folded =
  not @cursor.groups.is_empty() and @cursor.groups.all(group => group.is_folded)

// With every group folded, the headings read as a summary of the island.
pub fn toggle_folds() {
  should_fold = not @is_all_folded
  for group in copy @cursor.groups { @cursor.set_folded(group, should_fold) }
}
