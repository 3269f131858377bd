// The parts of the table, as targets for a step or a question.
import test_tabs { css, in_row }

pub const grid = css("[role=grid]")

pub const cursor_cell = css("td.is-current")

// The field of the cell that's open.
pub const editor = css(".data-grid td :is(input, select)")

// `row` is the whole text of any cell that only one of the drawn rows has. That's usually the name.
pub fn cell(row: Str, column: Str = "Name") -> Text { in_row(row, css(selector(column))) }

// A column's cell in each row that's drawn, and has a match for `having`.
pub fn column_cells(column: Str, having: Str = ".standing") -> Text {
  css(".data-grid tr:has({having}) {selector(column)}")
}

pub fn heading_cell(heading: Str, column: Str) -> Text {
  in_row(heading, css(".table-group {selector(column)}"))
}

fn selector(column: Str) -> Text { "td[data-label='{column}']" }
