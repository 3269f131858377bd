// The parts of the table, as targets for a step or a question.
import test_tabs { css, in_row }

pub const grid = css("[role=grid]")

// The field of the cell that's open.
pub const editor = css(".data-grid td :is(input, select)")

pub fn cell(text: Str) -> Text { css(".data-grid td", text: text) }

pub fn cell_of(name: Str, column: Str) -> Text { in_row(name, css("td[data-label='{column}']")) }
