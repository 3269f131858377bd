// Which rows the page gives a bulk edit, on the whole island. Each test works that out from the
// forms by itself, and compares it with what the page saves.
import json
import random { Rng }
import test_tabs { BrowserTab, css, open_blank_tab }
import ./island/island
import ./rules/census { Census }
import ./rules/forms { Form }
import ./rules/matching
import ./rules/people { Verdict }

with test_tabs

table Column | label: Str {
  status     | "Status"
  district   | "District"
  enumerator | "Enumerator"
  role       | "Listed as"
  visit      | "Visit"
}

data Filter { search: Text = "", ticked: List<(Column, Text)> = [] }

// The first island, partway through the work, so that it has every status and both kinds of visit.
fn half_settled() -> Census {
  var census = island.returns(island.first_seed)
  verdicts = [Verdict.counts_at(:a), :undecided, :counts_at(:b), :undecided, :two_people]
  for at, pair in matching.likely_pairs(census.forms) {
    census.decide(census.people.restate(pair), verdicts[at % verdicts.size])
  }

  for row in 0..census.forms.size by 3 {
    census.set_form(row, Form { ..census.forms[row], visit: :sent_back })
  }

  census
}

data PlainRow { id: Size, status: Text, form: Form }

fn plain_rows(census: Census) -> List<PlainRow> {
  var rows = List<PlainRow>()
  for id, form in census.forms {
    rows.push(PlainRow {
      id,
      status: if census.people.home(id) == id { "Resident" } else { "Visitor" },
      form,
    })
  }

  for pair in matching.likely_pairs(census.forms) {
    if census.people.verdict(pair) != :undecided { continue }
    for row in [pair.a, pair.b] { rows[census.people.home(row)].status = "Undecided" }
  }

  rows
}

fn PlainRow.cell(self, column: Column) -> Text {
  match column {
    :status => @status
    :district => @form.district.label
    :enumerator => @form.enumerator
    :role => @form.role.label
    :visit => @form.visit.label
  }
}

// A row has to have every word of the search, and a ticked value in each column that has any. These
// tests search for no number or date.
fn Filter.keeps(self, row: PlainRow) -> Bool {
  cells =
    Column.all.map(column => row.cell(column)) + [row.form.name, row.form.household, row.form.note]
  text = cells.join(" ").lower_ascii()
  @search.lower_ascii().words().list().all(word => text.contains(word))
    and @ticked.all(((column, _)) => @ticked.has((column, row.cell(column))))
}

fn open_with(census: Census) -> BrowserTab {
  tab = open_blank_tab()
  tab.store(:local, "census", json.encode(census))
  tab.visit("/")
  tab
}

fn set_filter(tab: BrowserTab, filter: Filter) {
  tab.press("alt+l")
  for (column, value) in filter.ticked {
    tab.click("Filter by {column.label}")
    tab.click(css("label", showing: value))
    tab.press("escape")
  }

  if not filter.search.is_empty() { tab.type("Search", filter.search) }
}

// A whole census is too long to read in a failure, so this names the rows that are wrong.
fn expect_saved(tab: BrowserTab, expected: Census) {
  saved = json.decode<Census>(tab.stored(:local, "census") else "")
  expect List
      .filled_by(saved.forms.size, row => row)
      .filter(row => saved.forms[row] != expected.forms[row])
    == []
  is_same = saved == expected
  expect is_same
}

fn expect_edit_reaches(tab: BrowserTab, census: Census, shown: [PlainRow]) {
  rows = shown.size.with_noun("row", "rows")
  tab.click("Edit {rows}")
  tab.type("Column", "Note")
  tab.type("New value", "?")
  tab.click("Change {rows}")

  var edited = copy census
  for row in shown { edited.set_form(row.id, Form { ..row.form, note: "?" }) }
  expect_saved(tab, edited)
  tab.click("Undo")
  expect_saved(tab, census)
  expect tab.is_disabled("Undo")
}

test "a bulk edit reaches just the matching rows, for each value of each filter" {
  set_time_limit(10m)
  column = each(Column.all)
  census = half_settled()
  (rows, tab) = (plain_rows(census), open_with(census))
  for value in Set.of(rows.map(row => row.cell(column))) {
    filter = Filter { ticked: [(column, value)] }
    set_filter(tab, filter)
    expect_edit_reaches(tab, census, rows.filter(row => filter.keeps(row)))
  }
}
