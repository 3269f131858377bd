// Which rows the page gives a bulk edit, on the whole island. Each test works that out from the
// forms by itself, and compares it with what the page saves.
import json
import random { Rng }
import test_tabs { BrowserTab, css }
import ./rules/census { Census }
import ./rules/forms { Form }
import ./rules/matching
import ./test_helpers/islands { first_island, half_settled, open_with }
import ./test_helpers/reading { messages, saved }
import ./test_helpers/targets { grid }

with test_tabs

table Column | label: Str {
  status     | "Status"
  district   | "District"
  enumerator | "Enumerator"
  role       | "Listed as"
  visit      | "Visit"
}

data Filter { search: Text = "", ticked: List<(Column, Text)> = [] }

data PlainRow { id: Size, status: Text, form: Form }

fn plain_rows(census: Census) -> List<PlainRow> {
  var rows = List<PlainRow>()
  for id, form in census.forms {
    rows.push(PlainRow {
      id,
      status: if census.people.home(id) == id { "Resident" } else { "Visitor" },
      form,
    })
  }

  for pair in matching.search(census.forms).pairs {
    if census.people.verdict(pair) != :undecided { continue }
    for row in [pair.a, pair.b] { rows[census.people.home(row)].status = "Undecided" }
  }

  rows
}

fn PlainRow.cell(self, column: Column) -> Text {
  match column {
    :status => @status
    :district => @form.district.label
    :enumerator => @form.enumerator
    :role => @form.role.label
    :visit => @form.visit.label
  }
}

// A row has to have every word of the search, and a ticked value in each column that has any.
fn Filter.keeps(self, row: PlainRow) -> Bool {
  cells =
    Column.all.map(column => row.cell(column)) + [row.form.name, row.form.household, row.form.note]
  numbers = [row.form.born.map(born => "{born}") else "", row.form.nights.map(n => "{n}") else ""]
  text = (cells + numbers).join(" ").lower_ascii()
  @search.lower_ascii().words().list().all(word => text.contains(word))
    and @ticked.all(((column, _)) => @ticked.has((column, row.cell(column))))
}

fn set_filter(tab: BrowserTab, filter: Filter) {
  tab.press("alt+l")
  for column in Set.of(filter.ticked.map(each => each.0)) {
    tab.click("Filter by {column.label}")
    for (_, value) in filter.ticked.filter(each => each.0 == column) {
      tab.click(css("label", showing: value))
    }

    tab.press("escape")
  }

  if not filter.search.is_empty() { tab.type("Search", filter.search) }
}

// A whole census is too long to read in a failure, so this names the rows that are wrong.
fn expect_saved(tab: BrowserTab, expected: Census) {
  found = saved(tab)
  expect List
      .filled_by(found.forms.size, row => row)
      .filter(row => found.forms[row] != expected.forms[row])
    == []
  is_same = found == expected
  expect is_same
}

fn expect_edit_reaches(tab: BrowserTab, census: Census, matching_rows: [PlainRow]) {
  rows = matching_rows.size.with_noun("row", "rows")
  tab.click("Edit {rows}")
  tab.type("Column", "Note")
  tab.type("New value", "?")
  tab.click("Change {rows}")
  expect_one_step(tab, census, matching_rows, form => Form { ..form, note: "?" })
}

// Just the `matching_rows` have changed, and one Undo restores them all.
fn expect_one_step(
  tab: BrowserTab,
  census: Census,
  matching_rows: [PlainRow],
  change: fn(Form) -> Form,
) {
  var edited = copy census
  for row in matching_rows { edited.set_form(row.id, change(row.form)) }
  expect_saved(tab, edited)
  tab.click("Undo")
  expect_saved(tab, census)
  expect tab.is_disabled("Undo")
}

test "a bulk edit reaches just the matching rows, for each value of each filter" {
  set_time_limit(10m)
  column = each(Column.all)
  census = half_settled()
  (rows, tab) = (plain_rows(census), open_with(census))
  for value in Set.of(rows.map(row => row.cell(column))) {
    filter = Filter { ticked: [(column, value)] }
    set_filter(tab, filter)
    expect_edit_reaches(tab, census, rows.filter(row => filter.keeps(row)))
  }
}

// A filter that keeps `row`, since most mixes would otherwise match nothing.
fn filter_around(row: PlainRow, rows: [PlainRow], edit rng: Rng) -> Filter {
  var ticked = Set<(Column, Text)>()
  for column in rng.sample(Column.all, rng.between(0, 4)) {
    for wanted in rng.sample(rows, rng.between(0, 2)) + [row] {
      ticked.add((column, wanted.cell(column)))
    }
  }

  words = "{row.form.name} {row.form.household} {row.form.enumerator} {row.status}"
  searchable = words.words().list().filter(word => word.size >= 4)
  search = rng.sample(searchable, rng.between(0, 2))
    .map(word => word[rng.between(0, word.size - 4)..])
    .join(" ")
  Filter {
    search: if rng.chance(0.5) { search.upper_ascii() } else { search },
    ticked: ticked.keys(),
  }
}

test "a bulk edit reaches just the matching rows, for any filters, search, order and folds" {
  set_time_limit(10m)
  census = half_settled()
  (rows, tab) = (plain_rows(census), open_with(census))
  var rng = random.new(each(0..12))
  for status in ["Resident", "Visitor", "Undecided"] {
    row = rng.choice(rows.filter(each => each.status == status)) else panic("no {status} row")
    filter = filter_around(row, rows, edit rng)
    set_filter(tab, filter)
    for _ in 0..rng.below(5) { tab.press("alt+g") }
    for header in rng.sample(["Name", "Born", "Born", "Household"], rng.below(3)) {
      tab.click(header)
    }

    if rng.chance(0.5) { tab.press("alt+c") }
    expect_edit_reaches(tab, census, rows.filter(each => filter.keeps(each)))
  }
}

test "a bulk edit reaches just the matching rows after a search for a number or a date" {
  set_time_limit(180s)
  census = half_settled()
  (rows, tab) = (plain_rows(census), open_with(census))
  for search in ["2006", "2020-06-18", "5 hall"] {
    filter = Filter { search }
    set_filter(tab, filter)
    expect_edit_reaches(tab, census, rows.filter(row => filter.keeps(row)))
  }
}

test "an edit of the filter's own column reaches every row that matched before it" {
  set_time_limit(120s)
  census = half_settled()
  tab = open_with(census)
  filter = Filter { ticked: [(:district, "Norwick"), (:enumerator, "Effie Gunn")] }
  matching_rows = plain_rows(census).filter(row => filter.keeps(row))
  set_filter(tab, filter)
  tab.press("alt+m")
  tab.type("Column", "District")
  tab.type("New value", "Westing")
  tab.click("Change {matching_rows.size} rows")
  expect tab.is_disabled("Edit 0 rows")
  expect_one_step(tab, census, matching_rows, form => Form { ..form, district: :westing })
}

test "a bulk edit that would move children without their hidden parents is refused" {
  set_time_limit(120s)
  census = half_settled()
  tab = open_with(census)
  filter = Filter { ticked: [(:district, "Norwick"), (:role, "Child")] }
  matching_rows = plain_rows(census).filter(row => filter.keeps(row))
  set_filter(tab, filter)
  tab.press("alt+m")
  tab.type("Column", "District")
  tab.type("New value", "Westing")
  tab.click("Change {matching_rows.size} rows")
  expect messages(tab)[0].contains("the filter hides rows of {matching_rows[0].form.household} ")
  tab.click("Cancel")
  expect_saved(tab, census)
  expect tab.is_disabled("Undo") and messages(tab).size == 1
}

test "a paste down a whole column reaches just the matching rows, even those out of view" {
  set_time_limit(120s)
  census = half_settled()
  tab = open_with(census)
  filter = Filter { search: "road", ticked: [(:visit, "Sent back")] }
  set_filter(tab, filter)
  tab.click("Group by {each("Household", "None")}")
  tab.click("Born")
  for key in ["alt+t", "ctrl+end", "ctrl+shift+up"] { tab.press(key) }
  tab.paste(grid, "?")
  matching_rows = plain_rows(census).filter(row => filter.keeps(row))
  expect matching_rows.size > tab.count(css(".standing"))
  expect_one_step(tab, census, matching_rows, form => Form { ..form, note: "?" })
}

test "a row that another tab takes out of the filter is spared, though the dialog was open" {
  set_time_limit(120s)
  var census = half_settled()
  tab = open_with(census)
  filter = Filter { ticked: [(:district, "Fellside")] }
  set_filter(tab, filter)
  tab.press("alt+m")
  tab.type("Column", "Note")
  tab.type("New value", "?")

  expect census.forms[0].district == :fellside
  census.set_form(0, Form { ..census.forms[0], district: :westing })
  tab.store(:local, "census", json.encode(census))
  tab.press("enter")
  matching_rows = plain_rows(census).filter(row => filter.keeps(row))
  expect_one_step(tab, census, matching_rows, form => Form { ..form, note: "?" })
}

test "settling the clear pairs under a filter moves no hidden row, and nobody to one" {
  set_time_limit(120s)
  census = first_island()
  tab = open_with(census)
  filter = Filter { ticked: [(:district, "Kirkton"), (:district, "Lanthorn")] }
  set_filter(tab, filter)
  tab.click(css("button", showing: "clear pairs"))
  (rows, people) = (plain_rows(census), saved(tab).people)
  moved = rows.filter(row => people.home(row.id) != row.id)
  expect not moved.is_empty()
  expect moved.all(row => filter.keeps(row) and filter.keeps(rows[people.home(row.id)]))
  tab.click("Undo")
  expect_saved(tab, census)
}
