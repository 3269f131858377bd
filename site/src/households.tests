// A change of district takes the household along. The first island starts with 356 rows in Westing,
// 344 in Sandgarth, 677 in Kirkton and 253 in Fellside, as its headings show.
import test_tabs { BrowserTab, css, open_tab }
import ./rules/census { Census }
import ./rules/forms { District, Form }
import ./test_helpers/islands { first_island, open_small_island }
import ./test_helpers/reading { headings, masthead, messages, saved }
import ./test_helpers/steps { fill_in }
import ./test_helpers/targets { cell, editor, grid }

with test_tabs

fn row_of(census: Census, name: Str, household: Str) -> Size {
  row = census.forms.find_where(form => form.name == name and form.household == household)
  row else panic("{name} isn't at {household}")
}

// Scrolls to a row of the first island, with no search. The grid guesses the height of the rows
// that it hasn't drawn, so that takes a few tries.
fn scroll_to(tab: BrowserTab, name: Str, household: Str) {
  row = row_of(first_island(), name, household)
  for _ in 0..6 {
    drawn = tab.attribute(css("tr:nth-child(1 of :has(.standing))"), "aria-rowindex")
    top = drawn?.to_int() else panic("no row is drawn")
    tab.scroll_by(css(".data-grid"), 0.0, 27.0 * F64(row - top - 10))
  }
}

fn came_along(rows: Str) -> Text { "{rows} came along, to keep each household in one district." }

// How many each district's heading lists.
fn listed(tab: BrowserTab, districts: [Str]) -> List<Text> {
  tab.click("Fold all")
  all = headings(tab).map(heading => heading.cut(' '))
  tab.click("Unfold")
  districts.map(district => {
    (_, figures) = all.first_where(each => each.0 == district) else panic("no {district}")
    "{(figures else "").cut(' ').0}"
  })
}

// Names the rows whose district isn't what it was, and checks that nothing else has changed.
fn moved(tab: BrowserTab, before: Census) -> List<Text> {
  var after = saved(tab), found = List<Text>()
  for row, was in before.forms {
    now = copy after.forms[row]
    if now.district != was.district { found.push("{now.name} to {now.district.label}") }
    after.set_form(row, Form { ..now, district: was.district })
  }

  is_otherwise_the_same = after == before
  expect is_otherwise_the_same
  found
}

test "a typed district takes the household along, in one step that outlasts a reload" {
  set_time_limit(180s)
  tab = open_tab("/")
  expect listed(tab, ["Westing", "Sandgarth", "Kirkton", "Fellside"])
    == ["356", "344", "677", "253"]
  scroll_to(tab, "Callum Tait", "37 Kelp Green")
  fill_in(tab, "Callum Tait", "District", "Sandgarth")
  expect messages(tab) == [came_along("4 rows")]
  taits = saved(tab).forms.filter(form => form.household == "37 Kelp Green")
  expect taits.map(form => form.district) == List.filled(5, District.sandgarth)
  expect moved(tab, first_island()) == taits.map(form => "{form.name} to Sandgarth")
  expect listed(tab, ["Westing", "Sandgarth"]) == ["351", "349"]

  tab.click("Undo")
  expect listed(tab, ["Westing", "Sandgarth"]) == ["356", "344"] and tab.is_disabled("Undo")
  tab.click("Redo")
  tab.reload()
  expect listed(tab, ["Westing", "Sandgarth"]) == ["351", "349"]
}

test "a paste takes each row's household to that row's district" {
  set_time_limit(180s)
  tab = open_tab("/")
  scroll_to(tab, "Ivor Nicolson", "3 Kelp Green")
  tab.click(cell("Ivor Nicolson", "District"))
  tab.paste(grid, "Sandgarth\nKirkton")
  expect messages(tab) == [came_along("2 rows")]
  expect moved(tab, first_island()) == [
    "Daniel Nicolson to Sandgarth",
    "Ivor Nicolson to Sandgarth",
    "Oscar Bain to Kirkton",
    "Sofia Bain to Kirkton",
  ]
  expect listed(tab, ["Westing", "Sandgarth", "Kirkton"]) == ["352", "346", "679"]
  tab.click("Undo")
  expect moved(tab, first_island()) == [] and tab.is_disabled("Undo")
}

test "a paste that gives one household two districts is refused, and isn't said to be made" {
  set_time_limit(180s)
  tab = open_tab("/")
  scroll_to(tab, "Daniel Nicolson", "3 Kelp Green")
  tab.click(cell("Daniel Nicolson", "District"))
  tab.paste(grid, "Kirkton\nSandgarth")
  expect messages(tab) == [
    "Nothing was changed, because 3 Kelp Green can't be in both Kirkton and Sandgarth. "
      + "Give its rows the same district.",
  ]
  expect tab.texts(css(".grid-news")) == [""] and tab.is_focused(grid)
  for name in ["Daniel Nicolson", "Ivor Nicolson"] {
    expect tab.texts(cell(name, "District")) == ["Westing"]
  }

  expect tab.is_disabled("Undo") and tab.stored(:local, "census") is none
}

test "a visitor comes along, and still counts at a row that stays" {
  set_time_limit(180s)
  tab = open_tab("/")
  tab.click("Settle 76 clear pairs")
  before = saved(tab)
  scroll_to(tab, "Edward Tulloch", "3 Peat Road")
  fill_in(tab, "Edward Tulloch", "District", "Kirkton")
  expect moved(tab, before)
    == ["Edward Tulloch to Kirkton", "Eilidh Tulloch to Kirkton", "Nadia Groat to Kirkton"]
  after = saved(tab)
  visitor = row_of(after, "Nadia Groat", "3 Peat Road")
  home = after.forms[after.people.home(visitor)]
  expect after.forms[visitor].enumerator == "Col Scarth"
  expect home.household == "6 Pier Road" and home.district == :quayside

  tab.click("Fold all")
  expect headings(tab)[0].starts_with("Fellside 250 listed 246 counted")
  expect headings(tab)[1].starts_with("Kirkton 680 listed 668 counted")
  expect masthead(tab)[2] == "2,866"
}

test "a row that's pasted into another household and its district leaves its old one behind" {
  set_time_limit(180s)
  tab = open_tab("/")
  scroll_to(tab, "Callum Tait", "37 Kelp Green")
  tab.click(cell("Callum Tait", "Household"))
  tab.paste(grid, "1 Peat Road\tFellside")
  var expected = first_island()
  callum = row_of(expected, "Callum Tait", "37 Kelp Green")
  expected.set_form(callum, Form { ..expected.forms[callum], household: "1 Peat Road" })
  expect moved(tab, expected) == ["Callum Tait to Fellside"] and messages(tab) == []
  expect listed(tab, ["Westing", "Fellside"]) == ["355", "254"]
}

test "a household that's split stays so until the district of one of its rows changes" {
  set_time_limit(180s)
  tab = open_tab("/")
  scroll_to(tab, "Marek Tait", "37 Kelp Green")
  tab.click(cell("Marek Tait", "Household"))
  tab.paste(grid, "1 Kelp Green")
  split = saved(tab)
  expect split.forms.map(form => form.district) == first_island().forms.map(form => form.district)

  scroll_to(tab, "Freya Aith", "1 Kelp Green")
  fill_in(tab, "Freya Aith", "District", "Sandgarth")
  expect moved(tab, split) == [] and messages(tab) == []

  scroll_to(tab, "Freya Aith", "1 Kelp Green")
  fill_in(tab, "Freya Aith", "District", "Kirkton")
  expect moved(tab, split)
    == ["Freya Aith to Kirkton", "Martha Aith to Kirkton", "Marek Tait to Kirkton"]
  expect listed(tab, ["Westing", "Sandgarth", "Kirkton"]) == ["355", "342", "680"]
  tab.click("Undo")
  expect moved(tab, split) == []
}

test "a change to one row brings its household, though the search hides them" {
  set_time_limit(120s)
  tab = open_small_island()
  before = saved(tab)
  tab.type("Search", "peggy")
  if each(true, false) {
    fill_in(tab, "Peggy Flett", "District", "Westing")
  } else {
    tab.click(cell("Peggy Flett", "District"))
    tab.paste(grid, "Westing")
  }

  expect moved(tab, before) == ["Peggy Flett to Westing", "Olaf Leask to Westing"]
  expect messages(tab) == [came_along("1 row")]
}

test "a paste over several rows is refused if a hidden row would have to come along" {
  set_time_limit(120s)
  tab = open_small_island()
  before = saved(tab)
  tab.click("Counts at B")
  tab.click("Undo")
  tab.type("Search", "flett")
  tab.click(cell("Inga Flett", "District"))
  tab.paste(grid, "Westing\nWesting")
  expect messages(tab) == [
    "Nothing was changed, because the filter hides rows of 1 Kirk Wynd that would have to move "
      + "too. Widen the filter, or type the district in one cell.",
  ]
  expect moved(tab, before) == [] and tab.is_disabled("Undo") and tab.is_enabled("Redo")

  tab.type("Search", "wynd")
  tab.click(cell("Inga Flett", "District"))
  tab.paste(grid, "Westing\nWesting")
  expect moved(tab, before)
    == ["Inga Flett to Westing", "Margaret Flett to Westing", "Rory Tait to Westing"]
}

test "a bulk edit of whole households has nobody to bring along" {
  set_time_limit(180s)
  tab = open_tab("/")
  tab.type("Search", "Kelp Green")
  tab.press("alt+m")
  tab.type("Column", "District")
  tab.type("New value", "Sandgarth")
  tab.click("Change 23 rows")
  expect messages(tab) == ["Changed 23 rows."] and moved(tab, first_island()).size == 23
  tab.click("Show all")
  expect listed(tab, ["Westing", "Sandgarth"]) == ["333", "367"]
  tab.click("Undo")
  expect listed(tab, ["Westing", "Sandgarth"]) == ["356", "344"] and tab.is_disabled("Undo")
}

test "a district that's being typed goes by the household that another tab has just given the row" {
  set_time_limit(120s)
  tab = open_small_island()
  other = open_tab("/")
  tab.double_click(cell("Inga Flett", "District"))
  tab.type(editor, "Westing")
  other.click(cell("Inga Flett", "Household"))
  other.paste(grid, "Skua Hall")
  before = saved(other)
  tab.press("enter")
  expect moved(tab, before)
    == ["Inga Flett to Westing", "Peggy Flett to Westing", "Olaf Leask to Westing"]
}
