import test_tabs { BrowserTab, css, open_tab }
import ./test_helpers/cells { cell, editor, grid }
import ./test_helpers/islands { half_settled, open_small_island, open_with }
import ./test_helpers/reading { column, headings, masthead, names, totals }
import ./test_helpers/steps { fill_in, filter_by }

with test_tabs

test "each grouping has its own headings, and the same population" {
  tab = open_small_island()
  expect headings(tab) == [
    "Kirkton 5 listed 5 counted could fall by 3",
    "Lanthorn 2 listed 2 counted could fall by 1",
    "Quayside 2 listed 2 counted could fall by 1",
  ]
  tab.click("Group by Enumerator")
  expect headings(tab) == [
    "Ada Moar 3 listed 3 counted could fall by 2",
    "Ben Learmonth 4 listed 4 counted could fall by 2",
    "Dina Rosie 2 listed 2 counted could fall by 1",
  ]
  tab.click("Group by Household")
  expect headings(tab) == [
    "1 Kirk Wynd 3 listed 3 counted could fall by 2",
    "2 Market Street 2 listed 2 counted could fall by 2",
    "3 Pier Road 2 listed 2 counted could fall by 1",
    "Skua Hall 2 listed 2 counted could fall by 1",
  ]
  expect masthead(tab) == ["9", "0", "9", "3"]
  expect totals(tab) == "Whole island 9 listed 9 counted could fall by 3"
}

test "a search narrows the headings, and the totals account for the rest" {
  tab = open_small_island()
  tab.type("Search", "flett")
  expect headings(tab)
    == ["Kirkton 2 listed 2 counted could fall by 1", "Lanthorn 1 listed 1 counted could fall by 1"]
  expect totals(tab)
    == "Matching rows 3 listed 3 counted could fall by 1 6 counted in other rows, making 9"
  tab.click("Group by None")
  tab.click("Nights")
  expect names(tab) == ["Margaret Flett", "Peggy Flett", "Inga Flett"]
  tab.click("Show all")
  expect names(tab).size == 9
}

test "a visitor who matches the search is listed in its totals, but not counted" {
  tab = open_small_island()
  tab.click("Counts at B")
  tab.type("Search", "margaret")
  expect totals(tab)
    == "Matching rows 1 listed 0 counted can't move 8 counted in other rows, making 8"
}

test "a birthday that's typed in uncovers a double, and can be undone" {
  tab = open_small_island()
  fill_in(tab, "Olaf Leask", "Born", "2005-12-25")
  expect masthead(tab) == ["9", "0", "9", "4"]
  tab.click("Undo")
  expect masthead(tab) == ["9", "0", "9", "3"]
  tab.click("Redo")
  tab.reload()
  expect names(tab, having: ".is-resident") == ["Inga Flett"]
}

test "a cell refuses what it can't hold" {
  tab = open_small_island()
  tab.double_click(cell("Rory Tait", "Nights"))
  tab.type(editor, "8")
  tab.press("enter")
  expect tab.screen().contains("from 0 to 7")
  tab.press("escape")
  tab.click(cell("Inga Flett"))
  tab.press("delete")
  expect names(tab)[0] == "Inga Flett" and tab.is_disabled("Undo")
}

test "a household that's typed with a stray space joins the one of that name" {
  tab = open_small_island()
  fill_in(tab, "Inga Flett", "Household", "Skua Hall ")
  tab.click("Group by Household")
  expect headings(tab)[3..] == ["Skua Hall 3 listed 3 counted could fall by 1"]
}

test "a household with a doubled or no-break space joins the one that looks the same" {
  set_time_limit(120s)
  typed = each("Skua  Hall", "Skua\u{a0}Hall\u{a0}")
  tab = open_small_island()
  tab.click(cell("Inga Flett", "Household"))
  tab.paste(grid, typed)

  tab.type("Search", "jock")
  tab.click("Edit 1 row")
  tab.type("Column", "Household")
  tab.type("New value", typed)
  for step in ["Change 1 row", "Show all", "Group by Household"] { tab.click(step) }
  expect headings(tab)[3..] == ["Skua Hall 4 listed 4 counted could fall by 2"]
}

test "a first visit shows the whole island" {
  // The stories make 109 rows look like doubles, and one more pair is alike by chance.
  expect masthead(open_tab("/")) == ["2,942", "0", "2,942", "110"]
}

test "likely doubles are pulled together, with their differences marked" {
  tab = open_small_island()
  tab.click("Group by Likely doubles")
  expect headings(tab) == [
    "1. Margaret Flett 2 listed 2 counted could fall by 1",
    "2. Rory Tait 2 listed 2 counted could fall by 1",
    "3. John Muir 2 listed 2 counted could fall by 1",
    "Everyone else 3 listed 3 counted can't move",
  ]
  expect tab.texts(css(".data-grid mark"))
    == ["Margaret", "Peggy", "Tait", "Tayt", "John", "1990", "Jock", "1991"]
  expect tab.texts(css(".data-grid .differs"))[..5]
    == ["1 Kirk Wynd", "Kirkton", "Child", "2", "Ada Moar"]
}

test "folding leaves just the headings" {
  tab = open_small_island()
  tab.click("Fold all")
  expect names(tab) == [] and headings(tab).size == 3
  tab.click("Unfold")
  expect names(tab).size == 9
}

test "two tabs share their work, and a half-typed cell doesn't erase the other's change" {
  set_time_limit(120s)
  tab = open_small_island()
  other = open_tab("/")
  tab.click("Counts at B")
  tab.click(cell("Inga Flett"))
  tab.press("I")

  other.click(cell("Inga Flett", "Born"))
  other.paste(grid, "1976-05-20")
  expect tab.is_disabled("Undo")
  tab.press("enter")
  expect names(other)[0] == "I" and column(other, "Born")[0] == "1976-05-20"
  expect masthead(other) == ["9", "1", "8", "2"]
}

test "a damaged save gives way to the first island" {
  tab = open_small_island()
  tab.store(:local, "census", `{"forms":[]}`)
  tab.reload()
  expect masthead(tab)[0] == "2,942"
}

test "work goes on when it can't be saved" {
  tab = open_small_island()
  tab.set_storage_full(true)
  tab.click("Two people")
  tab.click("Next pair")
  tab.click("Two people")
  expect masthead(tab) == ["9", "0", "9", "1"] and tab.screen().contains("save")
}

test "the page survives random use" {
  set_time_limit(120s)
  open_small_island().run_random_steps(80)
}

test "on a phone, the page fits and a heading's figures are in view" {
  tab = open_small_island()
  tab.resize(390, 800)
  tab.click("Counts at A")
  expect not tab.overflows_horizontally(css("html, main"))
  expect tab.bounding_boxes(css(".figures")).all(box => box.x + box.width <= 390.0)
}

test "on a phone, every control of the toolbar is within the screen's width" {
  set_time_limit(120s)
  tab = open_tab("/")
  tab.resize(390, 800)
  if each(false, true) { filter_by(tab, "Enumerator", "Ben Learmonth") }
  controls = tab.bounding_boxes(css(".tools > *, .tools :is(.segmented, .settle) button"))
  expect controls.size >= 20 and controls.all(box => box.x >= 0.0 and box.x + box.width <= 390.0)
  expect not tab.overflows_horizontally(css("html, main, .tools"))
}

test "at 1440 by 900, the Visit column shows without scrolling, and leaves room for a scrollbar" {
  set_time_limit(120s)
  tab = open_tab("/")
  tab.resize(1440, 900)
  (table, visit) = (tab.bounding_box(css(".data-grid")), tab.bounding_box(css("th", text: "Visit")))
  expect tab.bounding_box("Status").x > 0.0
  expect visit.x + visit.width + 15.0 <= table.x + table.width
}

test "a heading keeps its name when the table is scrolled to its last column" {
  tab = open_small_island()
  for key in ["down", "end"] { tab.press(key) }
  expect tab.bounding_box(css(".table-group button", text: "Kirkton")).x >= 0.0
}

test "no part of any heading moves when the table scrolls sideways, on a desk or a phone" {
  set_time_limit(120s)
  tab = open_small_island()
  tab.resize(each(1280, 390), 800)
  parts = css(".table-group :is(button, .figures)")
  for grouping in ["District", "Household", "Enumerator", "Likely doubles"] {
    tab.click("Group by {grouping}")
    tab.click(cell("Inga Flett"))
    before = tab.bounding_boxes(parts).map(box => box.x)
    tab.press("end")
    expect tab.bounding_box("Born").x < 0.0
    expect before.size >= 6 and tab.bounding_boxes(parts).map(box => box.x) == before

    // The first column is always in view, so it takes the second to scroll back.
    for key in ["home", "right"] { tab.press(key) }
  }
}

test "on the whole island, the headings add up to the population" {
  set_time_limit(120s)
  tab = open_tab("/")
  tab.click("Settle 76 clear pairs")
  expect masthead(tab) == ["2,942", "76", "2,866", "34"]
  for grouping in ["District", "Enumerator"] {
    tab.click("Group by {grouping}")
    tab.click("Fold all")
    counted = tab.texts(css(".table-group .figures > :nth-child(2) b"))
    expect counted.sum(text => text.to_int() else 0) == 2866
  }
}

// Only the headings in view are drawn, so this pages down through them all.
fn every_heading(tab: BrowserTab) -> List<Text> {
  for key in ["alt+c", "alt+t", "ctrl+end"] { tab.press(key) }
  last = headings(tab).last() else return []
  tab.press("ctrl+home")
  var seen = Set.of(headings(tab))
  while not seen.has(last) {
    tab.press("pagedown")
    for heading in headings(tab) { seen.add(heading) }
  }

  seen.keys()
}

// The number before `word`, in a heading such as "Kirkton 5 listed 4 counted".
fn figure(heading: Str, word: Str) -> Int {
  number = heading.cut_text(" {word}").0.cut_last(' ').1 else ""
  number.replace(",", "").to_int() else panic("no figure in {heading}")
}

test "partway through the work, every grouping's headings add up, down to the last household" {
  set_time_limit(180s)
  tab = open_with(half_settled())
  expect masthead(tab)[..3] == ["2,942", "46", "2,896"]
  tab.click("Group by {each("District", "Household", "Enumerator", "Likely doubles")}")
  all = every_heading(tab)
  expect all.sum(heading => figure(heading, "listed")) == 2942
  expect all.sum(heading => figure(heading, "counted")) == 2896
}
