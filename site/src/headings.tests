// How the table groups its rows, and the figures in its headings and its bottom line.
import test_tabs { BrowserTab, css, open_tab }
import ./test_helpers/islands { half_settled, open_small_island, open_with }
import ./test_helpers/reading { headings, masthead, names, totals }
import ./test_helpers/steps { search }

with test_tabs

test "each grouping has its own headings, and the same population" {
  tab = open_small_island()
  expect headings(tab) == [
    "Kirkton 5 listed 5 counted could fall by 3",
    "Lanthorn 2 listed 2 counted could fall by 1",
    "Quayside 2 listed 2 counted could fall by 1",
  ]
  tab.click("Group by Enumerator")
  expect headings(tab) == [
    "Ada Moar 3 listed 3 counted could fall by 2",
    "Ben Learmonth 4 listed 4 counted could fall by 2",
    "Dina Rosie 2 listed 2 counted could fall by 1",
  ]
  tab.click("Group by Household")
  expect headings(tab) == [
    "1 Kirk Wynd 3 listed 3 counted could fall by 2",
    "2 Market Street 2 listed 2 counted could fall by 2",
    "3 Pier Road 2 listed 2 counted could fall by 1",
    "Skua Hall 2 listed 2 counted could fall by 1",
  ]
  expect masthead(tab) == ["9", "0", "9", "3"]
  expect totals(tab) == "Whole island 9 listed 9 counted could fall by 3"
}

test "a search narrows the headings, and the totals account for the rest" {
  tab = open_small_island()
  tab.type("Search", "flett")
  expect headings(tab)
    == ["Kirkton 2 listed 2 counted could fall by 1", "Lanthorn 1 listed 1 counted could fall by 1"]
  expect totals(tab)
    == "Matching rows 3 listed 3 counted could fall by 1 6 counted in other rows, making 9"
  tab.click("Group by None")
  tab.click("Nights")
  expect names(tab) == ["Margaret Flett", "Peggy Flett", "Inga Flett"]
  tab.click("Show all")
  expect names(tab).size == 9
}

test "a search matches each word anywhere in a row, so an address finds more than its household" {
  set_time_limit(120s)
  tab = open_tab("/")
  search(tab, "1 Peat Road")
  expect totals(tab).starts_with("Matching rows 72 listed")
}

test "a visitor who matches the search is listed in its totals, but not counted" {
  tab = open_small_island()
  tab.click("Counts at B")
  tab.type("Search", "margaret")
  expect totals(tab)
    == "Matching rows 1 listed 0 counted can't move 8 counted in other rows, making 8"
}

test "likely doubles are pulled together, with their differences marked" {
  tab = open_small_island()
  tab.click("Group by Likely doubles")
  expect headings(tab) == [
    "1. Margaret Flett 2 listed 2 counted could fall by 1",
    "2. Rory Tait 2 listed 2 counted could fall by 1",
    "3. John Muir 2 listed 2 counted could fall by 1",
    "Everyone else 3 listed 3 counted can't move",
  ]
  expect tab.texts(css(".data-grid mark"))
    == ["Margaret", "Peggy", "Tait", "Tayt", "John", "1990", "Jock", "1991"]
  expect tab.texts(css(".data-grid .differs"))[..5]
    == ["1 Kirk Wynd", "Kirkton", "Child", "2", "Ada Moar"]
}

test "folding leaves just the headings" {
  tab = open_small_island()
  tab.click("Fold all")
  expect names(tab) == [] and headings(tab).size == 3
  tab.click("Unfold")
  expect names(tab).size == 9
}

test "on the whole island, the headings add up to the population" {
  set_time_limit(120s)
  tab = open_tab("/")
  tab.click("Settle 76 clear pairs")
  expect masthead(tab) == ["2,942", "76", "2,866", "34"]
  for grouping in ["District", "Enumerator"] {
    tab.click("Group by {grouping}")
    tab.click("Fold all")
    counted = tab.texts(css(".table-group .figures > :nth-child(2) b"))
    expect counted.sum(text => text.to_int() else 0) == 2866
  }
}

// Only the headings in view are drawn, so this pages down through them all.
fn every_heading(tab: BrowserTab) -> List<Text> {
  for key in ["alt+c", "alt+t", "ctrl+end"] { tab.press(key) }
  last = headings(tab).last() else return []
  tab.press("ctrl+home")
  var seen = Set.of(headings(tab))
  while not seen.has(last) {
    tab.press("pagedown")
    for heading in headings(tab) { seen.add(heading) }
  }

  seen.keys()
}

// The number before `word`, in a heading such as "Kirkton 5 listed 4 counted".
fn figure(heading: Str, word: Str) -> Int {
  number = heading.cut_text(" {word}").0.cut_last(' ').1 else ""
  number.replace(",", "").to_int() else panic("no figure in {heading}")
}

test "partway through the work, every grouping's headings add up, down to the last household" {
  set_time_limit(180s)
  tab = open_with(half_settled())
  expect masthead(tab)[..3] == ["2,942", "46", "2,896"]
  tab.click("Group by {each("District", "Household", "Enumerator", "Likely doubles")}")
  all = every_heading(tab)
  expect all.sum(heading => figure(heading, "listed")) == 2942
  expect all.sum(heading => figure(heading, "counted")) == 2896
}
