// Where the cursor lands after an edit moves rows, and whom the next keys reach.
import test_tabs { BrowserTab, css, open_tab }
import ./corrections { cell_of, changes, messages, type_keys }
import ./small_island { totals }

with test_tabs

fn no_longer_matches(name: Str) -> Text {
  "{name} no longer matches the search or filter. Click a row, or press Up or Down, to go on."
}

fn move_rory_to_kirk_wynd(tab: BrowserTab) {
  tab.click(cell_of("Rory Mainland", "Household"))
  type_keys(tab, "1 Kirk Wynd", then: ["tab", "K", "enter"])
}

test "after Tab takes a row out of the search, typing changes nobody until a row is clicked" {
  set_time_limit(120s)
  tab = open_tab("/")
  tab.type("Search", "Peat Road")
  expect totals(tab).starts_with("Matching rows 78 listed")
  move_rory_to_kirk_wynd(tab)
  expect changes(tab) == ["Rory Mainland, Household: 1 Kirk Wynd"]
  expect messages(tab) == [no_longer_matches("Rory Mainland")]
  expect totals(tab).starts_with("Matching rows 77 listed") and tab.value("Search") == "Peat Road"

  tab.click(cell_of("Finlay Mainland", "Nights"))
  type_keys(tab, "3", then: ["enter"])
  expect changes(tab) == ["Rory Mainland, Household: 1 Kirk Wynd", "Finlay Mainland, Nights: 3"]
  expect messages(tab) == []
  for _ in 0..2 { tab.press("ctrl+z") }
  expect changes(tab) == [] and tab.is_disabled("Undo")
}

test "with no search, Tab goes on in the same row" {
  set_time_limit(120s)
  tab = open_tab("/")
  move_rory_to_kirk_wynd(tab)
  expect changes(tab)
    == ["Rory Mainland, Household: 1 Kirk Wynd", "Rory Mainland, District: Kirkton"]
}

test "Right doesn't pick a row, after a new name has left the search" {
  set_time_limit(120s)
  tab = open_tab("/")
  tab.type("Search", "Mainland")
  tab.click(css(".data-grid tr[aria-rowindex='3'] td:first-child"))
  type_keys(tab, "Sigurd Manson", then: ["tab", "right"])
  type_keys(tab, "1986-01-18", then: ["enter"])
  expect changes(tab) == ["Sigurd Mainland, Name: Sigurd Manson"]
  expect messages(tab) == [no_longer_matches("Sigurd Manson")]
}

test "Delete changes nobody, after a new district has left the map's filter" {
  set_time_limit(120s)
  tab = open_tab("/")
  tab.click("Show Fellside")
  tab.click(cell_of("Martha Heddle", "District"))
  type_keys(tab, "K", then: ["tab", "L", "enter", "delete"])
  expect changes(tab) == ["Martha Heddle, District: Kirkton"]
  expect messages(tab) == [no_longer_matches("Martha Heddle")]
}
