import test_tabs { css, open_tab }
import ../test_helpers/islands { open_small_island }
import ../test_helpers/reading { changes, headings, messages, rows_with }
import ../test_helpers/steps { filter_by, search }

with test_tabs

test "a bulk edit reaches just the matching rows, sorted or folded, and one undo restores them" {
  tab = open_small_island()
  before = tab.stored(:local, "census")
  tab.click("Born")
  filter_by(tab, "Enumerator", "Ben Learmonth")
  tab.type("Search", "muir")
  tab.click("Fold all")
  tab.click("Edit 2 rows")
  tab.type("Column", "District")
  tab.type("New value", "Westing")
  tab.click("Change 2 rows")

  // Each Muir shares a house with someone who's hidden, so their districts can't change.
  expect messages(tab)[0].contains("the filter hides rows of 2 Market Street")
  expect tab.stored(:local, "census") == before
  tab.type("Column", "Enumerator")
  tab.type("New value", "Jo Matches")
  tab.click("Change 2 rows")
  tab.click("Show all")
  tab.click("Group by Enumerator")
  expect headings(tab) == [
    "Ada Moar 3 listed 3 counted could fall by 2",
    "Ben Learmonth 2 listed 2 counted could fall by 1",
    "Dina Rosie 2 listed 2 counted could fall by 1",
    "Jo Matches 2 listed 2 counted could fall by 1",
  ]
  tab.click("Undo")
  expect tab.stored(:local, "census") == before and tab.is_disabled("Undo")
}

test "a bad value can't be applied, and a half-filled dialog changes nothing" {
  tab = open_small_island()
  tab.click("Edit 9 rows")
  expect tab.is_visible("There's no filter, so this reaches every row on the island.")
  tab.type("Column", "Nights")
  tab.type("New value", "8")
  tab.press("enter")
  expect tab.is_disabled("Change 0 rows")
  tab.type("New value", "7")
  expect tab.is_enabled("Change 6 rows")
  tab.press("escape")
  expect tab.is_disabled("Undo") and rows_with(tab, "Nights", "7") == 3
}

test "the dialog says why it refuses a value, and Nights can be left blank" {
  set_time_limit(120s)
  tab = open_tab("/")
  search(tab, "Sigurd Mainland Peat")
  tab.click("Edit 1 row")
  problem = css("dialog .danger")
  tab.type("Column", "Household")
  expect tab.texts(problem) == ["This can't be blank."] and tab.is_disabled("Change 0 rows")

  tab.type("Column", "Nights")
  tab.click("New value")
  tab.press("8")
  expect tab.texts(problem) == ["Give a number from 0 to 7, or leave it blank."]
  tab.press("backspace")
  expect tab.texts(problem) == []
  tab.click("Change 1 row")
  expect changes(tab) == ["Sigurd Mainland, Nights: "]
}

test "with no matching rows, there's nothing to edit" {
  tab = open_small_island()
  tab.type("Search", "nobody")
  expect tab.is_disabled("Edit 0 rows") and tab.is_disabled("Next pair")
}

test "each column of the dialog changes that column" {
  tab = open_small_island()
  tab.type("Search", "inga")
  for (column, value) in [
    ("Household", "9 Dune End"), ("Listed as", "Crew"), ("Nights", "3"), ("Enumerator", "Hal Bews"),
    ("Visit", "Sent back"), ("Note", "Moved"),
  ] {
    tab.click("Edit 1 row")
    tab.type("Column", column)
    tab.type("New value", value)
    tab.click("Change 1 row")
  }

  expect tab.texts(css("tr:has(.standing)"))
    == ["Inga Flett Resident 1975-05-20 F 9 Dune End Kirkton Crew 3 Yes Hal Bews Sent back Moved"]
}
