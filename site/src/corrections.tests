// What a cell accepts, and what a correction changes.
import test_tabs
import ./test_helpers/cells { cell, editor, grid }
import ./test_helpers/islands { open_small_island }
import ./test_helpers/reading { headings, masthead, names }
import ./test_helpers/steps { fill_in }

with test_tabs

test "a birthday that's typed in uncovers a double, and can be undone" {
  tab = open_small_island()
  fill_in(tab, "Olaf Leask", "Born", "2005-12-25")
  expect masthead(tab) == ["9", "0", "9", "4"]
  tab.click("Undo")
  expect masthead(tab) == ["9", "0", "9", "3"]
  tab.click("Redo")
  tab.reload()
  expect names(tab, having: ".is-resident") == ["Inga Flett"]
}

test "a cell refuses what it can't hold" {
  tab = open_small_island()
  tab.double_click(cell("Rory Tait", "Nights"))
  tab.type(editor, "8")
  tab.press("enter")
  expect tab.screen().contains("from 0 to 7")
  tab.press("escape")
  tab.click(cell("Inga Flett"))
  tab.press("delete")
  expect names(tab)[0] == "Inga Flett" and tab.is_disabled("Undo")
}

test "a household that's typed with a stray space joins the one of that name" {
  tab = open_small_island()
  fill_in(tab, "Inga Flett", "Household", "Skua Hall ")
  tab.click("Group by Household")
  expect headings(tab)[3..] == ["Skua Hall 3 listed 3 counted could fall by 1"]
}

test "a household with a doubled or no-break space joins the one that looks the same" {
  set_time_limit(120s)
  typed = each("Skua  Hall", "Skua\u{a0}Hall\u{a0}")
  tab = open_small_island()
  tab.click(cell("Inga Flett", "Household"))
  tab.paste(grid, typed)

  tab.type("Search", "jock")
  tab.click("Edit 1 row")
  tab.type("Column", "Household")
  tab.type("New value", typed)
  for step in ["Change 1 row", "Show all", "Group by Household"] { tab.click(step) }
  expect headings(tab)[3..] == ["Skua Hall 4 listed 4 counted could fall by 2"]
}
