import test_tabs { css, role }
import ../test_helpers/islands { open_small_island }
import ../test_helpers/reading { headings, masthead, names }
import ../test_helpers/targets { cell, grid }

with test_tabs

test "every pair can be settled from the keyboard" {
  tab = open_small_island()
  for key in ["alt+b", "alt+n", "alt+r", "alt+a", "alt+n", "alt+x"] { tab.press(key) }
  expect masthead(tab) == ["9", "2", "7", "0"]
  expect names(tab, having: ".is-visitor") == ["Margaret Flett", "Rory Tayt"]
  for key in ["ctrl+z", "ctrl+z", "ctrl+shift+z"] { tab.press(key) }
  expect masthead(tab) == ["9", "2", "7", "1"]
}

test "the table has the keys as soon as the page opens" {
  tab = open_small_island()
  for key in ["down", "I", "v", "y", "enter"] { tab.press(key) }
  expect names(tab)[0] == "Ivy"
}

test "keys reach the search, the grouping, the palette and the help" {
  tab = open_small_island()
  tab.press("alt+s")
  expect tab.is_focused("Search")
  tab.press("alt+t")
  expect tab.is_focused(grid)
  tab.press("alt+g")
  expect headings(tab)[0].starts_with("1 Kirk Wynd")
  tab.press("ctrl+k")
  tab.type(css("dialog input"), "settle the clear")
  tab.press("enter")
  expect masthead(tab) == ["9", "1", "8", "2"]
  tab.press("f1")
  expect tab.is_visible(role(:dialog, "Help"))
}

test "a shortcut does nothing while a cell is half typed" {
  tab = open_small_island()
  tab.click(cell("Inga Flett"))
  for key in ["I", "alt+b", "ctrl+k"] { tab.press(key) }
  expect tab.count(css("dialog")) == 0
  tab.press("escape")
  expect names(tab)[0] == "Inga Flett" and tab.is_disabled("Undo")
}

test "a key sorts each group by the cursor's column" {
  tab = open_small_island()
  tab.click(cell("Inga Flett", "Born"))
  tab.press("alt+u")
  expect names(tab)[..3] == ["Inga Flett", "John Muir", "Margaret Flett"]
}
