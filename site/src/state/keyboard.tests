import test_tabs { BrowserTab, css, open_tab }
import ../small_island { cell, masthead, names }

with test_tabs

fn search(tab: BrowserTab, words: Str) {
  tab.press("alt+s")
  tab.type("Search", words)
}

test "a bulk edit that follows a search is undone and redone by key" {
  set_time_limit(120s)
  tab = open_tab("/")
  search(tab, "margin")
  tab.press("alt+m")
  tab.click("Change 7 rows")
  tab.press("ctrl+z")
  expect tab.count(cell("Once")) == 7 and tab.value("Search") == "margin"
  expect tab.is_disabled("Undo")
  tab.press("ctrl+shift+z")
  expect tab.count(cell("Sent back")) == 7 and tab.value("Search") == "margin"
}

test "a verdict that follows a search is undone by key" {
  set_time_limit(120s)
  tab = open_tab("/")
  search(tab, "rognvald mainland")
  tab.press("alt+a")
  expect masthead(tab)[2..] == ["2,941", "109"]
  tab.press("ctrl+z")
  expect masthead(tab)[2..] == ["2,942", "110"] and tab.value("Search") == "rognvald mainland"
}

test "with nothing to undo or redo, the keys leave the search alone" {
  set_time_limit(120s)
  tab = open_tab("/")
  search(tab, "margin")
  found = names(tab)
  expect found.size == 7
  for key in ["ctrl+z", "ctrl+shift+z"] {
    tab.press(key)
    expect tab.value("Search") == "margin" and names(tab) == found
  }
}

test "the Undo key leaves the census alone while a cell is being typed" {
  set_time_limit(120s)
  tab = open_tab("/")
  tab.press("alt+a")
  tab.click(cell("Sigurd Mainland"))
  for key in ["I", "v", "ctrl+z", "escape"] { tab.press(key) }
  expect names(tab)[0] == "Sigurd Mainland" and masthead(tab)[2] == "2,941"
}

test "the Undo key leaves the census alone while a dialog is open" {
  set_time_limit(120s)
  tab = open_tab("/")
  tab.press("alt+a")
  before = tab.stored(:local, "census")
  tab.press("alt+m")
  tab.type("Column", "Note")
  tab.type("New value", "moved")
  tab.press("ctrl+z")
  tab.click("Cancel")
  expect masthead(tab)[2] == "2,941" and tab.stored(:local, "census") == before
}
