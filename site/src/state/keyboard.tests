import test_tabs { BrowserTab, css, open_tab }
import ../test_helpers/islands { open_small_island }
import ../test_helpers/reading { masthead, names, rows_with }
import ../test_helpers/steps { filter_by, search }
import ../test_helpers/targets { cell, editor }

with test_tabs

test "a bulk edit that follows a search is undone and redone by key" {
  set_time_limit(120s)
  tab = open_tab("/")
  search(tab, "margin")
  tab.press("alt+m")
  tab.click("Change 7 rows")
  tab.press("ctrl+z")
  expect rows_with(tab, "Visit", "Once") == 7 and tab.value("Search") == "margin"
  expect tab.is_disabled("Undo")
  tab.press("ctrl+shift+z")
  expect rows_with(tab, "Visit", "Sent back") == 7 and tab.value("Search") == "margin"
}

test "a verdict that follows a search is undone by key" {
  set_time_limit(120s)
  tab = open_tab("/")
  search(tab, "rognvald mainland")
  tab.press("alt+a")
  expect masthead(tab)[2..] == ["2,941", "109"]
  tab.press("ctrl+z")
  expect masthead(tab)[2..] == ["2,942", "110"] and tab.value("Search") == "rognvald mainland"
}

test "with nothing to undo or redo, the keys leave the search alone" {
  set_time_limit(120s)
  tab = open_tab("/")
  search(tab, "margin")
  found = names(tab)
  expect found.size == 7
  for key in ["ctrl+z", "ctrl+shift+z"] {
    tab.press(key)
    expect tab.value("Search") == "margin" and names(tab) == found
  }
}

test "the Undo key leaves the census alone while a cell is being typed" {
  set_time_limit(120s)
  tab = open_tab("/")
  tab.press("alt+a")
  tab.click(cell("Sigurd Mainland"))
  for key in ["I", "v", "ctrl+z", "escape"] { tab.press(key) }
  expect names(tab)[0] == "Sigurd Mainland" and masthead(tab)[2] == "2,941"
}

test "the Undo key leaves the census alone while a dialog is open" {
  set_time_limit(120s)
  tab = open_tab("/")
  tab.press("alt+a")
  before = tab.stored(:local, "census")
  tab.press("alt+m")
  tab.type("Column", "Note")
  tab.type("New value", "moved")
  tab.press("ctrl+z")
  tab.click("Cancel")
  expect masthead(tab)[2] == "2,941" and tab.stored(:local, "census") == before
}

// A verdict and then a bulk edit, under a search and a filter. Returns the census at each stage.
fn make_two_changes(tab: BrowserTab) -> List<Text?> {
  filter_by(tab, "District", "Kirkton")
  search(tab, "flett")
  first = tab.stored(:local, "census")
  tab.press("alt+a")
  second = tab.stored(:local, "census")
  tab.press("alt+m")
  tab.click("Change 2 rows")
  third = tab.stored(:local, "census")
  expect first != second and second != third
  [first, second, third]
}

fn is_still_filtered(tab: BrowserTab) -> Bool {
  tab.value("Search") == "flett" and names(tab) == ["Inga Flett", "Margaret Flett"]
}

// The cell stays open when the focus leaves it.
fn type_what_a_cell_refuses(tab: BrowserTab) {
  tab.click(cell("Inga Flett", "Nights"))
  for key in ["8", "enter"] { tab.press(key) }
}

type Place = search | grid | button | filter | map | search_past_refusal | button_past_refusal

test "outside a cell or a dialog, each key is one step, and the search and the filter stay" {
  set_time_limit(180s)
  place = each(Place.all)
  tab = open_small_island()
  stages = make_two_changes(tab)
  if place is :search_past_refusal | :button_past_refusal { type_what_a_cell_refuses(tab) }
  match place {
    :search | :search_past_refusal => tab.click("Search")
    :button | :button_past_refusal => tab.focus("Edit 2 rows")
    :grid => tab.press("alt+t")
    :filter => tab.click("Filter by Enumerator")
    :map => tab.focus("Show Westing")
  }

  // The third press each way has nothing left to do.
  for (key, stage) in [
    ("ctrl+z", 1), ("meta+z", 0), ("ctrl+z", 0),
    ("ctrl+shift+z", 1), ("meta+shift+z", 2), ("ctrl+shift+z", 2),
  ] {
    tab.press(key)
    expect tab.stored(:local, "census") == stages[stage] and is_still_filtered(tab)
  }
}

type Busy = new_cell | changed_cell | cell_menu | bulk_edit | palette | help

test "in a cell or a dialog, the keys change neither the census, the search nor the filter" {
  set_time_limit(180s)
  busy = each(Busy.all)
  tab = open_small_island()
  stages = make_two_changes(tab)
  (from, opening): (Text, List<Text>) = match busy {
    :new_cell => (cell("Inga Flett"), ["I"])
    :changed_cell => (cell("Inga Flett"), ["enter", "x"])
    :cell_menu => (cell("Inga Flett", "Listed as"), ["enter"])
    :bulk_edit => ("Search", ["alt+m"])
    :palette => ("Search", ["ctrl+k", "x"])
    :help => ("Search", ["f1"])
  }

  for key in ["ctrl+z", "ctrl+shift+z"] {
    tab.click(from)
    for step in opening { tab.press(step) }
    for _ in 0..3 { tab.press(key) }
    tab.press("escape")
    expect tab.stored(:local, "census") == stages[2] and is_still_filtered(tab)
  }
}

type Opener = key | button | palette

test "one press of the Undo key takes back a bulk edit, however it was opened" {
  set_time_limit(120s)
  tab = open_small_island()
  before = tab.stored(:local, "census")
  for opener in Opener.all {
    search(tab, "flett")
    match opener {
      :key => tab.press("alt+m")
      :button => tab.click("Edit 3 rows")
      :palette => {
        tab.press("ctrl+k")
        tab.type(css("dialog input"), "edit the matching")
        tab.press("enter")
      }
    }

    tab.click("Change 3 rows")
    expect rows_with(tab, "Visit", "Sent back") == 3
    tab.press("ctrl+z")
    expect tab.stored(:local, "census") == before and tab.value("Search") == "flett"
  }
}

test "a cell and a dialog's field can still undo and redo their own typing" {
  tab = open_small_island()
  search(tab, "flett")
  tab.click(cell("Inga Flett"))
  for (key, field) in [("enter", editor), ("ctrl+k", css("dialog input"))] {
    tab.press(key)
    before = tab.value(field)
    for step in ["end", "x", "ctrl+z"] { tab.press(step) }
    expect tab.value(field) == before
    tab.press("ctrl+shift+z")
    expect tab.value(field) == before + "x"
    tab.press("escape")
  }
}

test "the search box still types, selects, copies and pastes" {
  tab = open_small_island()
  for key in ["alt+s", "z", "Z", "ctrl+a", "ctrl+c", "end", "ctrl+v"] { tab.press(key) }
  expect tab.value("Search") == "zZzZ"
}

test "after the Undo key in a dialog, she's back in the search box and can type on" {
  tab = open_small_island()
  search(tab, "ta")
  for key in ["alt+m", "ctrl+z", "escape", "i"] { tab.press(key) }
  expect tab.value("Search") == "tai" and names(tab) == ["Rory Tait"]
}

test "the Help key works after she has left a cell that refused its text" {
  tab = open_small_island()
  search(tab, "flett")
  type_what_a_cell_refuses(tab)
  tab.click("Search")
  tab.press("f1")
  expect tab.count(css("dialog")) == 1
}

type Exit = search | button | map | resize

test "however the focus left an open cell, the shortcuts work, and lead back to what was typed" {
  set_time_limit(120s)
  tab = open_small_island()
  search(tab, "flett")
  type_what_a_cell_refuses(tab)
  match each(Exit.all) {
    :search => tab.click("Search")
    :button => tab.focus("Edit 3 rows")
    :map => tab.focus("Show Westing")
    :resize => tab.resize(800, 800)
  }

  tab.press("alt+b")
  expect masthead(tab) == ["9", "1", "8", "2"]
  tab.press("alt+t")
  expect tab.is_focused(editor) and tab.value(editor) == "8"
}
