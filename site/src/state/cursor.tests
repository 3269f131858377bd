// Where the cursor lands after an edit moves rows, and whom the next keys reach.
import test_tabs { BrowserTab, css, in_row, open_tab }
import ../test_helpers/islands { open_small_island }
import ../test_helpers/reading { changes, messages, names, saved, totals }
import ../test_helpers/steps { correct, filter_by, search, type_keys }
import ../test_helpers/targets { cell, cursor_cell, editor, grid, heading_cell }

with test_tabs

const advice = "Click a row, or press Up or Down, to go on."

fn no_longer_matches(name: Str) -> Text {
  "{name} no longer matches the search or filter. {advice}"
}

fn move_rory_to_kirk_wynd(tab: BrowserTab) {
  tab.click(cell("Rory Mainland", "Household"))
  type_keys(tab, "1 Kirk Wynd", then: ["tab", "K", "enter"])
}

test "after Tab takes a row out of the search, typing changes nobody until a row is clicked" {
  set_time_limit(120s)
  tab = open_tab("/")
  tab.type("Search", "Peat Road")
  expect totals(tab).starts_with("Matching rows 78 listed")
  move_rory_to_kirk_wynd(tab)
  expect changes(tab) == ["Rory Mainland, Household: 1 Kirk Wynd"]
  expect messages(tab) == [no_longer_matches("Rory Mainland")]
  expect totals(tab).starts_with("Matching rows 77 listed") and tab.value("Search") == "Peat Road"

  correct(tab, "Finlay Mainland", "Nights", "3")
  expect changes(tab) == ["Rory Mainland, Household: 1 Kirk Wynd", "Finlay Mainland, Nights: 3"]
  expect messages(tab) == []
  for _ in 0..2 { tab.press("ctrl+z") }
  expect changes(tab) == [] and tab.is_disabled("Undo")
}

test "with no search, Tab goes on in the same row" {
  set_time_limit(120s)
  tab = open_tab("/")
  move_rory_to_kirk_wynd(tab)
  expect changes(tab)
    == ["Rory Mainland, Household: 1 Kirk Wynd", "Rory Mainland, District: Kirkton"]
}

test "Right doesn't pick a row, after a new name has left the search" {
  set_time_limit(120s)
  tab = open_tab("/")
  tab.type("Search", "Mainland")

  // Of the four Sigurd Mainlands, he's the first.
  tab.click(cell("1986-01-17", "Name"))
  type_keys(tab, "Sigurd Manson", then: ["tab", "right"])
  type_keys(tab, "1986-01-18", then: ["enter"])
  expect changes(tab) == ["Sigurd Mainland, Name: Sigurd Manson"]
  expect messages(tab) == [no_longer_matches("Sigurd Manson")]
}

test "Delete changes nobody, after a new district has left the map's filter" {
  set_time_limit(120s)
  tab = open_tab("/")
  tab.click("Show Fellside")
  tab.click(cell("Martha Heddle", "District"))
  type_keys(tab, "K", then: ["tab", "L", "enter", "delete"])
  expect changes(tab) == ["Martha Heddle, District: Kirkton"]
  expect messages(tab) == [no_longer_matches("Martha Heddle")]
}

// Ways to arrange the small island, so that an edit regroups, sorts, folds away or filters out
// rows.
type Layout = districts | households | sorted | folded | searched | one_district | undecided

// Corrections to Margaret Flett. Her new name parts her from Peggy, so both become residents, and
// her new district takes Inga and Rory Tait along.
table Correction | column: Str | text: Str {
  name           | "Name"      | "Zoe"
  household      | "Household" | "Z"
  district       | "District"  | "Q"
}

// Whom a correction takes out of the search or filter.
table leavers(layout: Layout, correction: Correction) -> List<Text> {
  :searched     | :household => ["Margaret Flett"]
  :one_district | :district  => ["Inga Flett", "Margaret Flett", "Rory Tait"]
  :undecided    | :name      => ["Margaret Flett", "Peggy Flett"]
  _             | _          => []
}

// Starts afresh from `save`, and leaves the correction typed in its open cell.
fn begin_correction(tab: BrowserTab, save: Text?, layout: Layout, correction: Correction) {
  tab.store(:local, "census", save, is_heard: false)
  tab.reload()
  match layout {
    :districts => {}
    :households => tab.click("Group by Household")
    :sorted => for target in ["Group by None", "Name"] { tab.click(target) }
    :folded => tab.click(css(".table-group button", text: "Quayside"))
    :searched => tab.type("Search", "wynd")
    :one_district => tab.click("Show Kirkton")
    :undecided => filter_by(tab, "Status", "Undecided")
  }

  tab.click(cell("Margaret Flett", correction.column))
  type_keys(tab, correction.text)
}

fn says_she_left(tab: BrowserTab, name: Str) -> Bool { messages(tab).has(no_longer_matches(name)) }

test "what's typed after Tab reaches the person who was being corrected, or nobody if she left" {
  set_time_limit(180s)
  layout = each(Layout.all)
  tab = open_small_island()
  (save, before) = (tab.stored(:local, "census"), saved(tab))
  for correction in Correction.all {
    has_left = leavers(layout, correction).has("Margaret Flett")
    for key in ["tab", "shift+tab"] {
      begin_correction(tab, save, layout, correction)
      tab.press(key)
      made = "Margaret Flett, {correction.column}: {correction.text}"
      expect changes(tab, before).any(change => change.starts_with(made))
      corrected = saved(tab)
      name = corrected.forms[1].name
      expect says_she_left(tab, name) == has_left

      for step in ["end", "x", "enter"] { tab.press(step) }
      expect changes(tab, corrected) == if has_left { [] } else { ["{name}, Note: x"] }
    }
  }
}

test "nor does it reach anyone else after a click outside the table has ended the correction" {
  set_time_limit(180s)
  tab = open_small_island()
  save = tab.stored(:local, "census")
  target = each("Search", "Counts at A")
  for (layout, correction) in [(Layout.searched, Correction.household), (:folded, :district)] {
    begin_correction(tab, save, layout, correction)
    tab.click(target)
    corrected = saved(tab)
    for step in ["alt+t", "end", "x", "enter"] { tab.press(step) }
    expect changes(tab, corrected) == []
  }
}

// Margaret leaves from between Inga and Rory Tait.
fn lose_margaret() -> BrowserTab {
  tab = open_small_island()
  begin_correction(tab, tab.stored(:local, "census"), :searched, :household)
  tab.press("tab")
  tab
}

test "until a row is picked, no key or paste changes anything, and the shortcuts still work" {
  set_time_limit(120s)
  tab = lose_margaret()
  corrected = saved(tab)
  for keys in [
    ["left"], ["right"], ["end"], ["tab"], ["shift+tab", "shift+tab"], ["escape"], ["alt+t"],
    ["ctrl+a"], ["alt+g"], ["alt+l"], ["ctrl+z", "ctrl+shift+z"],
  ] {
    for key in keys + ["3", "enter", "space", "f2", "delete"] { tab.press(key) }
    tab.paste(grid, "3")
    expect saved(tab) == corrected and tab.count(editor) == 0 and names(tab).size >= 2
  }

  expect messages(tab) == ["No row is picked. {advice}"]
  tab.press("ctrl+z")
  expect saved(tab).forms[1].household == "1 Kirk Wynd" and tab.is_disabled("Undo")
}

test "Up and Down pick the rows beside the one that left, and a shortcut the row it goes to" {
  set_time_limit(120s)
  (key, name) = each(
    ("up", "Inga Flett"),
    ("down", "Rory Tait"),
    ("ctrl+end", "Rory Tait"),
    ("alt+n", "Rory Tait"),
  )
  tab = lose_margaret()
  corrected = saved(tab)
  for step in [key, "end", "x", "enter"] { tab.press(step) }
  expect changes(tab, corrected) == ["{name}, Note: x"] and messages(tab) == []
}

fn lose_rory_mainland() -> BrowserTab {
  tab = open_tab("/")
  search(tab, "Peat Road")
  tab.click(cell("Rory Mainland", "Household"))
  type_keys(tab, "1 Kirk Wynd", then: ["tab"])
  expect messages(tab) == [no_longer_matches("Rory Mainland")] and tab.is_disabled("Pair by hand")
  tab
}

test "Ctrl+Home leaves the gap for the top of the table" {
  set_time_limit(120s)
  tab = lose_rory_mainland()
  corrected = saved(tab)
  for key in ["ctrl+home", "down", "end", "x", "enter"] { tab.press(key) }
  expect changes(tab, corrected) == ["Sigurd Mainland, Note: x"] and messages(tab) == []
}

test "Page Down picks a row, after one has left" {
  set_time_limit(120s)
  tab = lose_rory_mainland()
  tab.press("pagedown")
  expect messages(tab) == [] and tab.is_enabled("Pair by hand")
}

test "when a paste takes the cursor's row out of the search, it goes to the row in its place" {
  set_time_limit(120s)
  tab = open_tab("/")
  search(tab, "Peat Road")
  tab.click(cell("Rory Mainland", "Household"))
  tab.paste(grid, "1 Kirk Wynd")
  expect totals(tab).starts_with("Matching rows 77 listed") and messages(tab) == []
  expect tab.texts(in_row("Finlay Mainland", cursor_cell)) == ["1 Peat Road"]
}

test "when the only matching row leaves, the message names her, and Undo brings her back" {
  tab = open_small_island()
  tab.type("Search", "inga")
  tab.click(cell("Inga Flett"))
  type_keys(tab, "Ivy", then: ["tab", "x", "enter"])
  expect names(tab) == [] and messages(tab) == [no_longer_matches("Ivy")]
  tab.press("ctrl+z")
  expect names(tab) == ["Inga Flett"] and tab.is_disabled("Undo")
}

fn is_cursor_in_view(tab: BrowserTab) -> Bool {
  (table, header) = (tab.bounding_box(css(".data-grid")), tab.bounding_box(css("thead")))
  cursor = tab.bounding_box(cursor_cell)

  // The grid scrolls by whole pixels, and its rows lie between them.
  cursor.y + 1.0 >= header.y + header.height
    and cursor.y + cursor.height - 1.0 <= table.y + table.height
}

test "a click that ends a change of district is on the person who was clicked, or on nobody" {
  set_time_limit(120s)
  (name, is_filtered) = (each("Kasia Mouat", "Rory Mainland"), each(false, true))
  has_left = is_filtered and name == "Rory Mainland"
  tab = open_tab("/")
  if is_filtered { tab.click("Show Fellside") }
  tab.click(cell("Sigurd Mainland", "District"))
  tab.press("S")
  tab.click(cell(name, "Nights"))
  expect messages(tab).has(no_longer_matches(name)) == has_left
  expect has_left or is_cursor_in_view(tab)

  type_keys(tab, "3", then: ["enter"])
  moved = changes(tab).filter(change => change.ends_with("Mainland, District: Sandgarth"))
  others = changes(tab).filter(change => not moved.has(change))
  expect moved.size == 6 and others == if has_left { [] } else { ["{name}, Nights: 3"] }
}

test "what's typed after a click reaches the person and column clicked, or nobody if they left" {
  set_time_limit(240s)
  layout = each(Layout.all)
  tab = open_small_island()
  save = tab.stored(:local, "census")
  for correction in Correction.all {
    // A housemate, her double and a stranger, wherever the layout has them.
    for name in ["Rory Tait", "Peggy Flett", "John Muir"] {
      if layout == :searched and name != "Rory Tait" { continue }
      if layout == :one_district and name == "Peggy Flett" { continue }
      begin_correction(tab, save, layout, correction)
      tab.click(cell(name, "Nights"))
      corrected = saved(tab)
      has_left = leavers(layout, correction).has(name)
      expect says_she_left(tab, name) == has_left

      type_keys(tab, "1", then: ["enter"])
      expect changes(tab, corrected) == if has_left { [] } else { ["{name}, Nights: 1"] }
    }
  }
}

type Gesture = double_click | shift_click | unsteady_click | tap | heading

test "however the click is made, the keys reach no row that has slid under the pointer" {
  set_time_limit(120s)
  gesture = each(Gesture.all)
  tab = open_small_island()
  begin_correction(tab, tab.stored(:local, "census"), :districts, :district)
  john = cell("John Muir", "Nights")
  match gesture {
    :double_click => {
      tab.double_click(john)
      expect tab.value(editor) == "7"
      tab.press("backspace")
    }
    :tap => tab.tap(john)
    :heading => tab.click(heading_cell("Lanthorn", "Nights"))
    :shift_click => {
      tab.key_down("shift")
      tab.click(john)
      tab.key_up("shift")
    }
    :unsteady_click => {
      tab.point_at(john, 20.0, 10.0)
      tab.pointer_down()

      // Olaf is now on the line where John was.
      tab.point_at(cell("Olaf Leask", "Nights"), 22.0, 11.0)
      tab.pointer_up()
    }
  }

  corrected = saved(tab)
  type_keys(tab, "1", then: ["enter"])
  expect changes(tab, corrected) == match gesture {
    :heading => []
    else => ["John Muir, Nights: 1"]
  }
}

test "after a household has left the filter, Enter goes on to the next house" {
  set_time_limit(120s)
  tab = open_tab("/")
  tab.click("Show Fellside")
  tab.click(cell("Sigurd Mainland", "District"))
  tab.press("K")
  tab.press("enter")
  before = saved(tab)
  type_keys(tab, "K", then: ["enter"])
  expect changes(tab, before) == ["Martha Heddle, District: Kirkton"]
}

test "Enter goes to the nearest row below that's left, and with Shift to the nearest above" {
  set_time_limit(180s)
  tab = open_small_island()
  save = tab.stored(:local, "census")
  for (name, key, next) in [
    ("Inga Flett", "enter", "Rory Tayt"),
    ("Margaret Flett", "enter", "Rory Tayt"),
    ("Rory Tait", "enter", "Rory Tayt"),
    ("Rory Tayt", "shift+enter", "Rory Tait"),
    ("John Muir", "shift+enter", "Rory Tait"),
  ] {
    tab.store(:local, "census", save, is_heard: false)
    tab.reload()
    for target in ["Group by None", "Show Kirkton", cell(name, "District")] { tab.click(target) }
    type_keys(tab, "W", then: [key])
    corrected = saved(tab)
    for step in ["end", "x", "enter"] { tab.press(step) }
    expect changes(tab, corrected) == ["{next}, Note: x"]
  }
}

test "Right, Left, Home and End move the cursor along its row" {
  tab = open_small_island()
  tab.click(cell("Inga Flett"))
  for (key, text) in [
    ("right", "Resident"), ("right", "1975-05-20"), ("right", "F"), ("right", "1 Kirk Wynd"),
    ("end", ""), ("left", "Once"), ("home", "Inga Flett"),
  ] {
    tab.press(key)
    expect tab.texts(cursor_cell) == [text]
  }
}
