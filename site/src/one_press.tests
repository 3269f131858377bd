// One press of a shortcut acts once, and a key that's neither text nor a command changes nothing.
import test_tabs { BrowserTab, css, open_tab }
import ./state/commands { Command }
import ./test_helpers/islands { open_small_island }
import ./test_helpers/reading { changes, headings, masthead, names }
import ./test_helpers/steps { correct, type_keys }
import ./test_helpers/targets { cell, editor }

with test_tabs

const sigurds_nights = "Sigurd Mainland, Nights: 5"

fn grouping(tab: BrowserTab) -> List<Text> { tab.texts(css(".segmented [aria-pressed=true]")) }

test "after a click on Settle clear pairs, the Undo key takes back just the verdicts" {
  set_time_limit(120s)
  tab = open_tab("/")
  correct(tab, "Sigurd Mainland", "Nights", "5")
  tab.click("Settle 76 clear pairs")
  expect masthead(tab)[2] == "2,866"
  tab.press("ctrl+z")
  expect masthead(tab)[2] == "2,942" and changes(tab) == [sigurds_nights]
}

test "after a click on Send back, the Undo key takes back just the two visits" {
  set_time_limit(120s)
  tab = open_tab("/")
  correct(tab, "Sigurd Mainland", "Nights", "5")
  tab.click("Send back")
  expect changes(tab).count(change => change.ends_with("Visit: Sent back")) == 2
  tab.press("ctrl+z")
  expect changes(tab) == [sigurds_nights]
}

test "after a click on Settle clear pairs, the grouping key goes to the next grouping" {
  set_time_limit(120s)
  tab = open_tab("/")
  tab.click("Settle 76 clear pairs")
  tab.press("alt+g")
  expect grouping(tab) == ["Household"]
}

test "after Undo is clicked until it's disabled, the Redo key redoes one step" {
  set_time_limit(120s)
  tab = open_tab("/")
  correct(tab, "Sigurd Mainland", "Nights", "5")
  correct(tab, "Rory Mainland", "Nights", "4")
  for _ in 0..2 { tab.click("Undo") }
  tab.press("ctrl+shift+z")
  expect changes(tab) == [sigurds_nights] and tab.is_enabled("Redo")
}

// Between them, these leave the focus on a field, a cell or a button, and on nothing at all once
// what had it is disabled, removed or closed.
const last_clicks: List<List<Text>> = [
  ["Search"],
  [cell("Inga Flett")],
  [css("h1")],
  ["Counts at A"],
  ["Counts at A", "Reopen"],
  ["Send back"],
  ["Settle 1 clear pair"],
  ["Send back", "Settle 1 answered pair"],
  ["Undo", "Redo"],
  ["Show Kirkton", "Show all"],
  ["Pair by hand", "Stop pairing"],
  ["Edit 9 rows", "Change 9 rows"],
  ["Plan visits", "Send them out"],
]

test "whatever was clicked last, one press of a shortcut acts once" {
  set_time_limit(120s)
  tab = open_small_island()
  correct(tab, "Inga Flett", "Nights", "5")
  correct(tab, "Margaret Flett", "Nights", "4")
  for target in each(last_clicks) { tab.click(target) }
  before = tab.stored(:local, "census")

  tab.press("alt+g")
  expect grouping(tab) == ["Household"]
  tab.press("alt+c")
  expect names(tab) == [] and headings(tab).size == 4
  tab.press("ctrl+z")
  expect tab.stored(:local, "census") != before
  tab.click("Redo")
  expect tab.stored(:local, "census") == before and tab.is_disabled("Redo")
}

test "Alt with a stray letter opens no cell, and leaves nothing to undo" {
  set_time_limit(120s)
  tab = open_tab("/")
  for (column, key) in [("Name", "alt+z"), ("Name", "alt+d"), ("District", "alt+k")] {
    tab.click(cell("Sigurd Mainland", column))
    tab.press(key)
    expect tab.count(editor) == 0
  }

  tab.click(cell("Rory Mainland"))
  expect changes(tab) == [] and tab.is_disabled("Undo")
  tab.press("alt+x")
  expect tab.has_text(css(".ruling"), "Settled as two people")
}

// Windows reports AltGr as Ctrl and Alt.
test "a character that's typed with AltGr starts an edit" {
  tab = open_small_island()
  tab.click(cell("Inga Flett"))
  tab.press("ctrl+alt+Ł")
  expect tab.value(editor) == "Ł"
  type_keys(tab, "ucja", then: ["enter", "ctrl+alt+@", "enter"])
  expect names(tab)[..2] == ["Łucja", "@"]
}

test "no key with Alt that isn't a shortcut opens a cell or changes the census" {
  set_time_limit(120s)
  held = each("alt", "alt+shift", "ctrl+alt", "alt+meta")
  tab = open_small_island()
  before = tab.stored(:local, "census")
  var keys = "abcdefghijklmnopqrstuvwxyz059".bytes.map(key => "{Char(key)}")
  keys += ["space", "enter", "f2", "delete", "backspace"]

  // With Ctrl and Alt, these could be AltGr's.
  if held != "ctrl+alt" { keys += [",", "/", "é", "Ω"] }

  tab.click(cell("Inga Flett", "Nights"))
  for key in keys.map(key => "{held}+{key}") {
    if Command.all.any(command => command.keys == key) { continue }
    tab.press(key)
    expect tab.count(editor) == 0 and tab.stored(:local, "census") == before
  }

  tab.press("5")
  expect tab.count(editor) == 1
}
