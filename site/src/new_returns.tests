// Starting on other returns, after which a row's number means someone else.
import json
import test_tabs { css, open_tab }
import ./rules/samples
import ./test_helpers/islands { open_small_island }
import ./test_helpers/reading { masthead, saved }

with test_tabs

test "new returns replace the work only once that's confirmed" {
  tab = open_small_island()
  for answer in ["Cancel", "Replace"] {
    expect masthead(tab)[0] == "9"
    tab.click("More")
    tab.click("Start on new returns")
    tab.click(answer)
  }

  expect masthead(tab)[0] != "9"
}

test "once new returns are undone, the card doesn't pair two strangers" {
  set_time_limit(180s)
  tab = open_tab("/")
  for step in ["More", "Start on new returns", "Replace", "Next pair", "Undo"] { tab.click(step) }
  expect masthead(tab)[0] == "2,942"
  expect tab.texts(css(".clues li")).filter(clue => clue.starts_with("Same")) != []
}

// These are all the things on the page that know a row by its number.
table Grip  | keys: List<Text>       | shown_by: Str {
  card      | ["alt+n"]              | ".pair-card .forms"
  pairing   | ["down", "alt+w"]      | "[aria-label='Pair by hand'][aria-pressed=true]"
  open_cell | ["down", "enter", "x"] | ".data-grid input"
}

test "the page lets go of a row when other returns take its place, and not before" {
  set_time_limit(120s)
  grip = each(Grip.all)
  tab = open_small_island()
  for key in grip.keys { tab.press(key) }

  var same_returns = saved(tab)
  same_returns.set_form(8, samples.form("Ole Leask", "", "3 Pier Road"))
  tab.store(:local, "census", json.encode(same_returns))
  expect tab.count(css(grip.shown_by)) == 1

  strangers = List.filled_by(9, row => samples.form("Stranger {row}", "", "House {row}"))
  other_returns = json.encode(samples.census_of(strangers))
  tab.store(:local, "census", other_returns)
  expect tab.count(css(grip.shown_by)) == 0
  for key in ["alt+a", "enter"] { tab.press(key) }
  expect tab.stored(:local, "census") == other_returns
}
