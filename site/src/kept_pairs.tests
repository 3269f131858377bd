// A pair that the matcher doesn't suggest, from the time that it's sent back or reopened.
import test_tabs { BrowserTab, css, open_tab }
import ./test_helpers/islands { open_small_island }
import ./test_helpers/reading {
  card_households, headings, masthead, names, rows_with, saved, standing,
}
import ./test_helpers/steps { fill_in, filter_by, pair_by_hand, search_and_pick }
import ./test_helpers/targets { cell }

with test_tabs

fn pair_the_freyas(tab: BrowserTab) {
  pair_by_hand(tab, "Freya Manson", "27 School Brae", "Petrel Hall")
}

fn statuses(tab: BrowserTab) -> List<Text> { tab.texts(css(".standing")) }

test "a pair that's made by hand and sent back is kept, in one step to undo" {
  set_time_limit(120s)
  tab = open_tab("/")
  expect standing(tab) == (2942, 113, 110)
  pair_the_freyas(tab)
  tab.click("Send back")
  expect statuses(tab) == ["Undecided", "Undecided"]
  expect headings(tab)
    == ["Kirkton 1 listed 1 counted could fall by 1", "Lanthorn 1 listed 1 counted could fall by 1"]
  expect standing(tab) == (2942, 114, 111)

  tab.click("Undo")
  expect standing(tab) == (2942, 113, 110)
  tab.type("Search", "Freya Manson")
  expect statuses(tab) == ["Resident", "Resident"]
  expect rows_with(tab, "Visit", "Once") == 2

  for step in ["Show all", "Redo", "Next pair"] { tab.click(step) }
  tab.reload()
  expect standing(tab) == (2942, 114, 111)
}

test "looking at two rows keeps nothing, but reopening their verdict does" {
  set_time_limit(120s)
  tab = open_tab("/")
  pair_the_freyas(tab)
  tab.click("Stop pairing")
  expect standing(tab) == (2942, 113, 110) and tab.is_disabled("Undo")
  pair_the_freyas(tab)
  tab.click("Counts at B")
  expect standing(tab) == (2941, 113, 110)
  tab.click("Reopen")
  expect standing(tab) == (2942, 114, 111) and not tab.is_visible("Dismiss")
}

test "a kept pair is listed once while the matcher suggests it too, and stays when it stops" {
  set_time_limit(120s)
  tab = open_tab("/")
  pair_the_freyas(tab)
  tab.click("Send back")
  for (born, clue) in [("2007-04-08", "Same birthday"), ("", "Birthday missing")] {
    tab.type("Search", "Freya Manson")
    fill_in(tab, "Petrel Hall", "Born", born)
    expect tab.is_visible(clue) and standing(tab) == (2942, 114, 111)
  }
}

test "a kept pair follows someone whose row becomes a visitor" {
  set_time_limit(120s)
  tab = open_tab("/")
  for household in ["15 Peat Road", "17 Noust Road"] {
    pair_by_hand(tab, "Yusuf Sinclair", "Fulmar Hall", household)
    tab.click("Send back")
  }

  expect standing(tab) == (2942, 115, 112)
  tab.click("Counts at B")
  expect standing(tab) == (2941, 114, 111)
  search_and_pick(tab, "Yusuf Sinclair", "15 Peat Road")
  expect card_households(tab) == ["A 15 Peat Road", "B 17 Noust Road"]
    and tab.is_disabled("Send back")
  tab.click("Two people")
  expect standing(tab) == (2941, 113, 110)
}

// The ways to be left in doubt about Olaf and Olav, whom the matcher doesn't suggest. They're on
// the card, paired by hand, before the `keys` are pressed.
table Doubt                    | keys: List<Text>   | button: Str {
  sent_back                    | []                 | "Send back"
  sent_back_to_visited_doors   | []                 | "Send back"
  reopened_from_a              | ["alt+a"]          | "Reopen"
  reopened_from_b              | ["alt+b"]          | "Reopen"
  reopened_from_two_people     | ["alt+x"]          | "Reopen"
  reopened_after_a_visit       | ["alt+r", "alt+a"] | "Reopen"
  reopened_once_clues_had_gone | ["alt+a"]          | "Reopen"
}

fn open_before(doubt: Doubt) -> BrowserTab {
  tab = open_small_island()
  if doubt == :sent_back_to_visited_doors {
    for step in ["Edit 9 rows", "Change 9 rows"] { tab.click(step) }
  }

  if doubt == :reopened_once_clues_had_gone { fill_in(tab, "Olaf Leask", "Born", "2005-12-25") }
  for step in [cell("Olaf Leask"), "Pair by hand", cell("Olav Leask")] { tab.click(step) }
  for key in doubt.keys { tab.press(key) }
  if doubt == :reopened_once_clues_had_gone {
    fill_in(tab, "Olaf Leask", "Born", "")
    tab.click(cell("Olav Leask"))
  }

  tab
}

// The Leasks are the fourth undecided pair, and the last in the table.
fn expect_the_leasks_everywhere(tab: BrowserTab) {
  expect masthead(tab) == ["9", "0", "9", "4"]
  expect tab.texts(css(".pair-card h2")) == ["4 undecided pairs"]
  expect headings(tab)[1..] == [
    "Lanthorn 2 listed 2 counted could fall by 2",
    "Quayside 2 listed 2 counted could fall by 2",
  ]
  expect tab.count(css(".thread")) == 4
  expect tab.texts(css(".chart .count")) == ["0", "2 to 5", "0 to 2", "0", "0 to 2", "0", "0"]

  for (from, step) in [("John Muir", "Next pair"), ("Margaret Flett", "Previous pair")] {
    tab.click(cell(from))
    tab.click(step)
    expect card_households(tab) == ["A Skua Hall", "B 3 Pier Road"]
  }

  filter_by(tab, "Status", "Resident")
  expect names(tab) == ["Inga Flett"]
  for step in ["Show all", "Group by Likely doubles"] { tab.click(step) }
  expect headings(tab)[3] == "4. Olaf Leask 2 listed 2 counted could fall by 1"
}

test "however a doubt is raised, it's one step, and then shows wherever an undecided pair does" {
  set_time_limit(180s)
  doubt = each(Doubt.all)
  tab = open_before(doubt)
  before = tab.stored(:local, "census")
  tab.click(doubt.button)
  tab.click("Undo")
  expect tab.stored(:local, "census") == before
  tab.click("Redo")

  for born in ["2005-12-25", "1950-01-01"] { fill_in(tab, "Olaf Leask", "Born", born) }
  tab.reload()
  expect_the_leasks_everywhere(tab)
}

test "a verdict in a save from before pairs were kept is kept when it's reopened" {
  tab = open_before(each(Doubt.reopened_from_a, :reopened_from_two_people))
  (older, some(_)) = (tab.stored(:local, "census") else "").cut_text(`,"followers"`) else {
    panic("a save ends with its followers and its kept pairs")
  }

  tab.store(:local, "census", "{older}}}")
  tab.reload()
  for step in [cell("Olav Leask"), "Reopen"] { tab.click(step) }
  expect masthead(tab) == ["9", "0", "9", "4"]
}

test "the key for Reopen doesn't keep a pair that has no verdict" {
  tab = open_before(:sent_back)
  tab.press("alt+o")
  expect masthead(tab) == ["9", "0", "9", "3"] and tab.is_disabled("Undo")
}

test "a pair that the matcher suggests isn't kept, and goes when its clues are corrected" {
  tab = open_small_island()
  for key in ["alt+r", "alt+x", "alt+o"] { tab.press(key) }
  fill_in(tab, "Peggy Flett", "Born", "1950-01-01")
  expect masthead(tab) == ["9", "0", "9", "2"]
}

test "new returns have no kept pairs, and Undo brings back the old ones" {
  set_time_limit(120s)
  tab = open_before(:sent_back)
  for step in ["Send back", "More", "Start on new returns", "Replace"] { tab.click(step) }
  expect saved(tab).people.kept == []
  tab.click("Undo")
  expect masthead(tab) == ["9", "0", "9", "4"]
}
