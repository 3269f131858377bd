// A pair that the matcher doesn't suggest, from the time that it's sent back or reopened.
import test_tabs { BrowserTab, css, open_tab }
import ./small_island { cell, filter_by, headings, masthead, names, open_small_island }
import ./whole_island { pair_by_hand, standing }

with test_tabs

fn pair_the_freyas(tab: BrowserTab) {
  pair_by_hand(tab, "Freya Manson", "27 School Brae", "Petrel Hall")
}

fn statuses(tab: BrowserTab) -> List<Text> { tab.texts(css(".standing")) }

test "a pair that's made by hand and sent back is kept, in one step to undo" {
  set_time_limit(120s)
  tab = open_tab("/")
  expect standing(tab) == (2942, 113, 110)
  pair_the_freyas(tab)
  tab.click("Send back")
  expect statuses(tab) == ["Undecided", "Undecided"]
  expect headings(tab)
    == ["Kirkton 1 listed 1 counted could fall by 1", "Lanthorn 1 listed 1 counted could fall by 1"]
  expect standing(tab) == (2942, 114, 111)

  tab.click("Undo")
  expect standing(tab) == (2942, 113, 110)
  tab.type("Search", "Freya Manson")
  expect statuses(tab) == ["Resident", "Resident"]
  expect tab.count(css(".data-grid td", text: "Once")) == 2

  for step in ["Show all", "Redo", "Next pair"] { tab.click(step) }
  tab.reload()
  expect standing(tab) == (2942, 114, 111)
}

// The ways to be left in doubt about Olaf and Olav, whom the matcher doesn't suggest. They're on
// the card, paired by hand, before the `keys` are pressed.
table Doubt                    | keys: List<Text>   | button: Str {
  sent_back                    | []                 | "Send back"
  sent_back_to_visited_doors   | []                 | "Send back"
  reopened_from_a              | ["alt+a"]          | "Reopen"
  reopened_from_b              | ["alt+b"]          | "Reopen"
  reopened_from_two_people     | ["alt+x"]          | "Reopen"
  reopened_after_a_visit       | ["alt+r", "alt+a"] | "Reopen"
  reopened_once_clues_had_gone | ["alt+a"]          | "Reopen"
}

fn type_olafs_birthday(tab: BrowserTab, born: Str) {
  tab.click(cell("Olaf Leask"))
  for key in ["right", "right", "enter"] { tab.press(key) }
  tab.type(css(".data-grid input"), born)
  tab.press("enter")
}

fn open_before(doubt: Doubt) -> BrowserTab {
  tab = open_small_island()
  if doubt == :sent_back_to_visited_doors {
    for step in ["Edit 9 rows", "Change 9 rows"] { tab.click(step) }
  }

  if doubt == :reopened_once_clues_had_gone { type_olafs_birthday(tab, "2005-12-25") }
  for step in [cell("Olaf Leask"), "Pair by hand", cell("Olav Leask")] { tab.click(step) }
  for key in doubt.keys { tab.press(key) }
  if doubt == :reopened_once_clues_had_gone {
    type_olafs_birthday(tab, "")
    tab.click(cell("Olav Leask"))
  }

  tab
}

// The Leasks are the fourth undecided pair, and the last in the table.
fn expect_the_leasks_everywhere(tab: BrowserTab) {
  expect masthead(tab) == ["9", "0", "9", "4"]
  expect tab.texts(css(".pair-card h2")) == ["4 undecided pairs"]
  expect headings(tab)[1..] == [
    "Lanthorn 2 listed 2 counted could fall by 2",
    "Quayside 2 listed 2 counted could fall by 2",
  ]
  expect tab.count(css(".thread")) == 4
  expect tab.texts(css(".chart .count")) == ["0", "2 to 5", "0 to 2", "0", "0 to 2", "0", "0"]

  for (from, step) in [("John Muir", "Next pair"), ("Margaret Flett", "Previous pair")] {
    tab.click(cell(from))
    tab.click(step)
    expect tab.texts(css(".pair-card h3")) == ["A Skua Hall", "B 3 Pier Road"]
  }

  filter_by(tab, "Status", "Resident")
  expect names(tab) == ["Inga Flett"]
  for step in ["Show all", "Group by Likely doubles"] { tab.click(step) }
  expect headings(tab)[3] == "4. Olaf Leask 2 listed 2 counted could fall by 1"
}

test "however a doubt is raised, it's one step, and then shows wherever an undecided pair does" {
  set_time_limit(180s)
  doubt = each(Doubt.all)
  tab = open_before(doubt)
  before = tab.stored(:local, "census")
  tab.click(doubt.button)
  tab.click("Undo")
  expect tab.stored(:local, "census") == before
  tab.click("Redo")

  for born in ["2005-12-25", "1950-01-01"] { type_olafs_birthday(tab, born) }
  tab.reload()
  expect_the_leasks_everywhere(tab)
}
