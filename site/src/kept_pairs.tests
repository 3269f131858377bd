// A pair that the matcher doesn't suggest, from the time that it's sent back or reopened.
import test_tabs { BrowserTab, css, open_tab }
import ./small_island { headings }
import ./whole_island { pair_by_hand, standing }

with test_tabs

fn pair_the_freyas(tab: BrowserTab) {
  pair_by_hand(tab, "Freya Manson", "27 School Brae", "Petrel Hall")
}

fn statuses(tab: BrowserTab) -> List<Text> { tab.texts(css(".standing")) }

test "a pair that's made by hand and sent back is kept, in one step to undo" {
  set_time_limit(120s)
  tab = open_tab("/")
  expect standing(tab) == (2942, 113, 110)
  pair_the_freyas(tab)
  tab.click("Send back")
  expect statuses(tab) == ["Undecided", "Undecided"]
  expect headings(tab)
    == ["Kirkton 1 listed 1 counted could fall by 1", "Lanthorn 1 listed 1 counted could fall by 1"]
  expect standing(tab) == (2942, 114, 111)

  tab.click("Undo")
  expect standing(tab) == (2942, 113, 110)
  tab.type("Search", "Freya Manson")
  expect statuses(tab) == ["Resident", "Resident"]
  expect tab.count(css(".data-grid td", text: "Once")) == 2

  for step in ["Show all", "Redo", "Next pair"] { tab.click(step) }
  tab.reload()
  expect standing(tab) == (2942, 114, 111)
}
