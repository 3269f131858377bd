// What she's told when a verdict splits someone who was confirmed on several forms.
import test_tabs { BrowserTab, css, open_tab }
import ./whole_island { go_to, standing }

with test_tabs

fn messages(tab: BrowserTab) -> List<Text> { tab.texts(css("[data-kind] > :first-child")) }

test "splitting someone who is on three forms says how each row now stands" {
  set_time_limit(120s)
  tab = open_tab("/")
  go_to(tab, "Alice Marwick", "23 Mill Burn")
  for step in ["Counts at B", "Next pair", "Counts at B"] { tab.click(step) }
  expect standing(tab).0 == 2940 and messages(tab) == []

  go_to(tab, "Alice Marwick", "23 Mill Burn")
  tab.click(each("Two people", "Reopen"))
  expect messages(tab) == [
    "Those 3 forms now count as two people. One counts at 23 Mill Burn. "
      + "The other counts at 13 Broch Lane, and is a visitor at Fulmar Hall.",
  ]
  expect standing(tab).0 == 2941
  tab.click("Undo")
  expect standing(tab).0 == 2940
}
