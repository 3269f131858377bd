// Settling the pairs that second visits have answered, from the plan to the count.
import json
import test_tabs { BrowserTab, css, open_tab }
import ./rules/people { Pair }
import ./test_helpers/islands { open_small_island }
import ./test_helpers/reading {
  card_households, column, masthead, messages, names, saved, standing,
}
import ./test_helpers/steps { filter_by, pair_by_hand, search_and_pick }

with test_tabs

fn counts_at(tab: BrowserTab, name: Str, household: Str) -> Text {
  census = saved(tab)
  row = census.forms.find_where(form => form.name == name and form.household == household)
  census.forms[census.people.home(row else panic("{name} isn't at {household}"))].household
}

test "the answers to a plan are settled in one step to undo" {
  set_time_limit(120s)
  tab = open_tab("/")
  expect tab.is_disabled("Settle 0 answered pairs")
  for step in ["Settle 76 clear pairs", "Plan visits", "Send them out"] { tab.click(step) }
  tab.click("Settle 30 answered pairs")
  expect tab.is_visible("Gave 29 verdicts from the second visits.")
  expect standing(tab) == (2847, 7, 5) and tab.is_disabled("Settle 0 answered pairs")
  expect counts_at(tab, "Eilidh Umphray", "8 Mill Burn") == "Fulmar Hall"
  search_and_pick(tab, "Eilidh Umphray", "9 Shore Street")
  expect card_households(tab) == ["A Fulmar Hall", "B 9 Shore Street"]
  expect tab.count(css(".ruling")) == 1 and tab.count(css(".ruling.settled")) == 0

  tab.click("Undo")
  expect standing(tab) == (2866, 37, 34)
  tab.click("Undo")
  expect saved(tab).forms.all(form => form.visit == :once) and standing(tab) == (2866, 37, 34)
}

test "under a filter, a pair is settled only if both of its rows match" {
  set_time_limit(120s)
  tab = open_tab("/")
  tab.click("Settle 76 clear pairs")
  filter_by(tab, "Enumerator", "Ben Learmonth")
  for step in ["Plan visits", "Send them out"] { tab.click(step) }
  expect tab.is_visible("Marked 6 rows as Sent back.")
  tab.click("Settle 1 answered pair")
  expect tab.is_visible("Gave 1 verdict from the second visits.")
    and standing(tab) == (2865, 36, 33)
  tab.click("Settle 5 answered pairs")
  expect tab.is_visible("Gave 5 verdicts from the second visits.")
    and standing(tab) == (2862, 31, 28)
}

test "a kept pair is planned for, and its answer is settled after a reload" {
  set_time_limit(120s)
  tab = open_tab("/")
  pair_by_hand(tab, "Freya Manson", "27 School Brae", "Petrel Hall")
  for step in ["Counts at B", "Reopen", "Show all", "Plan visits"] { tab.click(step) }
  expect tab.texts(css(".summary"))[0].starts_with("30 pairs need a visit.")
  tab.click("Close")
  tab.type("Search", "Freya Manson")
  tab.click("Plan visits")
  expect tab.texts(css(".call-sheet :is(h3, h4)")) == ["Ben Learmonth 1 door", "27 School Brae"]
  tab.click("Send them out")
  expect column(tab, "Household") == ["27 School Brae", "Petrel Hall"]
  expect column(tab, "Visit") == ["Sent back", "Once"]

  tab.reload()
  tab.click("Settle 1 answered pair")
  expect tab.is_visible("Gave 1 verdict from the second visits.")
  expect counts_at(tab, "Freya Manson", "27 School Brae") == "Petrel Hall"
  expect standing(tab) == (2941, 113, 110)
}

test "with every row sent back, all is settled, and two who were ruled different stay so" {
  set_time_limit(120s)
  tab = open_tab("/")
  pair_by_hand(tab, "Alice Marwick", "23 Mill Burn", "13 Broch Lane")
  for step in ["Two people", "Show all", "Edit 2,942 rows", "Change 2,942 rows"] { tab.click(step) }
  tab.click("Settle 112 answered pairs")
  expect tab.is_visible("Gave 109 verdicts from the second visits.")
    and standing(tab) == (2843, 0, 0)
  expect counts_at(tab, "Alice Marwick", "23 Mill Burn") == "Fulmar Hall"
  expect counts_at(tab, "Alice Marwick", "13 Broch Lane") == "13 Broch Lane"
  tab.click("Undo")
  expect standing(tab) == (2942, 112, 109)
}

test "a pair that was sent back from its card is settled by keyboard, under a filter on Status" {
  tab = open_small_island()
  filter_by(tab, "Status", "Undecided")
  for key in ["alt+n", "alt+r", "alt+n", "alt+r", "ctrl+k"] { tab.press(key) }
  tab.type(css("dialog input"), "settle the answered")
  tab.press("enter")
  expect masthead(tab) == ["9", "1", "8", "1"] and names(tab) == ["Margaret Flett", "Peggy Flett"]
}

test "a tab that has missed another's work settles nothing, and says no verdicts were given" {
  tab = open_small_island()
  tab.press("alt+r")
  var other = saved(tab)
  other.decide(Pair { a: 1, b: 5 }, :two_people)
  tab.store(:local, "census", json.encode(other), is_heard: false)
  tab.click("Settle 1 answered pair")
  expect saved(tab) == other and messages(tab).size == 1
  expect messages(tab)[0].starts_with("Another tab has changed the census.")
}
