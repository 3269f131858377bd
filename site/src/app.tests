// The page as a whole.
import test_tabs { css, open_tab }
import ./test_helpers/islands { open_small_island }
import ./test_helpers/reading { masthead, messages, standing, survey }
import ./test_helpers/steps { type_in_the_margins }

with test_tabs

test "a first visit shows the whole island" {
  // The stories make 109 rows look like doubles, and one more pair is alike by chance.
  expect masthead(open_tab("/")) == ["2,942", "0", "2,942", "110"]
}

test "the page survives random use" {
  set_time_limit(120s)
  open_small_island().run_random_steps(80)
}

test "README.md's example runs as shown" {
  set_time_limit(240s)
  tab = open_tab("/")
  expect standing(tab) == (2942, 113, 110)
  tab.click("Settle 76 clear pairs")
  expect standing(tab) == (2866, 37, 34)

  tab.click("Plan visits")
  expect tab.is_visible("29 pairs need a visit. 24 doors are planned, and no pair is left over.")
  for step in ["Download", "Send them out"] { tab.click(step) }
  expect messages(tab).has("Marked 29 rows as Sent back.") and tab.downloads().size == 1
  tab.click("Settle 30 answered pairs")
  expect messages(tab).has("Gave 29 verdicts from the second visits.")
  expect standing(tab) == (2847, 7, 5)
  tab.click("Settle 1 clear pair")
  expect standing(tab) == (2846, 6, 4)

  for at, (name, letter) in [
    ("Alice Marwick", "B"), ("Inga Louttit", "B"), ("Alice Marwick", "A"), ("Inga Louttit", "A"),
  ] {
    if at > 0 { tab.click("Next pair") }
    expect tab.texts(css(".side-a dd"))[0] == name and tab.is_visible("This points to {letter}.")
    tab.click("Counts at {letter}")
  }

  expect standing(tab) == (2842, 0, 0)
  tab.click("Check my count")
  expect survey(tab).title == "Not quite there" and survey(tab).counts == ["2,842", "2,838"]
  expect survey(tab).errors == ["4", "0", "0"] and survey(tab).hint.contains("margin")
  tab.click("Back to the table")

  type_in_the_margins(tab)
  for step in ["Show all", "Settle 4 clear pairs", "Check my count"] { tab.click(step) }
  expect survey(tab).title == "Everyone counts, once" and survey(tab).counts == ["2,838", "2,838"]
}
