import test_tabs { open_tab }
import ../test_helpers/islands { open_small_island }
import ../test_helpers/reading { masthead, messages, survey }
import ../test_helpers/steps { check_my_count, type_in_the_margins }
import ../test_helpers/targets { cell, grid }

with test_tabs

test "the survey finds the hidden double, and then agrees with the count" {
  tab = open_small_island()
  for key in ["alt+b", "alt+n", "alt+a", "alt+n", "alt+x"] { tab.press(key) }
  tab.click("Check my count")
  expect survey(tab).counts == ["7", "6"] and survey(tab).errors == ["1", "0", "0"]
  tab.click("Back to the table")

  tab.click(cell("Olaf Leask", "Born"))
  tab.paste(grid, "25 Dec 2005")
  tab.click("Counts at A")
  tab.click("Check my count")
  expect tab.is_visible("Everyone counts, once")

  tab.click("Count new returns")
  expect masthead(tab)[0].size == "3,000".size and masthead(tab)[1] == "0"
  tab.click("Undo")
  expect masthead(tab) == ["9", "3", "6", "0"]
}

test "a total that's right by luck isn't praised" {
  tab = open_small_island()
  for key in ["alt+a", "alt+n", "alt+b", "alt+n", "alt+a"] { tab.press(key) }
  tab.click("Check my count")
  expect survey(tab).counts == ["6", "6"] and survey(tab).errors == ["1", "1", "2"]
  expect tab.is_visible("Not quite there")
}

test "before any work, the survey finds 104 counted again, and blames the undecided pairs" {
  set_time_limit(120s)
  tab = open_tab("/")
  check_my_count(tab)
  found = survey(tab)
  expect found.title == "Not quite there" and found.counts == ["2,942", "2,838"]
  expect found.errors == ["104", "0", "0"]
  expect found.hint == "Both rows of an undecided pair still count."
}

test "with every row sent back and the margins typed in, everyone counts once" {
  set_time_limit(240s)
  tab = open_tab("/")
  for step in ["Edit 2,942 rows", "Change 2,942 rows", "Settle 113 answered pairs"] {
    tab.click(step)
  }

  expect messages(tab).has("Gave 110 verdicts from the second visits.")
  check_my_count(tab)
  expect survey(tab).counts == ["2,842", "2,838"] and survey(tab).errors == ["4", "0", "0"]
  expect survey(tab).hint
    == "A row with no birthday can't be matched. Search for “margin”, and type in the dates."
  tab.click("Back to the table")

  type_in_the_margins(tab)
  for step in ["Show all", "Settle 4 answered pairs"] { tab.click(step) }
  expect masthead(tab)[2] == "2,838"
  check_my_count(tab)
  expect survey(tab).title == "Everyone counts, once"
}
