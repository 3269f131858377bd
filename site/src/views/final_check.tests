import test_tabs { css }
import ../test_helpers/cells { cell, grid }
import ../test_helpers/islands { open_small_island }
import ../test_helpers/reading { masthead }

with test_tabs

test "the survey finds the hidden double, and then agrees with the count" {
  tab = open_small_island()
  for key in ["alt+b", "alt+n", "alt+a", "alt+n", "alt+x"] { tab.press(key) }
  tab.click("Check my count")
  expect tab.texts(css(".survey b")) == ["7", "6"]
    and tab.texts(css("dialog dd")) == ["1", "0", "0"]
  tab.click("Back to the table")

  tab.click(cell("Olaf Leask", "Born"))
  tab.paste(grid, "25 Dec 2005")
  tab.click("Counts at A")
  tab.click("Check my count")
  expect tab.is_visible("Everyone counts, once")

  tab.click("Count new returns")
  expect masthead(tab)[0].size == "3,000".size and masthead(tab)[1] == "0"
  tab.click("Undo")
  expect masthead(tab) == ["9", "3", "6", "0"]
}

test "a total that's right by luck isn't praised" {
  tab = open_small_island()
  for key in ["alt+a", "alt+n", "alt+b", "alt+n", "alt+a"] { tab.press(key) }
  tab.click("Check my count")
  expect tab.texts(css(".survey b")) == ["6", "6"]
    and tab.texts(css("dialog dd")) == ["1", "1", "2"]
  expect tab.is_visible("Not quite there")
}
