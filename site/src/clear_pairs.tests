// Settling the pairs that the forms alone decide.
import test_tabs { css }
import ./test_helpers/islands { open_small_island }
import ./test_helpers/reading { masthead, names }
import ./test_helpers/steps { filter_by }
import ./test_helpers/targets { cell, grid }

with test_tabs

test "settling the clear pairs leaves the doubtful ones, and any with a hidden row" {
  tab = open_small_island()
  filter_by(tab, "District", "Lanthorn")
  expect tab.is_disabled("Settle 0 clear pairs")
  tab.click("Show all")
  tab.click("Settle 1 clear pair")
  expect names(tab, having: ".is-visitor") == ["Margaret Flett"]
  tab.click("Undo")
  expect masthead(tab) == ["9", "0", "9", "3"]
}

test "settling the clear pairs leaves one whose forms disagree with what was said at the door" {
  tab = open_small_island()
  tab.click(cell("Rory Tait", "Nights"))
  tab.paste(grid, "2")
  expect tab.is_visible("This points to B.") and tab.is_enabled("Settle 2 clear pairs")
  tab.click("Send back")
  expect tab.is_visible("This points to A.")
  tab.click(css("button", showing: "clear pair"))
  expect names(tab, having: ".is-visitor") == ["Margaret Flett"]
}
