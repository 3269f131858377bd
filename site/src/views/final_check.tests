import test_tabs { css, open_tab }
import ../test_helpers/cells { cell, grid }
import ../test_helpers/islands { open_small_island }
import ../test_helpers/reading { masthead }

with test_tabs

test "the survey finds the hidden double, and then agrees with the count" {
  tab = open_small_island()
  for key in ["alt+b", "alt+n", "alt+a", "alt+n", "alt+x"] { tab.press(key) }
  tab.click("Check my count")
  expect tab.texts(css(".survey b")) == ["7", "6"]
    and tab.texts(css("dialog dd")) == ["1", "0", "0"]
  tab.click("Back to the table")

  tab.click(cell("Olaf Leask", "Born"))
  tab.paste(grid, "25 Dec 2005")
  tab.click("Counts at A")
  tab.click("Check my count")
  expect tab.is_visible("Everyone counts, once")

  tab.click("Count new returns")
  expect masthead(tab)[0].size == "3,000".size and masthead(tab)[1] == "0"
  tab.click("Undo")
  expect masthead(tab) == ["9", "3", "6", "0"]
}

test "a total that's right by luck isn't praised" {
  tab = open_small_island()
  for key in ["alt+a", "alt+n", "alt+b", "alt+n", "alt+a"] { tab.press(key) }
  tab.click("Check my count")
  expect tab.texts(css(".survey b")) == ["6", "6"]
    and tab.texts(css("dialog dd")) == ["1", "1", "2"]
  expect tab.is_visible("Not quite there")
}

test "the download has the matching rows, and where each counts" {
  tab = open_small_island()
  tab.click("Counts at B")
  tab.type("Search", "margaret")
  tab.click("More")
  tab.click("Download the matching rows")
  lines = tab.downloads()[0].text().replace(`"`, "").lines()
  expect lines.size == 2 and lines[0].ends_with("Visit,Note,Counts at")
  expect lines[1]
    == "Margaret Flett,Visitor,2006-03-11,F,1 Kirk Wynd,Kirkton,Child,2,Yes,Ada Moar,Once,,Skua Hall"
}

test "new returns replace the work only once that's confirmed" {
  tab = open_small_island()
  for answer in ["Cancel", "Replace"] {
    expect masthead(tab)[0] == "9"
    tab.click("More")
    tab.click("Start on new returns")
    tab.click(answer)
  }

  expect masthead(tab)[0] != "9"
}

test "once new returns are undone, the card doesn't pair two strangers" {
  set_time_limit(180s)
  tab = open_tab("/")
  for step in ["More", "Start on new returns", "Replace", "Next pair", "Undo"] { tab.click(step) }
  expect masthead(tab)[0] == "2,942"
  expect tab.texts(css(".clues li")).filter(clue => clue.starts_with("Same")) != []
}
