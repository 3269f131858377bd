// What a cell accepts, and what a correction changes.
import test_tabs { open_blank_tab, open_tab }
import ./test_helpers/islands { open_small_island }
import ./test_helpers/reading { changes, headings, masthead, messages, names, news, standing }
import ./test_helpers/steps { correct, fill_in, type_keys }
import ./test_helpers/targets { cell, editor, grid }

with test_tabs

test "a birthday that's typed in uncovers a double, and can be undone" {
  tab = open_small_island()
  fill_in(tab, "Olaf Leask", "Born", "2005-12-25")
  expect masthead(tab) == ["9", "0", "9", "4"]
  tab.click("Undo")
  expect masthead(tab) == ["9", "0", "9", "3"]
  tab.click("Redo")
  tab.reload()
  expect names(tab, having: ".is-resident") == ["Inga Flett"]
}

test "a cell refuses what it can't hold" {
  tab = open_small_island()
  tab.double_click(cell("Rory Tait", "Nights"))
  tab.type(editor, "8")
  tab.press("enter")
  expect tab.screen().contains("from 0 to 7")
  tab.press("escape")
  tab.click(cell("Inga Flett"))
  tab.press("delete")
  expect names(tab)[0] == "Inga Flett" and tab.is_disabled("Undo")
}

test "a household that's typed with a stray space joins the one of that name" {
  tab = open_small_island()
  fill_in(tab, "Inga Flett", "Household", "Skua Hall ")
  tab.click("Group by Household")
  expect headings(tab)[3..] == ["Skua Hall 3 listed 3 counted could fall by 1"]
}

test "a household with a doubled or no-break space joins the one that looks the same" {
  set_time_limit(120s)
  typed = each("Skua  Hall", "Skua\u{a0}Hall\u{a0}")
  tab = open_small_island()
  tab.click(cell("Inga Flett", "Household"))
  tab.paste(grid, typed)

  tab.type("Search", "jock")
  tab.click("Edit 1 row")
  tab.type("Column", "Household")
  tab.type("New value", typed)
  for step in ["Change 1 row", "Show all", "Group by Household"] { tab.click(step) }
  expect headings(tab)[3..] == ["Skua Hall 4 listed 4 counted could fall by 2"]
}

test "a birthday has to be between 1900 and census night" {
  set_time_limit(120s)
  tab = open_tab("/")
  for born in ["2026-10-19", "1899-12-31"] {
    correct(tab, "Sigurd Mainland", "Born", born)
    expect news(tab) == "Born: must be between 1900 and census night" and changes(tab) == []
    tab.press("escape")
  }

  correct(tab, "Sigurd Mainland", "Born", "2026-10-18")
  expect changes(tab) == ["Sigurd Mainland, Born: 2026-10-18"]
}

test "a date with slashes is read by the browser's language" {
  set_time_limit(120s)
  (language, born) = each(("en-US", "2007-04-08"), ("en-GB", "2007-08-04"))
  tab = open_blank_tab()
  tab.set_language(language)
  tab.visit("/")
  correct(tab, "Sigurd Mainland", "Born", "04/08/2007")
  expect changes(tab) == ["Sigurd Mainland, Born: {born}"]
}

test "giving a row its double's household removes their pair, with no message, until it's undone" {
  set_time_limit(120s)
  tab = open_tab("/")
  correct(tab, "Rognvald Mainland", "Household", "31 Cliff Road")
  expect messages(tab) == [] and standing(tab) == (2942, 112, 109)
  tab.press("ctrl+z")
  expect standing(tab) == (2942, 113, 110)
}

test "Down doesn't leave an open cell" {
  tab = open_small_island()
  tab.click(cell("Inga Flett"))
  type_keys(tab, "Al", then: ["down"])
  type_keys(tab, "Bo", then: ["enter"])
  expect names(tab)[..2] == ["AlBo", "Margaret Flett"]
}
