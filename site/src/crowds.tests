// Birthdays that many rows share, as when enumerators write 1 January for a day that they don't
// know.
import test_tabs { BrowserTab, css, open_tab, wait }
import ./rules/census { Census, Truth }
import ./rules/forms { Form }
import ./rules/samples { census_of, form }
import ./test_helpers/islands { open_with }
import ./test_helpers/reading { card_households, standing, survey }
import ./test_helpers/steps { check_my_count }
import ./test_helpers/targets { cell, grid }

with test_tabs

const skua_hall = [
  "Mary Aith", "Maud Brown", "Mina Cursiter", "Moira Drever", "Morag Eunson", "Myra Foubister",
  "Nancy Garson", "Netta Harcus", "Nora Isbister", "Olive Johnston", "Orla Kirkness",
  "Patience Leask",
]

// In order of name, everyone at Skua Hall comes between the two Fletts.
fn fletts_and_others(more_noras: Size) -> List<Form> {
  var rows: List<Form> = [
    form("Margaret Flett", "1990-01-01", "1 Kirk Wynd"),
    form("Peggy Flett", "1990-01-01", "3 Pier Road"),
  ]
  for name in skua_hall { rows.push(form(name, "1990-01-01", "Skua Hall")) }
  rows + List.filled(more_noras, form("Nora Isbister", "1990-01-01", "Skua Hall"))
}

fn warnings(tab: BrowserTab) -> List<Text> { tab.texts(css(".pair-card [role=alert]")) }

test "a double is found among 14 or 101 rows that share a birthday, with no warning" {
  more_noras = each(0, 87)
  tab = open_with(census_of(fletts_and_others(more_noras)))
  expect standing(tab) == (14 + more_noras, 1, 1) and warnings(tab) == []
  expect card_households(tab) == ["A 1 Kirk Wynd", "B 3 Pier Road"]
}

const warning = "Doubles may be hidden. "
  + "Too many rows have the birthday 1990-01-01, or one like it, to compare them all."

test "the warning lasts for just as long as a comparison is skipped" {
  set_time_limit(120s)
  tab = open_with(census_of(fletts_and_others(88)))
  expect warnings(tab) == [warning] and not tab.is_visible("Every likely pair is settled.")
  wait(5m)
  tab.type("Search", "Mary Aith")
  for step in [cell("Mary Aith", "Born"), "Pair by hand"] { tab.click(step) }
  expect warnings(tab) == [warning]

  tab.click("Stop pairing")
  tab.paste(grid, "1950-06-07")
  expect standing(tab) == (102, 1, 1) and warnings(tab) == []
  tab.click("Two people")
  expect tab.is_visible("Every likely pair is settled.")
}

fn hint(tab: BrowserTab) -> Text {
  check_my_count(tab)
  text = survey(tab).hint
  tab.click("Back to the table")
  text
}

const crowd_hint =
  "Doubles may be hidden, as too many rows have the birthday 1990-01-01, or one like it."

test "the survey's hint blames the verdicts for a double only if no crowd could have hidden it" {
  set_time_limit(120s)
  more_noras = each(87, 88)
  rows = fletts_and_others(more_noras)
  truths = List.filled_by(rows.size, row => Truth { islander: max(row, 1), lives_here: row > 0 })
  tab = open_with(Census(List.filled_by(rows.size, row => (rows[row], truths[row]))))
  tab.press("alt+x")
  expect standing(tab) == (14 + more_noras, 0, 0)
  expect (hint(tab) == crowd_hint) == (more_noras == 88)
  expect hint(tab).starts_with("Some verdicts are wrong.") == (more_noras == 87)
}

test "a count that's perfect is praised, even in a crowd" {
  tab = open_with(census_of(fletts_and_others(88)))
  expect hint(tab) == "Every islander is counted at the address where they live."
}

fn paste_one_date(tab: BrowserTab) {
  tab.click("Group by None")
  tab.click(cell("Sigurd Mainland", "Born"))
  tab.press("ctrl+shift+down")
  tab.paste(grid, "1990-01-01")
}

test "one date that's pasted down the whole column is warned of, until it's undone" {
  set_time_limit(180s)
  tab = open_tab("/")
  paste_one_date(tab)
  expect warnings(tab) == [warning] and hint(tab) == crowd_hint
  tab.type("Search", "1990-01-01")
  expect tab.is_visible("Edit 2,942 rows")
  tab.click("Undo")
  expect standing(tab) == (2942, 113, 110) and warnings(tab) == []
}

test "with one date down the whole column, 25,000 pairs are planned for, sent out and settled" {
  set_time_limit(180s)
  tab = open_tab("/")
  paste_one_date(tab)
  tab.press("alt+v")
  tab.type("Most doors for each enumerator", "99")
  expect tab.texts(css(".summary"))
    == ["25,106 pairs need a visit. 753 doors are planned, and no pair is left over."]
  for step in ["Send them out", css(".settle button:last-child")] { tab.click(step) }
  expect tab.is_disabled("Settle 0 answered pairs") and standing(tab).1 < 25_267 - 25_106
  tab.click("Undo")
  expect standing(tab).1 == 25_267
}
