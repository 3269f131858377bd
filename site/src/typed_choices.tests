// Typing in a column that has choices.
import test_tabs { css, open_tab, wait }
import ./state/columns
import ./test_helpers/islands { open_small_island }
import ./test_helpers/reading { changes, headings, news, saved }
import ./test_helpers/steps { correct, type_keys }
import ./test_helpers/targets { cell, editor }

with test_tabs

test "what's typed in Listed as saves the first choice that starts with it" {
  set_time_limit(120s)
  tab = open_tab("/")
  for (typed, choice) in [
    ("Crew", "Crew"), ("patient", "Patient"), ("Child", "Child"), ("Cr", "Crew"), ("P", "Partner"),
  ] {
    correct(tab, "Sigurd Mainland", "Listed as", typed)
    expect changes(tab) == ["Sigurd Mainland, Listed as: {choice}"]
  }

  tab.click(cell("Sigurd Mainland", "Listed as"))
  tab.press("C")
  wait(2s)
  type_keys(tab, "r", then: ["enter"])
  expect changes(tab) == ["Sigurd Mainland, Listed as: Crew"]
}

test "each enumerator's name saves that enumerator" {
  set_time_limit(180s)
  tab = open_tab("/")
  expect columns.enumerators.size == 10
  for enumerator in columns.enumerators {
    correct(tab, "Sigurd Mainland", "Enumerator", enumerator.label)
    expect saved(tab).forms[0].enumerator == enumerator.label
  }
}

test "a district that isn't one is refused with a sentence, and one that is moves the household" {
  set_time_limit(120s)
  tab = open_tab("/")
  correct(tab, "Sigurd Mainland", "District", "Sandwick")
  expect news(tab)
    == "District: This isn't one of the choices. Type the start of Fellside, Kirkton, Lanthorn, "
      + "Norwick, Quayside, Sandgarth or Westing, or press Escape."
  tab.press("escape")
  expect changes(tab) == [] and tab.is_disabled("Undo") and news(tab) == ""

  correct(tab, "Sigurd Mainland", "District", "Sandgarth")
  expect changes(tab).size == 6
  expect changes(tab).all(change => change.ends_with("Mainland, District: Sandgarth"))
  tab.click("Fold all")
  expect headings(tab).any(heading => heading.starts_with("Fellside 247 listed"))
  expect headings(tab).any(heading => heading.starts_with("Sandgarth 350 listed"))
}

// Every column that has choices. `refused` has near misses, and the names that a save uses.
table Chooser | column: Str    | refused: List<Text> {
  sex         | "Sex"          | ["X", "female"]
  district    | "District"     | ["Kirktons", "irk"]
  role        | "Listed as"    | ["Cp", "7"]
  was_here    | "On the night" | ["true", "false"]
  enumerator  | "Enumerator"   | ["Moar", "Ada B"]
  visit       | "Visit"        | ["sent_back", "Sentb"]
}

test "in every column, each choice that's typed in full is saved, and other text is refused" {
  set_time_limit(180s)
  chooser = each(Chooser.all)
  tab = open_small_island()
  inga = cell("Inga Flett", chooser.column)
  tab.double_click(inga)
  choices = tab.texts(css(".data-grid option"))
  tab.press("escape")
  expect choices.size >= 2

  // The cell is opened by the first letter, by Enter and by a double click, in turn.
  for at, choice in choices.reversed() + choices[1..2] {
    if at % 3 == 2 { tab.double_click(inga) } else { tab.click(inga) }
    if at % 3 == 1 { tab.press("enter") }
    type_keys(tab, if at % 2 == 0 { choice.lower_ascii() } else { choice.upper_ascii() })
    tab.press("tab")
    expect tab.count(editor) == 0 and tab.texts(inga) == [choice]
  }

  before = saved(tab)
  for text in chooser.refused {
    tab.click(inga)
    type_keys(tab, text, then: ["enter"])
    expect news(tab).starts_with("{chooser.column}: This isn't one of the choices.")
    tab.click(cell("Margaret Flett"))
    expect changes(tab, before) == []
  }
}

test "Backspace takes back a letter, and the list still picks, after which typing starts afresh" {
  set_time_limit(120s)
  tab = open_small_island()
  margaret = cell("Margaret Flett", "Listed as")
  for (keys, choice) in [
    (["C", "r", "x", "enter", "backspace"], "Crew"),
    (["L", "backspace", "backspace"], "Crew"),
    (["enter", "up"], "Student"),
    (["P", "down"], "Child"),
    (["X", "down"], "Head"),
    (["P", "down", "L"], "Lodger"),
    (["C", "escape", "R"], "Relative"),
    (["P", "shift", "alt+x", "a", "t"], "Patient"),
  ] {
    tab.click(margaret)
    for key in keys + ["enter"] { tab.press(key) }
    expect tab.texts(margaret) == [choice]
  }
}
