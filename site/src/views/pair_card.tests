import test_tabs { BrowserTab, css, open_tab }
import ../rules/people { People }
import ../test_helpers/islands { open_small_island }
import ../test_helpers/reading { card_households, headings, masthead, names, rows_with, saved }
import ../test_helpers/targets { cell, cursor_cell, editor, grid }

with test_tabs

fn ruling(tab: BrowserTab) -> Text { tab.texts(css(".ruling p")).join("") }

test "the student counts at the hall, and stays at home as a visitor" {
  tab = open_small_island()
  expect tab.texts(css(".side-b dd"))
    == ["Peggy Flett", "2006-03-11", "Lanthorn", "Student", "5", "Yes", "—"]
  expect tab.texts(css(".clues li")) == ["Pet name", "Same surname", "Same birthday"]
  expect ruling(tab) == "This points to B. A student counts at their term-time address."

  tab.click("Counts at B")
  expect ruling(tab) == "Counted at Skua Hall. The other row stays, as a visitor."
  expect names(tab, having: ".is-visitor") == ["Margaret Flett"]
  expect masthead(tab) == ["9", "1", "8", "2"]
  expect headings(tab) == [
    "Kirkton 5 listed 4 counted could fall by 2",
    "Lanthorn 2 listed 2 counted can't move",
    "Quayside 2 listed 2 counted could fall by 1",
  ]
}

test "a verdict can be changed, reopened and undone" {
  tab = open_small_island()
  tab.click("Counts at B")
  tab.click("Counts at A")
  expect names(tab, having: ".is-visitor") == ["Peggy Flett"]
  tab.click("Two people")
  expect masthead(tab) == ["9", "0", "9", "2"]
  tab.click("Reopen")
  expect masthead(tab) == ["9", "0", "9", "3"]
  tab.click("Undo")
  expect ruling(tab) == "Settled as two people. They both count."
}

test "the card follows the cursor, and a second visit tells the cousins apart" {
  tab = open_small_island()
  tab.click(cell("Jock Muir"))
  expect card_households(tab) == ["A 2 Market Street", "B 3 Pier Road"]
  expect ruling(tab).starts_with("Worth a second visit.") and tab.count(css("blockquote")) == 0
  tab.click("Send back")
  expect ruling(tab).starts_with("This points to two people.") and tab.count(css("blockquote")) == 2
  expect rows_with(tab, "Visit", "Sent back") == 2
}

test "Next unfolds a group to reach its pair" {
  tab = open_small_island()
  tab.click("Fold all")
  tab.click("Next pair")
  expect card_households(tab) == ["A 1 Kirk Wynd", "B 2 Market Street"]
  expect tab.texts(cursor_cell) == ["Rory Tait"]
}

test "Previous goes round to the last pair, and Next to the first" {
  set_time_limit(120s)
  tab = open_tab("/")
  tab.press("alt+p")
  expect tab.texts(css(".side-a dd"))[0] == "Hazel Kirkness"
  expect card_households(tab) == ["A 23 Cliff Road", "B 14 West Crofts"]
  tab.press("alt+n")
  expect tab.texts(css(".side-a dd"))[0] == "Rognvald Mainland"
  expect card_households(tab) == ["A 1 Peat Road", "B 31 Cliff Road"]
}

test "a second click doesn't settle the next pair when the first is filtered away" {
  tab = open_small_island()
  tab.type("Search", "undecided")
  tab.click(cell("Margaret Flett"))
  tab.click("Counts at B")
  tab.click("Counts at B")
  expect masthead(tab) == ["9", "1", "8", "2"]
  tab.click("Next pair")
  expect card_households(tab) == ["A 1 Kirk Wynd", "B 2 Market Street"]
}

test "a double that the clues missed can be paired by hand, across a search" {
  tab = open_small_island()
  tab.click(cell("Olaf Leask"))
  tab.click("Pair by hand")
  expect card_households(tab) == []
  tab.press("alt+a")
  tab.type("Search", "olav")
  tab.click(cell("Olav Leask"))
  expect card_households(tab) == ["A Skua Hall", "B 3 Pier Road"] and tab.is_disabled("Undo")
  tab.click("Counts at A")
  expect names(tab, having: ".is-visitor") == ["Olav Leask"]
  expect masthead(tab) == ["9", "1", "8", "3"] and not tab.is_visible("Stop pairing")
}

test "pairing that's given up leaves the card as it was" {
  tab = open_small_island()
  tab.click(cell("Olaf Leask"))
  tab.press("alt+w")
  tab.click(cell("Olav Leask"))
  tab.click("Stop pairing")
  expect card_households(tab) == ["A 1 Kirk Wynd", "B Skua Hall"] and tab.is_disabled("Undo")
}

test "a filter puts away a pair that it hides" {
  tab = open_small_island()
  tab.click(cell("Peggy Flett"))
  tab.type("Search", "jock")
  expect card_households(tab) == ["A 2 Market Street", "B 3 Pier Road"]
  expect tab.texts(css(".pair-card h2")) == ["1 undecided pair in this filter"]
  tab.type("Search", "inga")
  tab.press("alt+a")
  expect card_households(tab) == [] and tab.is_disabled("Undo")
}

test "someone on three forms counts once, and the card says that there's a third" {
  tab = open_small_island()
  tab.click(cell("Olav Leask"))
  tab.paste(grid, "Margaret Flett")
  tab.click(cell("2005-12-25", "Born"))
  tab.paste(grid, "2006-03-11")
  expect masthead(tab) == ["9", "0", "9", "4"] and tab.is_visible("On another form too")
  tab.click("Counts at B")
  tab.click(cell("Peggy Flett"))
  expect card_households(tab) == ["A Skua Hall", "B 3 Pier Road"]
  tab.click("Counts at A")
  tab.click("Group by Likely doubles")
  expect headings(tab)[0] == "1. Margaret Flett 3 listed 1 counted can't move"
  expect names(tab, having: ".is-visitor") == ["Margaret Flett", "Margaret Flett"]
}

test "a third form that turns out to be someone else leaves the first two as one person" {
  tab = open_small_island()
  tab.click("Counts at B")
  tab.click(cell("Peggy Flett"))
  tab.click("Pair by hand")
  tab.click(cell("Inga Flett"))
  tab.click("Counts at A")
  expect names(tab, having: ".is-visitor") == ["Margaret Flett", "Peggy Flett"]

  tab.reload()
  tab.click(cell("Peggy Flett"))
  tab.click(each("Reopen", "Two people"))
  tab.click(cell("Margaret Flett"))
  expect ruling(tab) == "Counted at Skua Hall. The other row stays, as a visitor."
}

test "the note on the cursor's row shows beside the table" {
  tab = open_small_island()
  tab.click(cell("Olaf Leask"))
  expect tab.texts(css(".cursor-note")) == []
  tab.press("end")
  tab.paste(grid, "Born at Christmas")
  tab.press("home")
  expect tab.texts(css(".cursor-note")) == ["Note on Olaf Leask. Born at Christmas"]
}

test "calling a pair two people for a second time isn't a step to undo" {
  tab = open_small_island()
  for key in ["alt+x", "alt+n", "alt+x"] { tab.press(key) }
  tab.click(cell("Peggy Flett"))
  tab.click("Two people")
  expect masthead(tab) == ["9", "0", "9", "1"]
  tab.click("Undo")
  expect masthead(tab) == ["9", "0", "9", "2"]
}

test "a click that also ends an edit settles the pair that was on the card" {
  tab = open_small_island()
  tab.click(cell("Olaf Leask", "Born"))
  tab.press("enter")
  tab.type(editor, "2005-12-25")
  expect card_households(tab) == ["A 1 Kirk Wynd", "B Skua Hall"]
  tab.click("Counts at B")
  expect names(tab, having: ".is-visitor") == ["Margaret Flett"]
}

// Each of these edits would put another pair on the card.
table Upset       | search: Str | name: Str        | column: Str | typed: Str {
  uncovers_a_pair | ""          | "Olaf Leask"     | "Born"      | "2005-12-25"
  hides_the_row   | "wynd"      | "Margaret Flett" | "Household" | "9 Dune End"
}

// Opens a tab whose card has Margaret and Peggy, and whose cursor is on the upset's cell.
fn open_at(upset: Upset) -> BrowserTab {
  tab = open_small_island()
  tab.type("Search", upset.search)
  tab.click(cell(upset.name, upset.column))
  tab
}

test "each button acts on the pair that was showing, whatever a half-typed cell goes on to change" {
  set_time_limit(120s)
  upset = each(Upset.all)
  button = each("Counts at A", "Counts at B", "Two people", "Send back", "Reopen")
  tab = open_at(upset)
  if button == "Reopen" { tab.press("alt+x") }
  tab.press("enter")
  tab.type(editor, upset.typed)
  tab.click(button)

  (margaret, peggy) = (1, 5)
  var expected = People(9)
  expected.decide(Pair { a: margaret, b: peggy }, match button {
    "Counts at A" => :counts_at(:a)
    "Counts at B" => :counts_at(:b)
    "Two people" => :two_people
    else => :undecided
  })

  text = tab.stored(:local, "census") else ""
  expect text.contains(upset.typed) and saved(tab).people == expected
  for row, form in saved(tab).forms {
    expect (form.visit == :sent_back) == (button == "Send back" and [margaret, peggy].has(row))
  }
}

test "the card doesn't quote a door that nobody was sent back to" {
  tab = open_small_island()
  tab.type("Search", "margaret")
  for step in ["Edit 1 row", "Change 1 row"] { tab.click(step) }
  expect tab.texts(css("cite")) == ["Told to Ada Moar at A"]
}

test "each visited door is quoted, and Send back works until both have been" {
  set_time_limit(120s)
  tab = open_small_island()
  var quoted = List<Text>()
  for (name, cite) in [
    ("margaret", "Told to Ada Moar at A"),
    ("peggy", "Told to Dina Rosie at B"),
  ] {
    if each(true, false) { continue }
    tab.type("Search", name)
    for step in ["Edit 1 row", "Change 1 row"] { tab.click(step) }
    quoted.push(cite)
  }

  expect tab.is_enabled("Send back") == (quoted.size < 2)
  expect tab.texts(css("cite")) == quoted
  tab.press("alt+r")
  expect tab.count(css("cite")) == 2
}
