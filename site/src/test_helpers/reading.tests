// Reads back what the page shows, and what it has saved.
import json
import test_tabs { BrowserTab, css }
import ../rules/census { Census }
import ../rules/forms { Form }
import ./islands { first_island }
import ./targets { column_cells }

// Listed, visitors, population, and how far that could fall.
pub fn masthead(tab: BrowserTab) -> List<Text> { tab.texts(css(".masthead dd")) }

pub fn headings(tab: BrowserTab) -> List<Text> { tab.texts(css(".table-group")) }

pub fn totals(tab: BrowserTab) -> Text { tab.texts(css(".totals")).join("") }

// The names in the rows that have a match for `having`.
pub fn names(tab: BrowserTab, having: Str = ".standing") -> List<Text> {
  tab.texts(column_cells("Name", having: having))
}

pub fn column(tab: BrowserTab, label: Str) -> List<Text> { tab.texts(column_cells(label)) }

// How many of the rows that are drawn have `text` in a column.
pub fn rows_with(tab: BrowserTab, label: Str, text: Str) -> Int {
  column(tab, label).count(each => each == text)
}

// The households of the pair on the card, as in "A Skua Hall".
pub fn card_households(tab: BrowserTab) -> List<Text> { tab.texts(css(".pair-card h3")) }

// Without their buttons.
pub fn messages(tab: BrowserTab) -> List<Text> { tab.texts(css(".toast > :first-child")) }

// What the grid says of the latest edit, on the line below it.
pub fn news(tab: BrowserTab) -> Text { tab.texts(css(".grid-news")).join(" ") }

// What Check my count says. `counts` are hers and the survey's. `errors` are how many are counted
// again, left out, and in the wrong bed.
pub data Survey { title: Text, counts: List<Text>, errors: List<Text>, hint: Text }

pub fn survey(tab: BrowserTab) -> Survey {
  Survey {
    title: tab.texts(css("dialog h2")).join(""),
    counts: tab.texts(css(".survey b")),
    errors: tab.texts(css("dialog dd")),
    hint: tab.texts(css("dialog p.muted")).join(""),
  }
}

// How many are counted, how many pairs are undecided, and how far the count could fall. It clears
// the filter first, or the card would leave some pairs out.
pub fn standing(tab: BrowserTab) -> (Int, Int, Int) {
  tab.press("alt+l")
  [_, _, counted, could_fall] = masthead(tab) else panic("it has four figures")
  pairs = tab.texts(css(".pair-card h2")).join("").cut(' ').0
  (number(counted), number(pairs), number(could_fall))
}

fn number(text: Str) -> Int {
  text.replace(",", "").to_int() else panic("{text} isn't a number")
}

pub fn saved(tab: BrowserTab) -> Census {
  json.decode<Census>(tab.stored(:local, "census") else panic("nothing has been saved"))
}

// Every cell that isn't as it was in `before`, as in "Rory Tait, Nights: 3".
pub fn changes(tab: BrowserTab, before: Census = first_island()) -> List<Text> {
  // Nothing is saved before the first change.
  now = if tab.stored(:local, "census") is none { first_island() } else { saved(tab) }
  var found = List<Text>()
  for row, form in now.forms {
    was = before.forms[row]
    if form == was { continue }
    for at, (column, text) in columns_of(form) {
      if text != columns_of(was)[at].1 { found.push("{was.name}, {column}: {text}") }
    }
  }

  found
}

fn columns_of(form: Form) -> List<(Text, Text)> {
  [
    ("Name", form.name),
    ("Born", form.born.map(date => "{date}") else ""),
    ("Sex", form.sex.label),
    ("Household", form.household),
    ("District", form.district.label),
    ("Listed as", form.role.label),
    ("Nights", form.nights.map(count => "{count}") else ""),
    ("On the night", if form.was_here { "Yes" } else { "No" }),
    ("Enumerator", form.enumerator),
    ("Visit", form.visit.label),
    ("Note", form.note),
  ]
}
