// Ways to correct the table a key at a time, as a person does, and to read back what that changed.
import json
import test_tabs { BrowserTab, css, in_row }
import ./island/island
import ./rules/census { Census }
import ./rules/forms { Form }

// The field of the cell that's open.
pub const editor = css(".data-grid td :is(input, select)")

pub fn first_island() -> Census { island.returns(island.first_seed) }

// Nothing is saved before the first change.
pub fn saved(tab: BrowserTab) -> Census {
  json.decode<Census>(tab.stored(:local, "census") else return first_island())
}

// Without their buttons.
pub fn messages(tab: BrowserTab) -> List<Text> {
  tab.texts(css(".toast")).map(text => text.replace(" ×", "").replace(" F8", "").replace(" OK", ""))
}

pub fn cell_of(name: Str, column: Str) -> Text { in_row(name, css("td[data-label='{column}']")) }

// Types wherever the focus is, and then presses the keys in `then`.
pub fn type_keys(tab: BrowserTab, text: Str, then: [Str] = []) {
  for letter in text.chars {
    tab.press(if letter == ' ' { "space" } else { "{letter}" })
  }

  for key in then { tab.press(key) }
}

// Every cell that isn't as it was in `before`, as in "Rory Tait, Nights: 3".
pub fn changes(tab: BrowserTab, before: Census = first_island()) -> List<Text> {
  var found = List<Text>()
  for row, form in saved(tab).forms {
    was = before.forms[row]
    if form == was { continue }
    for at, (column, text) in cells(form) {
      if text != cells(was)[at].1 { found.push("{was.name}, {column}: {text}") }
    }
  }

  found
}

fn cells(form: Form) -> List<(Text, Text)> {
  [
    ("Name", form.name),
    ("Born", form.born.map(date => "{date}") else ""),
    ("Sex", form.sex.label),
    ("Household", form.household),
    ("District", form.district.label),
    ("Listed as", form.role.label),
    ("Nights", form.nights.map(count => "{count}") else ""),
    ("On the night", if form.was_here { "Yes" } else { "No" }),
    ("Enumerator", form.enumerator),
    ("Visit", form.visit.label),
    ("Note", form.note),
  ]
}
