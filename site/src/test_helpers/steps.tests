// Things that a supervisor does, which take several clicks or keys.
import test_tabs { BrowserTab, css }
import ./targets { cell, editor }

// Types wherever the focus is, and then presses the keys in `then`.
pub fn type_keys(tab: BrowserTab, text: Str, then: [Str] = []) {
  for letter in text.chars {
    tab.press(if letter == ' ' { "space" } else { "{letter}" })
  }

  for key in then { tab.press(key) }
}

// Clicks a cell, types in it a key at a time, and presses Enter.
pub fn correct(tab: BrowserTab, row: Str, column: Str, text: Str) {
  tab.click(cell(row, column))
  type_keys(tab, text, then: ["enter"])
}

// Opens a cell with Enter, sets its whole text or picks from its list, and presses Enter again.
pub fn fill_in(tab: BrowserTab, row: Str, column: Str, text: Str) {
  tab.click(cell(row, column))
  tab.press("enter")
  tab.type(editor, text)
  tab.press("enter")
}

// Types over what's in the search box, a key at a time.
pub fn search(tab: BrowserTab, words: Str) {
  for key in ["alt+s", "ctrl+a"] { tab.press(key) }
  type_keys(tab, words)
}

pub fn check_my_count(tab: BrowserTab) {
  for step in ["More", css("[role=menuitem]", text: "Check my count")] { tab.click(step) }
}

pub fn filter_by(tab: BrowserTab, column: Str, value: Str) {
  tab.click("Filter by {column}")
  tab.click(css("label", showing: value))
  tab.press("escape")
}

// Puts the cursor on a row, and leaves the search for its name in the box.
pub fn search_and_pick(tab: BrowserTab, name: Str, household: Str) {
  tab.type("Search", name)
  tab.click(cell(household, "Household"))
}

pub fn pair_by_hand(tab: BrowserTab, name: Str, one_household: Str, other_household: Str) {
  search_and_pick(tab, name, one_household)
  tab.click("Pair by hand")
  search_and_pick(tab, name, other_household)
}

// Uncovers the first island's four hidden doubles, and leaves the search in the box.
pub fn type_in_the_margins(tab: BrowserTab) {
  search(tab, "margin")
  for (name, born) in [
    ("Freya Manson", "2007-04-08"), ("Fiona Spence", "2007-06-26"),
    ("Yusuf Sinclair", "2005-03-24"), ("Sofia Cheyne", "2006-07-02"),
  ] {
    correct(tab, name, "Born", born)
  }
}
