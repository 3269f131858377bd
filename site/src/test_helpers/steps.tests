// Things that a supervisor does, which take several clicks or keys.
import test_tabs { BrowserTab, css }

// Types wherever the focus is, and then presses the keys in `then`.
pub fn type_keys(tab: BrowserTab, text: Str, then: [Str] = []) {
  for letter in text.chars {
    tab.press(if letter == ' ' { "space" } else { "{letter}" })
  }

  for key in then { tab.press(key) }
}

pub fn filter_by(tab: BrowserTab, column: Str, value: Str) {
  tab.click("Filter by {column}")
  tab.click(css("label", showing: value))
  tab.press("escape")
}

// Puts the cursor on a row, and leaves the search for its name in the box.
pub fn search_and_pick(tab: BrowserTab, name: Str, household: Str) {
  tab.type("Search", name)
  tab.click(css(".data-grid td", text: household))
}

pub fn pair_by_hand(tab: BrowserTab, name: Str, one_household: Str, other_household: Str) {
  search_and_pick(tab, name, one_household)
  tab.click("Pair by hand")
  search_and_pick(tab, name, other_household)
}
