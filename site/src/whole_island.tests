// A census of the real size for page tests, where most rows are out of view.
import json
import test_tabs { BrowserTab, css, open_blank_tab }
import ./island/island
import ./rules/census { Census }
import ./rules/forms { Form }
import ./rules/matching
import ./rules/people { Verdict }

// The first island, partway through the work, so that it has every status and both kinds of visit.
pub fn half_settled() -> Census {
  var census = island.returns(island.first_seed)
  verdicts = [Verdict.counts_at(:a), :undecided, :counts_at(:b), :undecided, :two_people]
  for at, pair in matching.search(census.forms).pairs {
    census.decide(census.people.restate(pair), verdicts[at % verdicts.size])
  }

  for row in 0..census.forms.size by 3 {
    census.set_form(row, Form { ..census.forms[row], visit: :sent_back })
  }

  census
}

pub fn open_with(census: Census) -> BrowserTab {
  tab = open_blank_tab()
  tab.store(:local, "census", json.encode(census))
  tab.visit("/")
  tab
}

// How many are counted, how many pairs are undecided, and how far the count could fall. It clears
// the filter first, or the card would leave some pairs out.
pub fn standing(tab: BrowserTab) -> (Int, Int, Int) {
  tab.press("alt+l")
  [_, _, counted, could_fall] = tab.texts(css(".masthead dd")) else panic("it has four figures")
  pairs = tab.texts(css(".pair-card h2")).join("").cut(' ').0
  (number(counted), number(pairs), number(could_fall))
}

fn number(text: Str) -> Int {
  text.replace(",", "").to_int() else panic("{text} isn't a number")
}

pub fn go_to(tab: BrowserTab, name: Str, household: Str) {
  tab.type("Search", name)
  tab.click(css(".data-grid td", text: household))
}

pub fn pair_by_hand(tab: BrowserTab, name: Str, one_household: Str, other_household: Str) {
  go_to(tab, name, one_household)
  tab.click("Pair by hand")
  go_to(tab, name, other_household)
}
