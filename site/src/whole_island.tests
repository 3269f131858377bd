// A census of the real size for page tests, where most rows are out of view.
import json
import test_tabs { BrowserTab, open_blank_tab }
import ./island/island
import ./rules/census { Census }
import ./rules/forms { Form }
import ./rules/matching
import ./rules/people { Verdict }

// The first island, partway through the work, so that it has every status and both kinds of visit.
pub fn half_settled() -> Census {
  var census = island.returns(island.first_seed)
  verdicts = [Verdict.counts_at(:a), :undecided, :counts_at(:b), :undecided, :two_people]
  for at, pair in matching.likely_pairs(census.forms) {
    census.decide(census.people.restate(pair), verdicts[at % verdicts.size])
  }

  for row in 0..census.forms.size by 3 {
    census.set_form(row, Form { ..census.forms[row], visit: :sent_back })
  }

  census
}

pub fn open_with(census: Census) -> BrowserTab {
  tab = open_blank_tab()
  tab.store(:local, "census", json.encode(census))
  tab.visit("/")
  tab
}
