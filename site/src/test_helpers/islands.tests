// The censuses that page tests start from, and how to open the page on one. With no save, as after
// `open_tab("/")`, the page opens on the first island.
import json
import test_tabs { BrowserTab, open_blank_tab }
import ../island/island
import ../rules/census { Census, Truth }
import ../rules/forms { District, Form, Nights, Role }
import ../rules/matching
import ../rules/people { Verdict }
import ../rules/samples

pub fn open_with(census: Census) -> BrowserTab {
  tab = open_blank_tab()
  tab.store(:local, "census", json.encode(census))
  tab.visit("/")
  tab
}

// 2,942 rows, most of which are out of view.
pub fn first_island() -> Census { island.returns(island.first_seed) }

// The first island, partway through the work, so that it has every status and both kinds of visit.
pub fn half_settled() -> Census {
  var census = first_island()
  verdicts = [Verdict.counts_at(:a), :undecided, :counts_at(:b), :undecided, :two_people]
  for at, pair in matching.search(census.forms).pairs {
    census.decide(census.people.restate(pair), verdicts[at % verdicts.size])
  }

  for row in 0..census.forms.size by 3 {
    census.set_form(row, Form { ..census.forms[row], visit: :sent_back })
  }

  census
}

pub fn open_small_island() -> BrowserTab { open_with(small_island()) }

// Nine rows whose figures can be worked out by hand.
//
// Margaret is Peggy, a student. Rory's parents both claim him. The Johns are cousins, and Olaf's
// double is hidden by a missing birthday. So there are six people, and three likely pairs.
fn small_island() -> Census {
  Census([
    (listed("Inga Flett", "1975-05-20", :wynd, :head, 7), Truth { islander: 0 }),
    (listed("Margaret Flett", "2006-03-11", :wynd, :child, 2), away(1)),
    (listed("Rory Tait", "2015-06-09", :wynd, :child, 4), Truth { islander: 2 }),
    (listed("Rory Tayt", "2015-06-09", :market, :child, 5), away(2)),
    (listed("John Muir", "1990-01-15", :market, :head, 7), Truth { islander: 3 }),
    (listed("Peggy Flett", "2006-03-11", :hall, :student, 5), Truth { islander: 1 }),
    (listed("Olaf Leask", "", :hall, :student, 5), Truth { islander: 4 }),
    (listed("Jock Muir", "1991-01-15", :pier, :head, 7), Truth { islander: 5 }),
    (listed("Olav Leask", "2005-12-25", :pier, :child, 2), away(4)),
  ])
}

table House | address: Str      | district: District | enumerator: Str {
  wynd      | "1 Kirk Wynd"     | :kirkton           | "Ada Moar"
  market    | "2 Market Street" | :kirkton           | "Ben Learmonth"
  hall      | "Skua Hall"       | :lanthorn          | "Dina Rosie"
  pier      | "3 Pier Road"     | :quayside          | "Ben Learmonth"
}

fn listed(name: Str, born: Str, house: House, role: Role, nights: Nights) -> Form {
  Form {
    ..samples.form(name, born, house.address),
    district: house.district,
    enumerator: house.enumerator,
    role,
    nights,
  }
}

fn away(islander: Int) -> Truth {
  Truth { islander, lives_here: false, doorstep: "Only at weekends." }
}
