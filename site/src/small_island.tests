// Nine rows whose figures can be worked out by hand, and ways to read them from the page.
//
// Margaret is Peggy, a student. Rory's parents both claim him. The Johns are cousins, and Olaf's
// double is hidden by a missing birthday. So there are six people, and three likely pairs.
import json
import test_tabs { BrowserTab, css, open_blank_tab }
import ./rules/census { Census, Truth }
import ./rules/forms { District, Form, Nights, Role }
import ./rules/samples

table House | address: Str      | district: District | enumerator: Str {
  wynd      | "1 Kirk Wynd"     | :kirkton           | "Ada Moar"
  market    | "2 Market Street" | :kirkton           | "Ben Learmonth"
  hall      | "Skua Hall"       | :lanthorn          | "Dina Rosie"
  pier      | "3 Pier Road"     | :quayside          | "Ben Learmonth"
}

fn listed(name: Str, born: Str, house: House, role: Role, nights: Nights) -> Form {
  Form {
    ..samples.form(name, born, house.address),
    district: house.district,
    enumerator: house.enumerator,
    role,
    nights,
  }
}

fn small_census() -> Census {
  Census([
    (listed("Inga Flett", "1975-05-20", :wynd, :head, 7), Truth { islander: 0 }),
    (listed("Margaret Flett", "2006-03-11", :wynd, :child, 2), away(1)),
    (listed("Rory Tait", "2015-06-09", :wynd, :child, 4), Truth { islander: 2 }),
    (listed("Rory Tayt", "2015-06-09", :market, :child, 5), away(2)),
    (listed("John Muir", "1990-01-15", :market, :head, 7), Truth { islander: 3 }),
    (listed("Peggy Flett", "2006-03-11", :hall, :student, 5), Truth { islander: 1 }),
    (listed("Olaf Leask", "", :hall, :student, 5), Truth { islander: 4 }),
    (listed("Jock Muir", "1991-01-15", :pier, :head, 7), Truth { islander: 5 }),
    (listed("Olav Leask", "2005-12-25", :pier, :child, 2), away(4)),
  ])
}

fn away(islander: Int) -> Truth {
  Truth { islander, lives_here: false, doorstep: "Only at weekends." }
}

pub fn open_small_island() -> BrowserTab {
  tab = open_blank_tab()
  tab.store(:local, "census", json.encode(small_census()))
  tab.visit("/")
  tab
}

pub fn cell(text: Str) -> Text { css(".data-grid td", text: text) }

// Listed, visitors, population, and how far that could fall.
pub fn masthead(tab: BrowserTab) -> List<Text> { tab.texts(css(".masthead dd")) }

pub fn headings(tab: BrowserTab) -> List<Text> { tab.texts(css(".table-group")) }

pub fn totals(tab: BrowserTab) -> Text { tab.texts(css(".totals")).join("") }

// The names in the rows that have a match for `having`.
pub fn names(tab: BrowserTab, having: Str = ".standing") -> List<Text> {
  tab.texts(css(".data-grid tr:has({having}) td:first-child"))
}

pub fn filter_by(tab: BrowserTab, column: Str, value: Str) {
  tab.click("Filter by {column}")
  tab.click(css("label", showing: value))
  tab.press("escape")
}
