// Birthdays that many rows share, as when enumerators write 1 January for a day that they don't
// know.
import test_tabs { BrowserTab, css }
import ./rules/forms { Form }
import ./rules/samples { census_of, form }
import ./whole_island { open_with, standing }

with test_tabs

const skua_hall = [
  "Mary Aith", "Maud Brown", "Mina Cursiter", "Moira Drever", "Morag Eunson", "Myra Foubister",
  "Nancy Garson", "Netta Harcus", "Nora Isbister", "Olive Johnston", "Orla Kirkness",
  "Patience Leask",
]

// In order of name, everyone at Skua Hall comes between the two Fletts.
fn fletts_and_others(more_noras: Size) -> List<Form> {
  var rows: List<Form> = [
    form("Margaret Flett", "1990-01-01", "1 Kirk Wynd"),
    form("Peggy Flett", "1990-01-01", "3 Pier Road"),
  ]
  for name in skua_hall { rows.push(form(name, "1990-01-01", "Skua Hall")) }
  rows + List.filled(more_noras, form("Nora Isbister", "1990-01-01", "Skua Hall"))
}

fn warnings(tab: BrowserTab) -> List<Text> { tab.texts(css(".pair-card [role=alert]")) }

test "a double is found among 14 or 101 rows that share a birthday, with no warning" {
  more_noras = each(0, 87)
  tab = open_with(census_of(fletts_and_others(more_noras)))
  expect standing(tab) == (14 + more_noras, 1, 1) and warnings(tab) == []
  expect tab.texts(css(".pair-card h3")) == ["A 1 Kirk Wynd", "B 3 Pier Road"]
}
