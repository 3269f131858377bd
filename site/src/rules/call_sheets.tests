import ./forms { Form }
import ./people { Pair }
import ./samples { census_of, form }
import ./visits { Plan }

test "an entry has each different reason of its own row's pairs, once" {
  census = census_of([
    form("Bea Flett", "", "Skua Hall"),
    form("Anna Flett", "2006-03-11", "Skua Hall"),
    form("Anna Flett", "2006-03-11", "1 Kirk Wynd"),
    Form { ..form("Anna Flett", "2006-03-11", "2 Kirk Wynd"), nights: none },
    form("Anna Flett", "2006-03-11", "3 Kirk Wynd"),
    form("Bea Flett", "2001-01-01", "4 Kirk Wynd"),
  ])
  pairs = [Pair { a: 1, b: 2 }, Pair { a: 1, b: 3 }, Pair { a: 1, b: 4 }, Pair { a: 0, b: 5 }]
  plan = Plan(census, pairs, Set.of(List.filled_by(6, row => row)), 5)
  entries = [
    Entry { name: "Bea Flett", born: none, reasons: [:weak_match] },
    Entry {
      name: "Anna Flett",
      born: census.forms[1].born,
      reasons: [:nights_disputed, :nights_missing],
    },
  ]
  expect entries[1].why()
    == "Between them, the forms claim more than seven nights a week. A form doesn't say how many nights."
  expect all(census, plan.calls)
    == [CallSheet { enumerator: "Ada Moar", stops: [Stop { household: "Skua Hall", entries }] }]
}
