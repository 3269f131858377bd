// A house stands in one district, so a row that changes district takes its household along.
import ./census { Census }
import ./forms { District, Form }

pub type Refusal =
  | two_districts(household: Text, one: District, other: District)
  | hidden_rows(household: Text)

pub fn Refusal.describe(self) -> Text {
  match self {
    :two_districts(household, one, other) =>
      "Nothing was changed, because {household} can't be in both {one.label} and {other.label}. "
        + "Give its rows the same district."
    :hidden_rows(household) =>
      "Nothing was changed, because the filter hides rows of {household} that would have to move "
        + "too. Widen the filter, or type the district in one cell."
  }
}

// `census` has been edited since its forms were `before`. This brings along the household of each
// row whose district changed, and returns how many came. With a `reach`, no other row may come.
pub fn bring_along(edit census: Census, before: [Form], reach: read Set<Size>?) -> Int {
  require before.size == census.forms.size

  moves = destinations(before, census.forms)
  var count = 0
  for row in 0..before.size {
    form = census.forms[row]
    district = moves.get(form.household) else continue
    if form.district == district { continue }
    if reach is some(rows) and not rows.has(row) { fail Refusal.hidden_rows(form.household) }
    census.set_form(row, Form { ..form, district })
    count += 1
  }

  count
}

fn destinations(before: [Form], edited: [Form]) -> Map<Text, District> {
  var moves = Map<Text, District>()
  for row, form in edited {
    if form.district == before[row].district { continue }
    if moves.get(form.household) is some(other) and other != form.district {
      fail Refusal.two_districts(form.household, other, form.district)
    }

    moves[form.household] = form.district
  }

  moves
}
