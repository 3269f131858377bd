// A house stands in one district, so a row that changes district takes its household along.
import ./census { Census }
import ./forms { District, Form }

pub type Refusal =
  | two_districts(household: Text, one: District, other: District)
  | hidden_rows(household: Text)

pub fn Refusal.describe(self) -> Text {
  match self {
    :two_districts(household, one, other) =>
      "Nothing was changed, because {household} can't be in both {one.label} and {other.label}. "
        + "Give its rows the same district."
    :hidden_rows(household) =>
      "Nothing was changed, because the filter hides rows of {household} that would have to move "
        + "too. Widen the filter, or type the district in one cell."
  }
}

// `census` has been edited since its forms were `before`. This brings along the household of each
// row whose district changed, and returns how many came. With a `reach`, no other row may come.
pub fn bring_along(edit census: Census, before: [Form], reach: read Set<Size>?) -> Int {
  require before.size == census.forms.size
  spec edited = old census.forms
  claim census.people == old census.people and census.truths == old census.truths
  claim fails
    == (is_torn(before, edited) or (reach is some(rows) and needs_hidden_row(before, edited, rows)))
  claim if succeeds { has_come_along(before, edited, census.forms) }
  claim if succeeds { result == count_differing(edited, census.forms) }

  moves = destinations(before, census.forms)
  var count = 0
  for row in 0..before.size {
    invariant every i in 0..row {
      census.forms[i]
        == Form { ..edited[i], district: moves.get(edited[i].household) else edited[i].district }
    }

    invariant count == range_list(0, row)
      .count(i => (moves.get(edited[i].household) else edited[i].district) != edited[i].district)

    form = census.forms[row]
    district = moves.get(form.household) else continue
    if form.district == district { continue }
    if reach is some(rows) and not rows.has(row) { fail Refusal.hidden_rows(form.household) }
    census.set_form(row, Form { ..form, district })
    count += 1
  }

  count
}

fn destinations(before: [Form], edited: [Form]) -> Map<Text, District> {
  require before.size == edited.size
  claim fails == is_torn(before, edited)
  claim if succeeds {
    every row, form in edited {
      form.district == before[row].district or result.get(form.household) == form.district
    }
  }

  claim if succeeds {
    every household, district in result {
      any row, form in edited {
        form.household == household
          and form.district == district
          and district != before[row].district
      }
    }
  }

  var moves = Map<Text, District>()
  for row, form in edited {
    if form.district == before[row].district { continue }
    if moves.get(form.household) is some(other) and other != form.district {
      fail Refusal.two_districts(form.household, other, form.district)
    }

    moves[form.household] = form.district
  }

  moves
}

// These check the code above, so they mustn't call it. In each, `edited` is what the supervisor
// made of `before`, and `after` is that once the households have come along.

// `leader` changed district, and is in the household of `row` or is that row.
spec fn leads(before: [Form], edited: [Form], leader: Int, row: Int) -> Bool {
  0 <= leader < min(before.size, edited.size)
    and 0 <= row < edited.size
    and edited[leader].district != before[leader].district
    and edited[leader].household == edited[row].household
}

// A row that has a leader takes its district and nothing else, and any other stays as it was
// edited.
pub spec fn has_come_along(before: [Form], edited: [Form], after: [Form]) -> Bool {
  after.size == edited.size and every row, form in edited {
    (after[row] == form or any leader in 0..edited.size { leads(before, edited, leader, row) })
      and every leader in 0..edited.size {
        if leads(before, edited, leader, row) {
          after[row] == Form { ..form, district: edited[leader].district }
        }
      }
  }
}

// Two rows of one household were changed to different districts.
pub spec fn is_torn(before: [Form], edited: [Form]) -> Bool {
  any one in 0..edited.size {
    any other in 0..edited.size {
      leads(before, edited, one, other)
        and leads(before, edited, other, one)
        and edited[one].district != edited[other].district
    }
  }
}

pub spec fn needs_hidden_row(before: [Form], edited: [Form], matching_rows: Set<Size>) -> Bool {
  any row, form in edited {
    not matching_rows.has(row) and any leader in 0..edited.size {
      leads(before, edited, leader, row) and edited[leader].district != form.district
    }
  }
}

pub spec fn count_differing(edited: [Form], after: [Form]) -> Int {
  range_list(0, edited.size).count(row => after.get(row) != edited.get(row))
}

// The harm to avoid, whatever the edit was: a row moves, and one of its household is elsewhere.
pub spec fn leaves_nobody_behind(before: [Form], after: [Form]) -> Bool {
  after.size == before.size and every row, form in after {
    form.district == before[row].district or every other in after {
      other.household != form.household or other.district == form.district
    }
  }
}
