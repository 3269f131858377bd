import random
import ./desk { Desk }
import ./people { Pair }
import ./samples { census_of, form }

// A plain model of `bring_along`, which it mustn't call. Each row takes the district that one of
// its household was changed to. It returns none for a change that's refused, as there are two such
// districts, or the row may not move.
fn plainly(before: [Form], edited: [Form], may_move: fn(Size) -> Bool) -> List<Form>? {
  var after = List<Form>()
  for row, typed in edited {
    var districts = Set<District>()
    for other, housemate in edited {
      if housemate.household == typed.household and housemate.district != before[other].district {
        districts.add(housemate.district)
      }
    }

    if districts.size > 1 { return none }
    district = districts.keys().first() else typed.district
    if district != typed.district and not may_move(row) { return none }
    after.push(Form { ..typed, district })
  }

  after
}

// Two of these differ only in case, and so are different households.
const houses: List<Text> = ["1 Peat Road", "1 peat road", "11 Peat Road"]

const every_row: List<Size> = [0, 1, 2, 3, 4, 5]

fn scattered(edit rng: random.Rng) -> Form {
  Form { ..form("Anna Flett", "", houses[rng.below(3)]), district: District.all[rng.below(3)] }
}

// Six rows in households that may be split already. One of them is a visitor.
fn desk_for(edit rng: random.Rng) -> Desk {
  var census = census_of(List.filled_by(6, _ => scattered(edit rng)))
  census.decide(Pair { a: 0, b: 5 }, :counts_at(:b))
  Desk(census)
}

fn expect_outcome(take desk: Desk, before: Census, expected: List<Form>?) {
  expect desk.census.forms == (expected else before.forms) and desk.census.people == before.people
  expect desk.history.can_undo() == (desk.census != before)
  desk.undo()
  expect desk.census == before
}

test "a paste moves households as a plain model does, or is refused" {
  var refused = 0, came = 0
  for seed in 0..2000 {
    var rng = random.new(seed)
    var desk = desk_for(edit rng)
    before = copy desk.census
    matching_rows = rng.sample(every_row, rng.between(3, 6))
    pasted: List<(Size, Form)> =
      rng.sample(matching_rows, rng.between(0, 3)).map(row => (row, scattered(edit rng)))
    var edited = copy before.forms
    for (row, typed) in pasted { edited[row] = typed }

    expected = plainly(before.forms, edited, row => pasted.size == 1 or matching_rows.has(row))
    count = some(desk.correct(pasted, Set.of(matching_rows))) catch _ { none }
    expect count == expected.map(after => every_row.count(row => after[row] != edited[row]))
    expect_outcome(desk, before, expected)
    if count is some(rows) { came += rows } else { refused += 1 }
  }

  expect refused > 100 and came > 100
}

test "a bulk edit of District is refused just when a hidden row would have to come along" {
  for seed in 0..2000 {
    var rng = random.new(seed)
    var desk = desk_for(edit rng)
    before = copy desk.census
    matching_rows = rng.sample(every_row, rng.between(0, 6))
    district = District.all[rng.below(3)]
    var edited = copy before.forms
    for row in matching_rows { edited[row].district = district }

    expected = plainly(before.forms, edited, row => matching_rows.has(row))
    var is_refused = false
    desk.edit_all(matching_rows, :district(district)) catch _ { is_refused = true }
    expect is_refused == (expected is none)
    expect_outcome(desk, before, expected)
  }
}
