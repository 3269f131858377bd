import random
import ./samples { census_of, form }

test read_limit {
  "1"                    => 1
  " 99 "                 => 99
  "0"                    => none
  "100"                  => none
  "2.5"                  => none
  "-3"                   => none
  "five"                 => none
  ""                     => none
  "99999999999999999999" => none
}

// Both lists are in the order that a plan should give them.
const enumerators = ["Ada Moar", "Ben Learmonth", "Col Scarth"]
const households = ["9 Mill Burn", "10 mill burn", "Skua Hall", "2 Ward Hill"]

// A plain model of `Plan.new`, which it mustn't call. Among enumerators with room, it takes the
// door that answers the most open pairs, again and again. Ties go to whoever has the fewest doors,
// and then to the first door. Returns each door's rows, and the pairs that are left over.
fn plain_plan(
  forms: [Form],
  needed: [Pair],
  matching_rows: [Size],
  limit: Int,
) -> (List<(Door, List<Size>)>, List<Pair>) {
  var all_doors = List<Door>()
  for enumerator in enumerators {
    for household in households { all_doors.push(Door { enumerator, household }) }
  }

  var open = needed.list(), chosen = List<(Door, List<Size>)>()
  loop {
    var choices = List<(Int, Int, Int, List<Size>)>()
    for place, door in all_doors {
      rows = matching_rows.filter(row => {
        (forms[row].enumerator, forms[row].household) == (door.enumerator, door.household)
          and open.any(pair => pair.has(row))
      })

      answers = open.count(pair => rows.has(pair.a) or rows.has(pair.b))
      load = chosen.count(each => each.0.enumerator == door.enumerator)
      if load < limit and answers > 0 { choices.push((-answers, load, place, rows)) }
    }

    (_, _, place, rows) = choices.min() else break
    chosen.push((all_doors[place], rows))
    open.retain(pair => not rows.has(pair.a) and not rows.has(pair.b))
  }

  (chosen.sorted_by(each => all_doors.find(each.0) else panic("it's a door")), open)
}

// There are few doors, so ties, full enumerators and pairs at one door are all common.
test "the plan is the one that a plain model gives" {
  for seed in 0..500 {
    var rng = random.new(seed)
    forms = List.filled_by(rng.below(14), _ => Form {
      ..form("Anna Flett", "2006-03-11", households[rng.below(4)]),
      enumerator: enumerators[rng.below(3)],
      role: if rng.chance(0.1) { :student } else { :child },
      visit: if rng.chance(0.1) { :sent_back } else { :once },
    })

    var undecided = List<Pair>(), matching_rows = List<Size>()
    for a in 0..forms.size {
      if rng.chance(0.8) { matching_rows.push(a) }
      for b in a + 1..forms.size {
        if rng.chance(0.2) { undecided.push(Pair { a, b }) }
      }
    }

    // They all claim seven nights, so only a student or a second visit settles a pair.
    needed = undecided.filter(pair => {
      (a, b) = (forms[pair.a], forms[pair.b])
      a.role == b.role
        and a.visit == :once
        and b.visit == :once
        and matching_rows.any(row => pair.has(row))
    })

    for limit in [1, 2, 99] {
      plan = Plan(census_of(forms), undecided, Set.of(matching_rows), limit)
      expect plan.needed == needed
      expect (plan.calls.map(call => (call.door, call.rows)), plan.left_over)
        == plain_plan(forms, needed, matching_rows, limit)
      expect (plan.calls.flat_map(call => call.pairs) + plan.left_over).sorted_by(
        pair => (pair.a, pair.b)
      ) == needed
    }
  }
}
