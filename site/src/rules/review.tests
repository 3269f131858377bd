import ./people { Verdict }
import ./tally { Tally }

fn figures(people: People, suggested: [Pair], rows: [Size]) -> Tally {
  tally.tally(people, Review(people, suggested).knots, rows)
}

test "a pair across two groups could lower either, but the whole by only one" {
  pairs = [Pair { a: 0, b: 2 }]
  expect figures(People(4), pairs, [0, 1]) == Tally { listed: 2, counted: 2, could_fall: 1 }
  expect figures(People(4), pairs, [2, 3]) == Tally { listed: 2, counted: 2, could_fall: 1 }
  expect figures(People(4), pairs, [0, 1, 2, 3]) == Tally { listed: 4, counted: 4, could_fall: 1 }
  expect figures(People(4), pairs, []) == Tally { listed: 0, counted: 0, could_fall: 0 }
}

test "three forms make three pairs, but can lose only two people" {
  pairs = [Pair { a: 0, b: 1 }, Pair { a: 0, b: 2 }, Pair { a: 1, b: 2 }]
  var people = People(3)
  expect figures(people, pairs, [0, 1, 2]).could_fall == 2
  people.decide(pairs[0], :counts_at(:b))
  expect Review(people, pairs).undecided == [Pair { a: 1, b: 2 }]
  expect figures(people, pairs, [0, 1, 2]) == Tally { listed: 3, counted: 2, could_fall: 1 }
}

test "of three forms, two that are different people leave only one to lose" {
  pairs = [Pair { a: 0, b: 1 }, Pair { a: 0, b: 2 }, Pair { a: 1, b: 2 }]
  var people = People(3)
  people.decide(pairs[0], :two_people)
  expect figures(people, pairs, [0, 1, 2]).could_fall == 1
}

test "a verdict is still listed once its clues have been edited away" {
  var people = People(4)
  people.decide(Pair { a: 0, b: 1 }, :counts_at(:a))
  people.decide(Pair { a: 2, b: 3 }, :two_people)
  expect Review(people, []).pairs == [Pair { a: 0, b: 1 }, Pair { a: 2, b: 3 }]
}

// Tries every order of settling the undecided pairs, and every choice of address.
fn lowest_count(people: People, suggested: [Pair], rows: [Size]) -> Int {
  var lowest = rows.count(row => people.home(row) == row)
  for pair in Review(people, suggested).undecided {
    for verdict in [Verdict.counts_at(:a), :counts_at(:b)] {
      var later = copy people
      later.decide(pair, verdict)
      lowest = min(lowest, lowest_count(later, suggested, rows))
    }
  }

  lowest
}

type Row = Int where 0 <= it < 5

test "could fall agrees with trying every way to settle" (
  links: List<(Row, Row, Verdict?)>,
  group: Set<Row>,
) {
  var people = People(5), suggested = List<Pair>()
  for (one, other, verdict) in links {
    if one == other { continue }
    pair = Pair.between(one, other)
    suggested.push(pair)
    people.decide(people.restate(pair), verdict else continue)
  }

  rows = group.keys().map(row => Size(row))
  heading = figures(people, suggested, rows)
  furthest = heading.counted - lowest_count(people, suggested, rows)
  expect furthest <= heading.could_fall

  // It can only overstate if a knot of four rows or more has two that are different people.
  knots = Review(people, suggested).knots.leaders
  is_tangled = people.strangers.any(pair => {
    knot = knots[people.home(pair.a)]
    knot == knots[people.home(pair.b)] and knots.count(leader => leader == knot) > 3
  })

  if not is_tangled { expect furthest == heading.could_fall }
}

test "could fall is exact for three forms, whatever has been decided and however they're grouped" {
  var people = People(3), suggested = List<Pair>(), rows = List<Size>()
  for pair in [Pair { a: 0, b: 1 }, Pair { a: 0, b: 2 }, Pair { a: 1, b: 2 }] {
    verdict: Verdict? = each(none, :undecided, :two_people, :counts_at(:a), :counts_at(:b))
    people.decide(people.restate(pair), verdict else continue)
    suggested.push(pair)
  }

  for row in 0..3 {
    if each(true, false) { rows.push(row) }
  }

  heading = figures(people, suggested, rows)
  expect heading.counted - heading.could_fall == lowest_count(people, suggested, rows)
}

test "a kept pair is just like a suggested one, whatever verdicts come before and after" (
  steps: List<(Row, Row, Verdict?)>,
) {
  var keeping = People(5), plain = People(5), suggested = List<Pair>()
  for (one, other, step) in steps {
    if one == other { continue }
    pair = plain.restate(Pair.between(one, other))
    if step is some(verdict) {
      keeping.decide(pair, verdict)
      plain.decide(pair, verdict)
    } else {
      keeping.keep(pair, [])
      suggested.push(pair)
    }

    expect Review(keeping, []) == Review(plain, suggested)
    expect Review(keeping, suggested) == Review(plain, suggested)
  }
}
