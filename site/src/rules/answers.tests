import random
import ./census { Truth }
import ./forms { Form }
import ./people { Verdict }
import ./samples { form }

// A plain model of `settle`, which it mustn't call. The earliest undecided pair that has both rows
// in the filter, and a row sent back, gets its advised verdict. Then all the pairs are looked at
// again.
fn settle_plainly(edit census: Census, suggested: [Pair], matching_rows: [Size]) -> Int {
  var count = 0
  loop {
    waiting = (suggested + census.people.kept)
      .map(pair => census.people.restate(pair))
      .filter(pair => census.people.verdict(pair) == :undecided)
      .filter(pair => matching_rows.has(pair.a) and matching_rows.has(pair.b))
      .filter(pair => not residence.revisited_doors(census, pair).is_empty())
    (a, b) = waiting.map(pair => (pair.a, pair.b)).min() else return count
    census.decide(Pair { a, b }, residence.advise(census, Pair { a, b }).verdict)
    count += 1
  }
}

// Three islanders share nine rows, and some of the earlier verdicts about them are wrong.
test "answered pairs are settled as a plain model does it, and no earlier verdict is overruled" {
  for seed in 0..1000 {
    var rng = random.new(seed)
    var before = Census(
      List.filled_by(
        9,
        _ => (
          Form {
            ..form("Anna Flett", "", "Home"),
            visit: if rng.chance(0.6) { :sent_back } else { :once },
          },
          Truth { islander: rng.below(3), lives_here: rng.chance(0.4) },
        ),
      )
    )
    var suggested = List<Pair>(), matching_rows = List<Size>()
    for a in 0..9 {
      if rng.chance(0.9) { matching_rows.push(a) }
      for b in a + 1..9 {
        pair = Pair { a, b }
        match rng.below(24) {
          0 => before.decide(before.people.restate(pair), :counts_at(:b))
          1 | 2 => before.decide(before.people.restate(pair), :two_people)
          3 | 4 => before.keep(pair, [])
          5..=10 => suggested.push(pair)
          else => {}
        }
      }
    }

    var after = copy before, expected = copy before
    expect settle(edit after, suggested, Set.of(matching_rows))
      == settle_plainly(edit expected, suggested, matching_rows)
    expect after == expected
    for a in 0..9 {
      for b in a + 1..9 {
        if before.people.are_one(a, b) { expect after.people.are_one(a, b) }
        if before.people.verdict(Pair { a, b }) == :two_people {
          expect not after.people.are_one(a, b)
        }
      }
    }
  }
}
