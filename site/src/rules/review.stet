// The pairs that the supervisor has to look at, and those that she has already settled.
import ./partition { Partition }
import ./people { Pair, People }
import ./tally

// `knots` ties together the rows of the undecided pairs, and `cases` those of all the pairs, so a
// case stays together once it's settled.
pub data Review { pairs: List<Pair>, undecided: List<Pair>, knots: Partition, cases: Partition }

pub fn Review.new(people: People, suggested: [Pair]) -> Review {
  require suggested.all(pair => pair.b < people.size())

  // No undecided pair is lost, whether it's suggested or kept.
  claim every pair in suggested + people.kept {
    if people.verdict(people.restate(pair)) == :undecided {
      result.undecided.has(people.restate(pair))
    }
  }

  // Nor is a settled pair among them, where Settle clear pairs could overrule its verdict.
  claim every pair in result.undecided { people.verdict(pair) == :undecided }

  // None is listed twice.
  claim result.undecided.all_distinct(pair => pair)

  // Each is in a knot, which is what a heading's range rests on.
  claim result.knots.size() == people.size()
  claim every pair in result.undecided {
    people.counts(pair.a)
      and people.counts(pair.b)
      and result.knots.leaders[pair.a] == result.knots.leaders[pair.b]
  }

  pairs = all_pairs(people, suggested).keys().sorted_by(pair => (pair.a, pair.b))
  undecided = people.undecided_among(pairs)
  Review {
    knots: tally.knots_of(people.size(), undecided),
    cases: tally.knots_of(people.size(), pairs),
    pairs,
    undecided,
  }
}

// A verdict outlives the clues that led to it, so its pair is listed even if it's not `suggested`.
fn all_pairs(people: People, suggested: [Pair]) -> Set<Pair> {
  require suggested.all(pair => pair.b < people.size())
  claim every pair in suggested + people.kept { result.has(people.restate(pair)) }
  claim every pair in result {
    people.are_one(pair.a, pair.b) or (people.counts(pair.a) and people.counts(pair.b))
  }

  var pairs = suggested + people.kept + people.strangers
  for row, home in people.persons.leaders {
    if home != row { pairs.push(Pair.between(row, home)) }
  }

  Set.of(pairs.map(pair => people.restate(pair)))
}

// The pair to show for a row, which is an undecided one if it has any.
pub fn Review.pair_of(self, row: Size) -> Pair? {
  if @undecided.first_where(pair => pair.has(row)) is some(pair) { return pair }
  @pairs.first_where(pair => pair.has(row))
}

pub fn Review.has_more_forms(self, pair: Pair) -> Bool {
  @pairs.any(other => other != pair and (other.has(pair.a) or other.has(pair.b)))
}
