// The pairs that the supervisor has to look at, and those that she has already settled.
import ./partition { Partition }
import ./people { Pair, People }
import ./tally

// `knots` ties together the rows of the undecided pairs, and `cases` those of all the pairs, so a
// case stays together once it's settled.
pub data Review { pairs: List<Pair>, undecided: List<Pair>, knots: Partition, cases: Partition }

// A verdict outlives the clues that led to it, so its pair is listed even if it's not `suggested`.
pub fn Review.new(people: People, suggested: [Pair]) -> Review {
  require suggested.all(pair => pair.b < people.size())

  var found = Set<Pair>()
  for pair in suggested { found.add(people.restate(pair)) }
  for pair in people.strangers { found.add(people.restate(pair)) }
  for row, home in people.persons.leaders {
    if home != row { found.add(Pair.between(row, home)) }
  }

  pairs = found.keys().sorted_by(pair => (pair.a, pair.b))
  undecided = pairs.filter(pair => people.verdict(pair) == :undecided)
  Review {
    knots: tally.knots_of(people.size(), undecided),
    cases: tally.knots_of(people.size(), pairs),
    pairs,
    undecided,
  }
}

// The pair to show for a row, which is an undecided one if it has any.
pub fn Review.pair_of(self, row: Size) -> Pair? {
  if @undecided.first_where(pair => pair.has(row)) is some(pair) { return pair }
  @pairs.first_where(pair => pair.has(row))
}

pub fn Review.has_more_forms(self, pair: Pair) -> Bool {
  @pairs.any(other => other != pair and (other.has(pair.a) or other.has(pair.b)))
}
