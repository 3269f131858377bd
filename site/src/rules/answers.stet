// Settles the pairs that a second visit has answered.
import ./census { Census }
import ./people { Pair }
import ./residence

// Those of `undecided` that have a row sent back, and both rows among `shown`.
pub fn answered(census: Census, undecided: [Pair], shown: Set<Size>) -> List<Pair> {
  undecided.filter(pair => {
    shown.has(pair.a)
      and shown.has(pair.b)
      and (census.forms[pair.a].visit == :sent_back or census.forms[pair.b].visit == :sent_back)
  })
}

// Gives the earliest answered pair the verdict that its card advises, and looks again, until none
// is left. Returns how many verdicts that took.
pub fn settle(edit census: Census, suggested: [Pair], shown: Set<Size>) -> Int {
  var count = 0
  loop {
    pairs = answered_in_order(census, suggested, shown)
    if pairs.is_empty() { return count }
    for pair in pairs {
      verdict = residence.advise(census, pair).verdict
      census.settle(pair, verdict)
      count += 1

      // Only making one person of two can change the other pairs.
      if verdict != :two_people { break }
    }
  }
}

fn answered_in_order(census: Census, suggested: [Pair], shown: Set<Size>) -> List<Pair> {
  people = census.people
  listed = (suggested + people.kept).map(pair => people.restate(pair))
  pairs = answered(census, people.undecided_among(listed), shown)
  Set.of(pairs).keys().sorted_by(pair => (pair.a, pair.b))
}
