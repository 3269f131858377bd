// Settles the pairs that a second visit has answered.
import ./census { Census }
import ./people { Pair }
import ./residence
import ./review { Review }

// Those of `undecided` that have a row sent back, and both rows among `shown`.
pub fn answered(census: Census, undecided: [Pair], shown: Set<Size>) -> List<Pair> {
  undecided.filter(pair => {
    shown.has(pair.a)
      and shown.has(pair.b)
      and (census.forms[pair.a].visit == :sent_back or census.forms[pair.b].visit == :sent_back)
  })
}

// Gives the earliest answered pair the verdict that its card advises, and looks again, until none
// is left. Returns how many verdicts that took.
pub fn settle(edit census: Census, suggested: [Pair], shown: Set<Size>) -> Int {
  var count = 0
  loop {
    pairs = answered(census, Review(census.people, suggested).undecided, shown)
    pair = pairs.first() else return count
    census.decide(pair, residence.advise(census, pair).verdict)
    count += 1
  }
}
