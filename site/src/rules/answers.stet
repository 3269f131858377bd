// Settles the pairs that a second visit has answered.
import ./census { Census }
import ./people { Pair, People }
import ./residence

// Those of `undecided` that have a row sent back, and both rows among `matching_rows`.
pub fn answered(census: Census, undecided: [Pair], matching_rows: Set<Size>) -> List<Pair> {
  undecided.filter(pair => {
    matching_rows.has(pair.a)
      and matching_rows.has(pair.b)
      and (census.forms[pair.a].visit == :sent_back or census.forms[pair.b].visit == :sent_back)
  })
}

// Gives the earliest answered pair the verdict that its card advises, and looks again, until none
// is left. Returns how many verdicts that took.
pub fn settle(edit census: Census, suggested: [Pair], matching_rows: Set<Size>) -> Int {
  require suggested.all(pair => pair.b < census.forms.size)
  claim census.forms == old census.forms and census.truths == old census.truths
  claim census.people.kept == old census.people.kept
  claim overrules_nothing(old census.people, census.people)
  claim leaves_hidden_rows(old census.people, census.people, matching_rows)
  claim none_is_answered(census, suggested, matching_rows)

  spec before = census
  var count = 0
  loop {
    invariant census.forms == before.forms and census.truths == before.truths
    invariant census.people.kept == before.people.kept
    invariant overrules_nothing(before.people, census.people)
    invariant leaves_hidden_rows(before.people, census.people, matching_rows)

    pairs = answered_in_order(census, suggested, matching_rows)
    if pairs.is_empty() { return count }
    for at, pair in pairs {
      invariant census.forms == before.forms and census.truths == before.truths
      invariant census.people.kept == before.people.kept
      invariant overrules_nothing(before.people, census.people)
      invariant leaves_hidden_rows(before.people, census.people, matching_rows)
      invariant every i in at..pairs.size {
        census.people.both_count(pairs[i]) and census.people.verdict(pairs[i]) == :undecided
      }

      verdict = residence.advise(census, pair).verdict
      census.settle(pair, verdict)
      count += 1

      // Only making one person of two can change the other pairs.
      if verdict != :two_people { break }
    }
  }
}

fn answered_in_order(census: Census, suggested: [Pair], matching_rows: Set<Size>) -> List<Pair> {
  require suggested.all(pair => pair.b < census.forms.size)
  claim result.all_distinct(pair => pair)
  claim every pair in result {
    census.people.both_count(pair) and is_answered(census, pair, matching_rows)
  }

  claim if result.is_empty() { none_is_answered(census, suggested, matching_rows) }

  people = census.people
  listed = (suggested + people.kept).map(pair => people.restate(pair))
  pairs = answered(census, people.undecided_among(listed), matching_rows)
  Set.of(pairs).keys().sorted_by(pair => (pair.a, pair.b))
}

// Rows that were confirmed as one person still are, and those that were ruled different aren't.
pub spec fn overrules_nothing(before: People, after: People) -> Bool {
  every pair: Pair {
    (if before.are_one(pair.a, pair.b) { after.are_one(pair.a, pair.b) })
      and (if before.verdict(pair) == :two_people { after.verdict(pair) == :two_people })
  }
}

// Someone who counted at a row outside the filter still counts there, with the same rows.
pub spec fn leaves_hidden_rows(before: People, after: People, matching_rows: Set<Size>) -> Bool {
  after.size() == before.size() and every row in 0..before.size() {
    after.home(row) == before.home(row)
      or (matching_rows.has(before.home(row)) and matching_rows.has(after.home(row)))
  }
}

pub spec fn none_is_answered(census: Census, suggested: [Pair], matching_rows: Set<Size>) -> Bool {
  every pair in suggested + census.people.kept {
    pair.b < census.people.size()
      and not is_answered(census, census.people.restate(pair), matching_rows)
  }
}

spec fn is_answered(census: Census, pair: Pair, matching_rows: Set<Size>) -> Bool {
  pair.b < census.forms.size
    and census.people.verdict(pair) == :undecided
    and [pair.a, pair.b].all(row => matching_rows.has(row))
    and [pair.a, pair.b].any(row => census.forms[row].visit == :sent_back)
}
