// How someone's rows stand once a verdict has made two people of them.
import ./forms { Form }
import ./people { Pair, People, Verdict }

// `home` is the row where they count, and `visits` are those where they're a visitor.
pub data Person { home: Size, visits: List<Size> }

pub data Split { leaving: Person, staying: Person }

fn Person.at(people: People, home: Size) -> Person {
  claim result.home == home
  claim every row: Size {
    result.visits.has(row) == (row != home and people.persons.leaders.get(row) == home)
  }

  var visits = List<Size>()
  for row, leader in people.persons.leaders {
    if leader == home and row != home { visits.push(row) }
  }

  Person { home, visits }
}

spec fn Person.has(self, row: Size) -> Bool { @home == row or @visits.has(row) }

// What a verdict on the card's pair would do to someone who's confirmed on other forms too.
pub fn Split.made_by(people: People, pair: Pair, verdict: Verdict) -> Split? {
  require pair.b < people.size() and (people.counts(pair.a) or people.counts(pair.b))

  spec is_on_a_third_form = any row in 0..people.size() {
    not pair.has(row) and people.are_one(row, pair.a) and people.are_one(row, pair.b)
  }

  claim if people.after_verdict(pair, verdict) returns later {
    (result is not none) == (is_on_a_third_form and not later.are_one(pair.a, pair.b))
  }

  // No confirmation is undone silently, except the very one that she's taking back.
  claim if people.after_verdict(pair, verdict) returns later {
    every other: Pair {
      is_undone = people.are_one(other.a, other.b) and not later.are_one(other.a, other.b)
      if is_undone and other != pair { result is not none }
    }
  }

  // It has all of that person's rows and no others, each with the row where it now counts.
  claim if result is some(split) {
    later = people.after_verdict(pair, verdict)
    every row in 0..people.size() {
      people.are_one(row, pair.a) == (split.leaving.has(row) or split.staying.has(row))
        and split.leaving.has(row) == (later.home(row) == split.leaving.home)
        and split.staying.has(row) == (later.home(row) == split.staying.home)
    }
  }

  if not people.are_one(pair.a, pair.b) or verdict is :counts_at(_) { return none }
  (visitor, home) = if people.counts(pair.a) { (pair.b, pair.a) } else { (pair.a, pair.b) }
  if Person.at(people, home).visits.all(row => row == visitor) { return none }

  after = people.after_verdict(pair, verdict)
  Split { leaving: Person.at(after, visitor), staying: Person.at(after, home) }
}

pub fn Split.still_stands(self, people: People) -> Bool {
  [@leaving, @staying].all(
    each => people.counts(each.home) and Person.at(people, each.home) == each
  )
}

pub fn Split.describe(self, forms: [Form]) -> Text {
  count = @leaving.visits.size + @staying.visits.size + 2
  "{forms[@staying.home].name}'s {count} forms now count as two people. "
    + "One {@leaving.describe(forms)}. The other {@staying.describe(forms)}."
}

fn Person.describe(self, forms: [Form]) -> Text {
  counts = "counts at {forms[@home].household}"
  if @visits.is_empty() { return counts }
  "{counts}, and is a visitor at {@visits.map(row => forms[row].household).join(" and at ")}"
}
