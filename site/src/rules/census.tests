import ./audit { Audit }
import ./matching
import ./residence
import ./review { Review }
import ./rows
import ./samples
import ./tally { Tally }

// Works out from a save all that the page does, and returns the figures once every pair is
// reopened.
fn open_and_reopen(save: Str) -> Tally? {
  var census = try json.try_decode<Census>(save)
  suggested = matching.search(census.forms).pairs
  review = Review(census.people, suggested)
  every_row = rows.all(census, review).map(row => row.id)
  _ = residence.clear_cases(census, review.undecided, Set.of(every_row))
  _ = Audit(census)
  for pair in review.pairs { census.decide(census.people.restate(pair), :undecided) }
  tally.tally(census.people, Review(census.people, suggested).knots, every_row)
}

// A save that has visitors, a follower, two strangers and a kept pair.
fn sample_save() -> Text {
  var census = samples.census_of(
    List.filled_by(4, row => samples.form("Anna Flett", "2006-03-11", "House {row}"))
  )
  census.decide(Pair { a: 0, b: 1 }, :counts_at(:b))
  census.decide(Pair { a: 1, b: 2 }, :counts_at(:b))
  census.decide(Pair { a: 2, b: 3 }, :two_people)
  census.keep(Pair { a: 0, b: 3 }, [])
  json.encode(census)
}

expect open_and_reopen(sample_save()) == Tally { listed: 4, counted: 4, could_fall: 3 }

test "a save with any one digit wrong is refused, or else can be worked on" {
  save = sample_save()
  for at, byte in save.bytes {
    if not byte.is_digit() { continue }
    for digit in 0..=9 {
      figures = open_and_reopen("{save[..at]}{digit}{save[at + 1..]}") else continue
      expect figures.listed == 4 and figures.counted == 4
    }
  }
}
