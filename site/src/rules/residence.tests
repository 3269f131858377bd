import ./forms { Nights, Role }
import ./samples { census_of, form }

fn bed(role: Role, nights: Nights?, was_here: Bool = true) -> Form {
  Form { ..form("Anna Flett", "2006-03-11", "Home"), role, nights, was_here }
}

fn at_a(reason: Reason) -> Advice { Advice { verdict: :counts_at(:a), reason } }

expect from_forms(bed(:child, 1), bed(:crew, 6)) == at_a(:ashore)
expect from_forms(bed(:student, 3), bed(:child, 7)) == at_a(:term_time)
expect from_forms(bed(:child, 4, was_here: false), bed(:child, 3)) == at_a(:most_nights)
expect from_forms(bed(:child, 3), bed(:child, 3, was_here: false)) == at_a(:census_night)
expect from_forms(bed(:child, 3), bed(:child, 3)) == Advice { reason: :tied }
expect from_forms(bed(:child, 5), bed(:child, 3)) == Advice { reason: :nights_disputed }
expect from_forms(bed(:child, 5), bed(:child, none)) == Advice { reason: :nights_missing }

expect from_forms(bed(:child, 2), Form { ..bed(:student, 5), name: "A. Flett" })
  == Advice { reason: :weak_match }

test "the advice doesn't depend on which form came first" (
  one: (Role, Nights?, Bool),
  other: (Role, Nights?, Bool),
) {
  (a, b) = (bed(one.0, one.1, was_here: one.2), bed(other.0, other.1, was_here: other.2))
  mirrored: Verdict = match from_forms(a, b).verdict {
    :counts_at(:a) => :counts_at(:b)
    :counts_at(:b) => :counts_at(:a)
    else => :undecided
  }

  expect from_forms(b, a).verdict == mirrored
}

test "a second visit to either door overrules the forms" (row: Bool) {
  var census =
    Census([(bed(:child, 2), Truth { islander: 1 }), (bed(:student, 5), Truth { islander: 2 })])
  expect advise(census, Pair { a: 0, b: 1 }).verdict == :counts_at(:b)
  census.set_form(Int(row), Form { ..census.forms[Int(row)], visit: :sent_back })
  expect advise(census, Pair { a: 0, b: 1 }).verdict == :two_people
}

test "a pair isn't clear if a row is hidden, or is in another pair" {
  census = census_of([bed(:child, 2), bed(:student, 5), bed(:crew, 1)])
  (first, second) = (Pair { a: 0, b: 1 }, Pair { a: 1, b: 2 })
  all: List<Size> = [0, 1, 2]
  expect clear_cases(census, [first], Set.of(all)) == [(first, :counts_at(:b))]
  expect clear_cases(census, [first], Set.of(all[1..])) == []
  expect clear_cases(census, [first, second], Set.of(all)) == []
}

test "after a second visit, a pair is clear only if the door agrees with the forms" {
  (truth, is_clear) =
    each((Truth { islander: 1, lives_here: false }, true), (Truth { islander: 2 }, false))
  census = Census([
    (Form { ..bed(:child, 2), visit: :sent_back }, truth),
    (bed(:student, 5), Truth { islander: 1 }),
  ])
  both: List<Size> = [0, 1]
  expect clear_cases(census, [Pair { a: 0, b: 1 }], Set.of(both)).size == Int(is_clear)
}
