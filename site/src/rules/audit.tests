import ./census { Truth }
import ./people { Pair }
import ./samples { form }

test "the audit tells each kind of mistake from the others" {
  truths = [Truth { islander: 1 }, Truth { islander: 1, lives_here: false }, Truth { islander: 2 }]
  var census = Census(truths.map(truth => (form("Anna Flett", "", "Home"), truth)))
  expect Audit(census) == Audit { islanders: 2, extra: 1, missed: 0, misplaced: 0 }
  census.decide(Pair { a: 0, b: 1 }, :counts_at(:b))
  expect Audit(census) == Audit { islanders: 2, extra: 0, missed: 0, misplaced: 1 }
  census.decide(Pair { a: 0, b: 1 }, :counts_at(:a))
  expect Audit(census).is_perfect()
  census.decide(Pair { a: 0, b: 2 }, :counts_at(:a))
  expect Audit(census) == Audit { islanders: 2, extra: 0, missed: 1, misplaced: 0 }
}
