// Compares the supervisor's count with who really lives on the island.
import ./census { Census }

// `extra` is how many times people are counted after their first. `missed` were made visitors of
// someone else, and `misplaced` count once, but at the wrong address.
pub data Audit { islanders: Int, extra: Int, missed: Int, misplaced: Int }

pub fn Audit.new(census: Census) -> Audit {
  // For each islander, this has whether each row that counts them is their home.
  var counts = Map<Int, List<Bool>>()
  for row, truth in census.truths {
    edit theirs = counts.get_or_insert(truth.islander, [])
    if census.people.counts(row) { theirs.push(truth.lives_here) }
  }

  Audit {
    islanders: counts.size,
    extra: counts.values().sum(theirs => max(theirs.size - 1, 0)),
    missed: counts.count((_, theirs) => theirs.is_empty()),
    misplaced: counts.count((_, theirs) => theirs == [false]),
  }
}

pub fn Audit.is_perfect(self) -> Bool { @extra == 0 and @missed == 0 and @misplaced == 0 }
