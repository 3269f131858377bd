// The three figures on a heading, for any group of rows.
import extra/data_table/showing
import ./partition { Partition }
import ./people { Pair, People, Verdict }

// Both rows of an undecided pair count until it's settled, so a figure can only fall.
pub data Tally { listed: Int, counted: Int, could_fall: Int }

// A knot is the rows that undecided pairs tie together. At worst, each knot is one person.
pub fn knots_of(size: Size, pairs: [Pair]) -> Partition {
  require pairs.all(pair => pair.b < size)
  claim result.size() == size
  claim every pair in pairs { result.leaders[pair.a] == result.leaders[pair.b] }

  var knots = Partition(size)
  for pair in pairs {
    if knots.leaders[pair.a] != knots.leaders[pair.b] { knots.join(pair.a, pair.b) }
  }

  knots
}

pub fn counted(people: People, rows: [Size]) -> Int { rows.count(row => people.counts(row)) }

pub fn tally(people: People, knots: Partition, rows: [Size]) -> Tally {
  require knots.size() == people.size()
  claim result.listed == rows.size and result.counted == counted(people, rows)
  claim 0 <= result.could_fall <= result.counted

  // However the undecided pairs are settled, the figure stays within what the heading says.
  claim every later: People {
    if rows.all_distinct(row => row) and is_outcome(people, knots, later) {
      result.counted - result.could_fall <= counted(later, rows) <= result.counted
    }
  }

  // The group is sure of one person from each knot that lies wholly inside it.
  leaving = knots_that_leave(people, knots, Set.of(rows))
  sure =
    rows.filter(row => people.counts(row) and knots.leaders[row] == row and not leaving.has(row))

  // Each of those ends up counted at a different row of the group.
  prove every later: People {
    if rows.all_distinct(row => row) and is_outcome(people, knots, later) {
      sure.size <= counted(later, rows)
    }
  } by {
    if rows.all_distinct(row => row) and is_outcome(people, knots, later) {
      pigeonhole(
        sure,
        row => later.persons.leaders.get(row) else row,
        rows.filter(row => later.counts(row)),
      )
    }
  }

  now = counted(people, rows)
  Tally { listed: rows.size, counted: now, could_fall: now - sure.size }
}

// The leaders of the knots that have a row which counts outside the group.
fn knots_that_leave(people: People, knots: Partition, group: Set<Size>) -> Set<Size> {
  claim every row in 0..knots.size() {
    if people.counts(row) and not group.has(row) { result.has(knots.leaders[row]) }
  }

  var leaving = Set<Size>()
  for row, leader in knots.leaders {
    if people.counts(row) and not group.has(row) { leaving.add(leader) }
  }

  leaving
}

// Whether `later` could come of settling undecided pairs: no visitor counts again, and people only
// move within their knot.
spec fn is_outcome(now: People, knots: Partition, later: People) -> Bool {
  later.size() == now.size() and knots.size() == now.size() and every row in 0..now.size() {
    if now.counts(row) {
      now.counts(later.home(row)) and knots.leaders[later.home(row)] == knots.leaders[row]
    } else {
      not later.counts(row)
    }
  }
}

// So `is_outcome` covers every run of verdicts, beginning with none.
pub proof fn settling_gives_an_outcome(
  now: People,
  knots: Partition,
  later: People,
  pair: Pair,
  verdict: Verdict,
) {
  require is_outcome(now, knots, later)
  require now.counts(pair.a)
    and now.counts(pair.b)
    and knots.leaders[pair.a] == knots.leaders[pair.b]
  require later.verdict(later.restate(pair)) == :undecided
  claim is_outcome(now, knots, now)
  claim is_outcome(now, knots, later.after_verdict(later.restate(pair), verdict))
}

// However the table groups its rows, the subtotals add up to the same figure. `showing.groups` is
// what the table calls, with each row's value in the chosen column as `names`.
pub proof fn subtotals_add_up(people: People, rows: [Size], names: [Text]) {
  require every row in rows { row < names.size }
  claim showing.groups(rows, names).values().sum(group => counted(people, group))
    == counted(people, rows)

  sum_by_groups(
    rows,
    row => names.get(row) else "",
    showing.groups(rows, names),
    row => Int(people.counts(row)),
  )
}
