// The three figures on a heading, for any group of rows.
import extra/data_table/showing
import ./partition { Partition }
import ./people { Pair, People, Verdict }

// Both rows of an undecided pair count until it's settled, so a figure can only fall.
pub data Tally { listed: Int, counted: Int, could_fall: Int }

// A knot is the rows that undecided pairs tie together. At worst, each knot is one person.
pub fn knots_of(size: Size, pairs: [Pair]) -> Partition {
  require pairs.all(pair => pair.b < size)
  claim result.size() == size
  claim every pair in pairs { result.leaders[pair.a] == result.leaders[pair.b] }

  var knots = Partition(size)
  for pair in pairs {
    if knots.leaders[pair.a] != knots.leaders[pair.b] { knots.join(pair.a, pair.b) }
  }

  knots
}

pub fn counted(people: People, rows: [Size]) -> Int { rows.count(row => people.counts(row)) }

pub fn tally(people: People, knots: Partition, rows: [Size]) -> Tally {
  require knots.size() == people.size()
  claim result.listed == rows.size and result.counted == counted(people, rows)
  claim 0 <= result.could_fall <= result.counted

  // However the undecided pairs are settled, the figure stays within what the heading says.
  claim every later: People {
    if rows.all_distinct(row => row) and is_outcome(people, knots, later) {
      result.counted - result.could_fall <= counted(later, rows) <= result.counted
    }
  }

  // However a knot is settled, those who stay apart need a row each. If there are more of them
  // than it has rows outside the group, the group is sure of the rest.
  group = Set.of(rows)
  apart = staying_apart(people, knots)
  outside = counted_rows(people).filter(row => not group.has(row))
  var surplus = List.filled(knots.size(), 0)
  for row in apart { surplus[knots.leaders[row]] += 1 }
  for row in outside { surplus[knots.leaders[row]] -= 1 }
  crowd = apart.filter(row => surplus[knots.leaders[row]] > 0)
  exits = outside.filter(row => surplus[knots.leaders[row]] > 0)

  // Each of the crowd ends up counted at a different row, which is in the group or is an exit.
  prove every later: People {
    if is_outcome(people, knots, later) { crowd.size <= counted(later, rows) + exits.size }
  } by {
    if is_outcome(people, knots, later) {
      pigeonhole(
        crowd,
        row => later.persons.leaders.get(row) else row,
        rows.filter(row => later.counts(row)) + exits,
      )
    }
  }

  now = counted(people, rows)
  sure = Size(crowd.size - exits.size)
  Tally { listed: rows.size, counted: now, could_fall: now - sure }
}

fn counted_rows(people: People) -> List<Size> {
  claim every row: Size { result.has(row) == people.counts(row) }
  claim result.all_distinct(row => row)

  var rows = List<Size>()
  for row in 0..people.size() {
    if people.counts(row) { rows.push(row) }
  }

  rows
}

// Rows that no undecided pairs can make one person: from each knot, two that were ruled to be
// different people if it has any, and otherwise its leader.
fn staying_apart(people: People, knots: Partition) -> List<Size> {
  require knots.size() == people.size()
  claim every row in result { people.counts(row) }
  claim every later: People {
    if is_outcome(people, knots, later) {
      result.all_distinct(row => later.persons.leaders.get(row) else row)
    }
  }

  var strangers_in = Map<Size, Pair>()
  for pair in people.strangers {
    invariant every leader, two in strangers_in {
      people.strangers.has(two)
        and knots.leaders[people.home(two.a)] == leader
        and knots.leaders[people.home(two.b)] == leader
    }

    knot = knots.leaders[people.home(pair.a)]
    if knot == knots.leaders[people.home(pair.b)] { strangers_in[knot] = pair }
  }

  counted_rows(people).filter(row => match strangers_in.get(knots.leaders[row]) {
    some(pair) => row == people.home(pair.a) or row == people.home(pair.b)
    none => row == knots.leaders[row]
  })
}

// Whether `later` could come of settling undecided pairs: no verdict is taken back, and people only
// move within their knot.
spec fn is_outcome(now: People, knots: Partition, later: People) -> Bool {
  later.size() == now.size()
    and knots.size() == now.size()
    and (every pair in now.strangers { later.strangers.has(pair) })
    and every row in 0..now.size() {
      if now.counts(row) {
        now.counts(later.home(row)) and knots.leaders[later.home(row)] == knots.leaders[row]
      } else {
        later.home(row) == later.home(now.home(row))
      }
    }
}

// So `is_outcome` covers every run of verdicts, beginning with none.
pub proof fn settling_gives_an_outcome(
  now: People,
  knots: Partition,
  later: People,
  pair: Pair,
  verdict: Verdict,
) {
  require is_outcome(now, knots, later)
  require now.counts(pair.a)
    and now.counts(pair.b)
    and knots.leaders[pair.a] == knots.leaders[pair.b]
  require later.verdict(later.restate(pair)) == :undecided
  claim is_outcome(now, knots, now)
  claim is_outcome(now, knots, later.after_verdict(later.restate(pair), verdict))
}

// However the table groups its rows, the subtotals add up to the same figure. `showing.groups` is
// what the table calls, with each row's value in the chosen column as `names`.
pub proof fn subtotals_add_up(people: People, rows: [Size], names: [Text]) {
  require every row in rows { row < names.size }
  claim showing.groups(rows, names).values().sum(group => counted(people, group))
    == counted(people, rows)

  sum_by_groups(
    rows,
    row => names.get(row) else "",
    showing.groups(rows, names),
    row => Int(people.counts(row)),
  )
}
