// What the supervisor has decided: which rows are one person, and at which of them they count.
import json { Json }
import ./partition { Partition }

pub data Pair { a: Size, b: Size } where a < b
pub Pair is Json

pub table Side | letter: Str {
  a            | "A"
  b            | "B"
}

pub type Verdict = undecided | counts_at(Side) | two_people

pub fn Pair.between(one: Size, other: Size) -> Pair {
  require one != other

  Pair { a: min(one, other), b: max(one, other) }
}

pub fn Pair.row(self, side: Side) -> Size {
  if side == :a { @a } else { @b }
}

pub fn Pair.has(self, row: Size) -> Bool { @a == row or @b == row }

pub spec fn share_no_row(verdicts: [(Pair, Verdict)]) -> Bool {
  every later, each in verdicts {
    every earlier in 0..later {
      not verdicts[earlier].0.has(each.0.a) and not verdicts[earlier].0.has(each.0.b)
    }
  }
}

// `row` used to count at `visitor`, and went along when that row lost to a third. If the verdict is
// taken back, the two leave together.
data Follower { row: Size, visitor: Size }
Follower is Json

// Whether both rows are still visitors of one person.
fn Follower.is_current(self, persons: Partition) -> Bool {
  home = persons.leaders.get(@row) else return false
  persons.leaders.get(@visitor) == home and home != @row and home != @visitor
}

// Each set of `persons` is one person, who counts at the row that leads it. `strangers` are the
// pairs that were ruled to be two people. `kept` are those that were sent back or reopened when the
// matcher didn't suggest them. They outlast a verdict, as a suggested pair does.
pub type People {
  pub readonly persons: Partition,
  pub readonly strangers: List<Pair>,
  followers: List<Follower> = [],
  pub readonly kept: List<Pair> = [],
}
  claim every pair in @strangers {
    pair.b < @persons.size() and @persons.leaders[pair.a] != @persons.leaders[pair.b]
  }
  claim every follower in @followers { follower.is_current(@persons) }
  claim every pair in @kept { pair.b < @persons.size() }

pub People is Json

pub fn People.new(size: Size) -> People {
  claim result.size() == size
  claim every row in 0..size { result.counts(row) }
  claim result.kept.is_empty()

  People { persons: Partition(size), strangers: [] }
}

pub fn People.size(self) -> Size { @persons.size() }

// The row at which this row's person counts.
pub fn People.home(self, row: Size) -> Size {
  require row < @size()

  @persons.leaders[row]
}

// A row that doesn't count is a visitor.
pub fn People.counts(self, row: Size) -> Bool { @persons.leaders.get(row) == row }

pub spec fn People.both_count(self, pair: Pair) -> Bool { @counts(pair.a) and @counts(pair.b) }

pub fn People.are_one(self, one: Size, other: Size) -> Bool {
  one < @size() and other < @size() and @home(one) == @home(other)
}

fn People.follows(self, row: Size, visitor: Size) -> Bool {
  @followers.has(Follower { row, visitor })
}

// Rows that are confirmed as one person count exactly once between them.
pub proof fn each_person_counts_once(people: People, row: Size) {
  require row < people.size()
  claim people.are_one(row, people.home(row)) and people.counts(people.home(row))
  claim every other in 0..people.size() {
    if people.are_one(row, other) and people.counts(other) { other == people.home(row) }
  }
}

fn People.are_same_two(self, one: Pair, other: Pair) -> Bool {
  (@are_one(one.a, other.a) and @are_one(one.b, other.b))
    or (@are_one(one.a, other.b) and @are_one(one.b, other.a))
}

// Restates a pair in terms of the rows that count. Someone may be on three forms, and once two of
// those are settled, the third has to be weighed against the one that won.
pub fn People.restate(self, pair: Pair) -> Pair {
  require pair.b < @size()
  claim @are_same_two(pair, result)
  claim @counts(result.a) or @counts(result.b)
  claim @are_one(pair.a, pair.b) or (@counts(result.a) and @counts(result.b))

  if not @are_one(pair.a, pair.b) { return Pair.between(@home(pair.a), @home(pair.b)) }
  if @counts(pair.a) { pair } else { Pair.between(pair.a, @home(pair.a)) }
}

// What has been decided about a pair, which should have been restated.
pub fn People.verdict(self, pair: Pair) -> Verdict {
  if @are_one(pair.a, pair.b) {
    return :counts_at(if @counts(pair.a) { :a } else { :b })
  }

  if @strangers.any(other => @are_same_two(pair, other)) { :two_people } else { :undecided }
}

// Those of `pairs` that have no verdict. There can be thousands of strangers, and `verdict` would
// go through them all for each pair.
pub fn People.undecided_among(self, pairs: [Pair]) -> List<Pair> {
  require pairs.all(pair => pair.b < @size())
  claim result == pairs.filter(pair => @verdict(pair) == :undecided)

  apart = Set.of(@strangers.map(pair => @restate(pair)))
  pairs.filter(pair => not @are_one(pair.a, pair.b) and not apart.has(@restate(pair)))
}

// Puts a pair on the list for good, unless the matcher has put it there.
pub fn People.keep(edit self, pair: Pair, suggested: [Pair]) {
  require pair.b < @size()

  if not suggested.has(pair) and not @kept.has(pair) { @kept.push(pair) }
}

// Whether these are `before`'s verdicts and kept pairs, with `pair` kept too if it needs to be.
pub spec fn People.is_keeping(self, before: People, pair: Pair, suggested: [Pair]) -> Bool {
  @persons == before.persons
    and @strangers == before.strangers
    and @followers == before.followers
    and every other: Pair {
      @kept.has(other) == (before.kept.has(other) or (other == pair and not suggested.has(pair)))
    }
}

// Replaces whatever was decided about a pair.
pub fn People.decide(edit self, pair: Pair, verdict: Verdict) {
  require pair.b < @size()
  claim @size() == old @size() and @kept == old @kept
  claim @verdict(pair) == verdict
  claim if verdict is :counts_at(side) { @counts(pair.row(side)) }

  // Giving the verdict that already stands changes nothing, so it's never a step to undo.
  spec is_restated = old @counts(pair.a) or old @counts(pair.b)
  claim if is_restated and old @verdict(pair) == verdict { identical(self, old self) }

  // Nobody else is moved, dropped or counted again.
  claim every row in 0..@size() {
    old @are_one(row, pair.a) or old @are_one(row, pair.b) or @home(row) == old @home(row)
  }

  // All the rows of both people go to the one that's chosen.
  claim every row in 0..@size() {
    is_theirs = old @are_one(row, pair.a) or old @are_one(row, pair.b)
    if is_theirs and verdict is :counts_at(side) { @home(row) == pair.row(side) }
  }

  // Any other verdict moves only the pair's visitor, if it has one, and the rows that came with it.
  spec visitor = if old @counts(pair.a) { pair.b } else { pair.a }
  claim every row in 0..@size() {
    came_along = old @follows(row, visitor) and not pair.has(row)
    leaves = old @are_one(pair.a, pair.b) and (row == visitor or came_along)
    if verdict is not :counts_at(_) {
      @home(row) == if leaves { visitor } else { old @home(row) }
    }
  }

  // Other people's verdicts can still be taken back in the same way.
  claim every row in 0..@size() {
    is_theirs = old @are_one(row, pair.a) or old @are_one(row, pair.b)
    is_theirs or every other in 0..@size() { @follows(row, other) == old @follows(row, other) }
  }

  // No other two are ruled to be different people, or stop being so.
  claim every other: Pair {
    old @are_same_two(pair, other) or @strangers.has(other) == old @strangers.has(other)
  }

  // So what was decided about any two other people stands.
  claim every other: Pair {
    is_theirs =
      [other.a, other.b].any(row => old @are_one(row, pair.a) or old @are_one(row, pair.b))
    is_theirs or @verdict(other) == old @verdict(other)
  }

  if (@counts(pair.a) or @counts(pair.b)) and @verdict(pair) == verdict { return }

  @reopen(pair)
  @settle(pair, verdict)
}

// Gives a verdict to a pair that has none.
pub fn People.settle(edit self, pair: Pair, verdict: Verdict) {
  proved require pair.b < @size() and @verdict(pair) == :undecided

  match verdict {
    :undecided => {}
    :counts_at(:a) => @join(pair.a, pair.b)
    :counts_at(:b) => @join(pair.b, pair.a)
    :two_people => @strangers.push(pair)
  }
}

pub fn People.after_verdict(take self, pair: Pair, verdict: Verdict) -> People {
  require pair.b < @size()

  @decide(pair, verdict)
  self
}

// A mistake leaves no trace, however many forms the two people are on. Changing a verdict is the
// same as giving the right one at first, and taking it back is the same as never giving it.
pub proof fn a_verdict_can_be_put_right(
  people: People,
  pair: Pair,
  mistake: Verdict,
  right: Verdict,
) {
  require people.both_count(pair) and people.verdict(pair) == :undecided
  claim people.after_verdict(pair, mistake).after_verdict(pair, :undecided) == people
  claim people.after_verdict(pair, mistake).after_verdict(pair, right)
    == people.after_verdict(pair, right)

  wrong = people.after_verdict(pair, mistake)
  reopened = wrong.after_verdict(pair, :undecided)
  prove reopened.strangers == people.strangers
  if mistake is :counts_at(side) {
    visitor = if side == :a { pair.b } else { pair.a }
    added = people.would_follow(visitor)
    prove wrong.followers == people.followers + added
    prove every row in 0..people.size() {
      wrong.follows(row, visitor) == (row != visitor and people.home(row) == visitor)
    }

    prove every row in 0..people.size() { reopened.home(row) == people.home(row) }
    prove reopened.persons == people.persons
    filter_join(people.followers, added, each => each.is_current(people.persons))
    filter_all(people.followers, each => each.is_current(people.persons))
    filter_none(added, each => each.is_current(people.persons))
  }

  prove reopened.followers == people.followers
}

fn People.reopen(edit self, pair: Pair) {
  require pair.b < @size()
  claim @verdict(pair) == :undecided

  if not @are_one(pair.a, pair.b) {
    @strangers = @strangers.filter(other => not @are_same_two(pair, other))
  } else if @counts(pair.a) {
    @part(pair.b, pair.a)
  } else {
    @part(pair.a, pair.b)
  }
}

// Makes one person of two, who counts at `winner`.
fn People.join(edit self, winner: Size, loser: Size) {
  proved require winner != loser and max(winner, loser) < @size()
  proved require @verdict(Pair.between(winner, loser)) == :undecided

  claim if old @counts(winner) {
    @followers == old @followers + old @would_follow(@home(loser))
  }

  followers = @followers + @would_follow(@home(loser))
  @persons.join(winner, loser)
  @followers = followers.filter(each => each.is_current(@persons))
}

fn People.would_follow(self, visitor: Size) -> List<Follower> {
  claim every each: Follower {
    result.has(each)
      == (each.visitor == visitor
        and each.row != visitor
        and @persons.leaders.get(each.row) == visitor)
  }

  var followers = List<Follower>()
  for row, home in @persons.leaders {
    if home == visitor and row != visitor { followers.push(Follower { row, visitor }) }
  }

  followers
}

// Makes `visitor` and its followers a different person from `staying`.
fn People.part(edit self, visitor: Size, staying: Size) {
  require visitor < @size()

  leaving = @followers.filter(each => each.visitor == visitor and each.row != staying)
  @persons.split_off(visitor, leaving.map(each => each.row))
  @followers = @followers.filter(each => each.is_current(@persons))
}
