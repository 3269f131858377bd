// The census and its history. Every change goes through here, and is one step to undo.
import extra/undo { History }
import ./answers
import ./census { Census }
import ./changes { Change }
import ./forms { Form }
import ./households
import ./people { Pair, People, Verdict, share_no_row }
import ./review { Review }

const undo_steps = 100

pub type Desk { pub readonly census: Census, pub readonly history: History<Census> }
  claim @history.max_steps == undo_steps

pub fn Desk.new(take census: Census) -> Desk {
  Desk { census, history: History<Census>.new(max_steps: undo_steps) }
}

// Gives some rows the forms that were typed or pasted into their cells, and returns how many others
// came along. A change to several rows is a bulk edit, so it may bring only `matching_rows`.
pub fn Desk.correct(edit self, corrections: [(Size, Form)], matching_rows: Set<Size>) -> Int {
  spec before = old @census.forms
  spec edited = as_typed(old @census, corrections).forms
  claim @census.people == old @census.people and @census.truths == old @census.truths
  claim fails
    == (households.is_torn(before, edited)
      or (corrections.size > 1 and households.needs_hidden_row(before, edited, matching_rows)))
  claim if fails {
    identical(self, old self)
  } else {
    households.has_come_along(before, edited, @census.forms)
      and result == households.count_differing(edited, @census.forms)
  }

  claim households.leaves_nobody_behind(before, @census.forms)
  claim if corrections.size > 1 and corrections.all(each => matching_rows.has(each.0)) {
    every row, form in before { matching_rows.has(row) or @census.forms[row] == form }
  }

  claim @census == old @census or after_undo(self) == old @census

  var next = as_typed(@census, corrections)
  reach: read Set<Size>? = if corrections.size > 1 { matching_rows } else { none }
  count = households.bring_along(edit next, @census.forms, reach)
  @move_to(next)
  count
}

// The census with the corrections made, before anyone comes along.
fn as_typed(census: Census, corrections: [(Size, Form)]) -> Census {
  claim result.people == census.people and result.truths == census.truths
  claim result.forms.size == census.forms.size
  claim every row, before in census.forms {
    corrections.any(each => each.0 == row) or result.forms[row] == before
  }

  // Each correction is made, unless a later one is for the same row.
  claim every at, correction in corrections {
    is_last = every later in at + 1..corrections.size { corrections[later].0 != correction.0 }
    if is_last { result.forms.get(correction.0) == correction.1 }
  }

  var next = census
  for (row, form) in corrections { next.set_form(row, form) }
  next
}

// A bulk edit. `rows` are those that match the filter, and no other may change. So it's refused if
// one would have to come along.
pub fn Desk.edit_all(edit self, rows: [Size], change: Change) {
  require rows.all(row => row < @census.forms.size)
  claim @census.people == old @census.people and @census.truths == old @census.truths
  claim @census.forms.size == old @census.forms.size
  claim every row, before in old @census.forms {
    if succeeds and rows.has(row) {
      change.turns(before, @census.forms[row])
    } else {
      @census.forms[row] == before
    }
  }

  // It's refused just when a row that would move has one of its household hidden, and elsewhere.
  spec forms = old @census.forms
  claim fails
    == (change is :district(new) and any row in rows {
      forms[row].district != new and any other, form in forms {
        not rows.has(other) and form.household == forms[row].household and form.district != new
      }
    })

  claim if fails { identical(self, old self) }
  claim households.leaves_nobody_behind(forms, @census.forms)
  claim @census == old @census or after_undo(self) == old @census

  var next = @census
  for row in rows { next.set_form(row, change.applied_to(@census.forms[row])) }
  _ = households.bring_along(edit next, @census.forms, Set.of(rows))
  @move_to(next)
}

pub fn Desk.send_back(edit self, pair: Pair, suggested: [Pair]) {
  require pair.b < @census.forms.size
  claim @census.people.is_keeping(old @census.people, pair, suggested)
  claim @census.truths == old @census.truths and @census.forms.size == old @census.forms.size
  claim every row, before in old @census.forms {
    @census.forms[row] == if pair.has(row) { Form { ..before, visit: :sent_back } } else { before }
  }

  claim @census == old @census or after_undo(self) == old @census

  var next = @census
  for row in [pair.a, pair.b] {
    next.set_form(row, Form { ..@census.forms[row], visit: :sent_back })
  }

  next.keep(pair, suggested)
  @move_to(next)
}

// Takes back a pair's verdict. A pair that has none was only being looked at, and isn't kept.
pub fn Desk.reopen(edit self, pair: Pair, suggested: [Pair]) {
  require pair.b < @census.forms.size
  claim @census.forms == old @census.forms and @census.truths == old @census.truths
  claim if old @census.people.verdict(pair) == :undecided {
    identical(self, old self)
  } else {
    @census.people.is_keeping(old @census.people.after_verdict(pair, :undecided), pair, suggested)
  }

  claim @census == old @census or after_undo(self) == old @census

  if @census.people.verdict(pair) == :undecided { return }

  var next = @census
  next.decide(pair, :undecided)
  next.keep(pair, suggested)
  @move_to(next)
}

pub fn Desk.decide(edit self, verdicts: [(Pair, Verdict)]) {
  // Taking a verdict back is left to `reopen`, which sees that its pair isn't lost.
  require verdicts.all(each => each.1 != :undecided)
  claim @census.people.kept == old @census.people.kept

  // A visitor's row stays in the table, just as it was written.
  claim @census.forms == old @census.forms and @census.truths == old @census.truths
  claim @census.people == after_verdicts(old @census.people, verdicts)

  // When several pairs of different people are settled at once, every verdict stands.
  spec are_separate = share_no_row(verdicts)
    and every each in verdicts { old @census.people.both_count(each.0) }
  claim if are_separate {
    every each in verdicts { @census.people.verdict(each.0) == each.1 }
  }

  claim @census == old @census or after_undo(self) == old @census

  var next = @census
  for at, (pair, verdict) in verdicts {
    invariant if are_separate {
      every i in at..verdicts.size { next.people.both_count(verdicts[i].0) }
    }

    invariant if are_separate {
      every i in 0..at {
        (done, given) = verdicts[i]
        done.b < next.people.size()
          and next.people.verdict(done) == given
          and done.has(next.people.home(done.a))
          and done.has(next.people.home(done.b))
      }
    }

    next.decide(pair, verdict)
  }

  @move_to(next)
}

spec fn after_verdicts(people: People, verdicts: [(Pair, Verdict)]) -> People {
  (pair, verdict) = verdicts.last() else return people
  before = after_verdicts(people, verdicts[..verdicts.size - 1])
  if pair.b < before.size() { before.after_verdict(pair, verdict) } else { before }
}

// Returns how many verdicts it gave. `matching_rows` are those that matched the filter beforehand.
pub fn Desk.settle_answered(edit self, suggested: [Pair], matching_rows: Set<Size>) -> Int {
  require suggested.all(pair => pair.b < @census.forms.size)
  claim @census.forms == old @census.forms and @census.truths == old @census.truths
  claim @census.people.kept == old @census.people.kept
  claim answers.overrules_nothing(old @census.people, @census.people)
  claim answers.leaves_hidden_rows(old @census.people, @census.people, matching_rows)
  claim answers.none_is_answered(@census, suggested, matching_rows)
  claim @census == old @census or after_undo(self) == old @census

  var next = @census
  count = answers.settle(edit next, suggested, matching_rows)
  @move_to(next)
  count
}

// A change that makes no difference isn't a step, so Undo always does something.
pub fn Desk.move_to(edit self, take next: Census) {
  claim @census == next
  claim if next == old @census { identical(self, old self) }
  claim @census == old @census or after_undo(self) == old @census

  if next != @census { @history.record(replace(edit @census, next)) }
}

pub fn Desk.undo(edit self) { @history.undo(edit @census) }

pub fn Desk.redo(edit self) { @history.redo(edit @census) }

fn after_undo(take desk: Desk) -> Census {
  desk.undo()
  desk.census
}

fn after_undo_and_redo(take desk: Desk) -> Census {
  desk.undo()
  desk.redo()
  desk.census
}

pub proof fn redo_restores_what_was_undone(desk: Desk) {
  require desk.history.can_undo()
  claim after_undo_and_redo(desk) == desk.census
}

fn waiting_after_send_back(take desk: Desk, pair: Pair, suggested: [Pair]) -> List<Pair> {
  desk.send_back(pair, suggested)
  Review(desk.census.people, suggested).undecided
}

fn waiting_after_reopen(take desk: Desk, pair: Pair, suggested: [Pair]) -> List<Pair> {
  desk.reopen(pair, suggested)
  Review(desk.census.people, suggested).undecided
}

// Whoever made the pair on the card, it's waiting for a verdict once it's sent back or reopened.
pub proof fn no_doubt_is_dropped(desk: Desk, pair: Pair, suggested: [Pair]) {
  require pair.b < desk.census.forms.size and desk.census.people.restate(pair) == pair

  spec is_undecided = desk.census.people.verdict(pair) == :undecided
  claim if waiting_after_send_back(desk, pair, suggested) returns waiting {
    waiting.has(pair) == is_undecided
  }

  claim if waiting_after_reopen(desk, pair, suggested) returns waiting {
    is_undecided or waiting.has(pair)
  }
}
