// The census and its history. Every change goes through here, and is one step to undo.
import extra/undo { History }
import ./census { Census }
import ./changes { Change }
import ./forms { Form }
import ./people { Pair, People, Verdict, share_no_row }

const undo_steps = 100

pub type Desk { pub readonly census: Census, pub readonly history: History<Census> }
  claim @history.max_steps == undo_steps

pub fn Desk.new(take census: Census) -> Desk {
  Desk { census, history: History<Census>.new(max_steps: undo_steps) }
}

// Gives some rows the forms that were typed or pasted into their cells.
pub fn Desk.correct(edit self, corrections: [(Size, Form)]) {
  claim @census.people == old @census.people and @census.truths == old @census.truths
  claim @census.forms.size == old @census.forms.size
  claim every row, before in old @census.forms {
    corrections.any(each => each.0 == row) or @census.forms[row] == before
  }

  // Each correction is made, unless a later one is for the same row.
  claim every at, correction in corrections {
    is_last = every later in at + 1..corrections.size { corrections[later].0 != correction.0 }
    if is_last { @census.forms.get(correction.0) == correction.1 }
  }

  claim @census == old @census or after_undo(self) == old @census

  var next = @census
  for (row, form) in corrections { next.set_form(row, form) }
  @move_to(next)
}

// A bulk edit. `rows` are those that match the filter.
pub fn Desk.edit_all(edit self, rows: [Size], change: Change) {
  require rows.all(row => row < @census.forms.size)
  claim @census.people == old @census.people and @census.truths == old @census.truths
  claim @census.forms.size == old @census.forms.size
  claim every row, before in old @census.forms {
    if rows.has(row) {
      change.turns(before, @census.forms[row])
    } else {
      @census.forms[row] == before
    }
  }

  claim @census == old @census or after_undo(self) == old @census

  var next = @census
  for row in rows { next.set_form(row, change.applied_to(@census.forms[row])) }
  @move_to(next)
}

pub fn Desk.decide(edit self, verdicts: [(Pair, Verdict)]) {
  // A visitor's row stays in the table, just as it was written.
  claim @census.forms == old @census.forms and @census.truths == old @census.truths
  claim @census.people == after_verdicts(old @census.people, verdicts)

  // When several pairs of different people are settled at once, every verdict stands.
  spec are_separate = share_no_row(verdicts)
    and every each in verdicts { old @census.people.both_count(each.0) }
  claim if are_separate {
    every each in verdicts { @census.people.verdict(each.0) == each.1 }
  }

  claim @census == old @census or after_undo(self) == old @census

  var next = @census
  for at, (pair, verdict) in verdicts {
    invariant if are_separate {
      every i in at..verdicts.size { next.people.both_count(verdicts[i].0) }
    }

    invariant if are_separate {
      every i in 0..at {
        (done, given) = verdicts[i]
        done.b < next.people.size()
          and next.people.verdict(done) == given
          and done.has(next.people.home(done.a))
          and done.has(next.people.home(done.b))
      }
    }

    next.decide(pair, verdict)
  }

  @move_to(next)
}

spec fn after_verdicts(people: People, verdicts: [(Pair, Verdict)]) -> People {
  (pair, verdict) = verdicts.last() else return people
  before = after_verdicts(people, verdicts[..verdicts.size - 1])
  if pair.b < before.size() { before.after_verdict(pair, verdict) } else { before }
}

// A change that makes no difference isn't a step, so Undo always does something.
pub fn Desk.move_to(edit self, take next: Census) {
  claim @census == next
  claim if next == old @census { identical(self, old self) }
  claim @census == old @census or after_undo(self) == old @census

  if next != @census { @history.record(replace(edit @census, next)) }
}

pub fn Desk.undo(edit self) { @history.undo(edit @census) }

pub fn Desk.redo(edit self) { @history.redo(edit @census) }

fn after_undo(take desk: Desk) -> Census {
  desk.undo()
  desk.census
}

fn after_undo_and_redo(take desk: Desk) -> Census {
  desk.undo()
  desk.redo()
  desk.census
}

pub proof fn redo_restores_what_was_undone(desk: Desk) {
  require desk.history.can_undo()
  claim after_undo_and_redo(desk) == desk.census
}
