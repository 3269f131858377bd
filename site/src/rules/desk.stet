// The census and its history. Every change goes through here, and is one step to undo.
import extra/undo { History }
import ./census { Census }
import ./changes { Change }
import ./forms { Form }
import ./people { Pair, Verdict }

const undo_steps = 100

pub type Desk { pub readonly census: Census, pub readonly history: History<Census> }
  claim @history.max_steps == undo_steps

pub fn Desk.new(take census: Census) -> Desk {
  Desk { census, history: History<Census>.new(max_steps: undo_steps) }
}

// Gives some rows the forms that were typed or pasted into their cells.
pub fn Desk.correct(edit self, corrections: [(Size, Form)]) {
  claim @census.forms.size == old @census.forms.size
  claim every row, before in old @census.forms {
    corrections.any(each => each.0 == row) or @census.forms[row] == before
  }

  claim @census == old @census or after_undo(self) == old @census

  var next = @census
  for (row, form) in corrections { next.set_form(row, form) }
  @move_to(next)
}

// A bulk edit. `rows` are those that match the filter.
pub fn Desk.edit_all(edit self, rows: [Size], change: Change) {
  require rows.all(row => row < @census.forms.size)
  claim @census.people == old @census.people and @census.forms.size == old @census.forms.size
  claim every row, before in old @census.forms {
    @census.forms[row] == if rows.has(row) { change.applied_to(before) } else { before }
  }

  claim @census == old @census or after_undo(self) == old @census

  var next = @census
  for row in rows { next.set_form(row, change.applied_to(@census.forms[row])) }
  @move_to(next)
}

pub fn Desk.decide(edit self, verdicts: [(Pair, Verdict)]) {
  // A visitor's row stays in the table, just as it was written.
  claim @census.forms == old @census.forms
  claim @census == old @census or after_undo(self) == old @census

  var next = @census
  for (pair, verdict) in verdicts { next.decide(pair, verdict) }
  @move_to(next)
}

// A change that makes no difference isn't a step, so Undo always does something.
pub fn Desk.move_to(edit self, take next: Census) {
  claim @census == next
  claim @census == old @census or after_undo(self) == old @census

  if next != @census { @history.record(replace(edit @census, next)) }
}

pub fn Desk.undo(edit self) { @history.undo(edit @census) }

pub fn Desk.redo(edit self) { @history.redo(edit @census) }

fn after_undo(take desk: Desk) -> Census {
  desk.undo()
  desk.census
}
