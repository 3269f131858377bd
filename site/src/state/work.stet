// The census as it stands, and what follows from it. It's saved in the browser after each change.
import storage
import widgets/toasts
import ../island/island
import ../rules/census { Census }
import ../rules/changes { Change }
import ../rules/desk { Desk }
import ../rules/forms { Form }
import ../rules/households { Refusal }
import ../rules/matching
import ../rules/people { Pair, Verdict }
import ../rules/review { Review }
import ../rules/tally { Tally }

live saved = storage.slot("census", Census([]), on.outside_change: catch_up())

var desk: Desk = Desk(@saved.found else island.returns(island.first_seed))

pub live census = @desk.census
pub live forms = @census.forms
pub live people = @census.people
live search = matching.search(@forms)
live suggested = @search.pairs
pub live crowded_date = @search.crowded_date
pub live review = Review(@people, @suggested)
pub live every_row: List<Size> = List.filled_by(@forms.size, row => row)
pub live whole_island = tally_of(@every_row)

// These change only when other returns take the place of these, as Undo or another tab can make
// them do. A row's number then means someone else.
pub live truths = @census.truths

pub live can_undo = @desk.history.can_undo()
pub live can_redo = @desk.history.can_redo()

task warn_of_unreadable_save {
  run while @saved.is_unreadable

  toasts.show(
    "The work that was saved here can't be read. Your next change will replace it.",
    kind: :error,
    duration: 0s,
  )
}

// Another tab's change clears the history, or Undo here would erase that tab's work.
fn catch_up() { @desk = Desk(@saved.found else return) }

// Makes a change and saves it. A tab that was frozen, or kept for the Back button, may have missed
// another's work. Then it only catches up, and returns false, as it does if the change is refused.
fn try_change(make_change: fn(edit Desk) fails Refusal) -> ignorable Bool {
  known = copy @saved.found
  @saved.read_again()
  if @saved.found is not none and @saved.found != known {
    toasts.show(
      "Another tab has changed the census. Look again, and repeat that change.",
      kind: :warning,
    )
    return false
  }

  make_change(edit @desk) catch refusal {
    toasts.show(refusal.describe(), kind: :warning, duration: 15s)
    return false
  }

  @saved.set(@desk.census)
  true
}

pub fn tally_of(rows: [Size]) -> Tally { tally.tally(@people, @review.knots, rows) }

pub fn correct(corrections: [(Size, Form)], matching_rows: Set<Size>) -> Bool {
  var count = 0
  if not try_change(it => { count = it.correct(corrections, matching_rows) }) { return false }
  if count > 0 {
    rows = count.with_noun("row", "rows")
    toasts.show("{rows} came along, to keep each household in one district.")
  }

  true
}

pub fn undo() { try_change(it => it.undo()) }

pub fn redo() { try_change(it => it.redo()) }

pub fn decide(verdicts: [(Pair, Verdict)]) -> Bool { try_change(it => it.decide(verdicts)) }

pub fn reopen(pair: Pair) -> Bool {
  suggestions = copy @suggested
  try_change(it => it.reopen(pair, suggestions))
}

pub fn send_back(pair: Pair) -> Bool {
  suggestions = copy @suggested
  try_change(it => it.send_back(pair, suggestions))
}

// Returns how many verdicts it gave.
pub fn settle_answered(matching_rows: Set<Size>) -> Int {
  suggestions = copy @suggested
  var count = 0
  try_change(it => { count = it.settle_answered(suggestions, matching_rows) })
  count
}

pub fn edit_all(rows: [Size], change: Change) -> Bool {
  try_change(it => it.edit_all(rows, change))
}

pub fn replace_returns(seed: Int) { try_change(it => it.move_to(island.returns(seed))) }
