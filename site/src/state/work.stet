// The census as it stands, and what follows from it. It's saved in the browser after each change.
import storage
import widgets/toasts
import ../island/island
import ../rules/census { Census }
import ../rules/changes { Change }
import ../rules/desk { Desk }
import ../rules/forms { Form }
import ../rules/households { Refusal }
import ../rules/matching
import ../rules/people { Pair, Verdict }
import ../rules/review { Review }
import ../rules/tally { Tally }

live saved = storage.slot("census", Census([]), on.outside_change: catch_up())

var desk: Desk = Desk(@saved.found else island.returns(island.first_seed))

pub live census = @desk.census
pub live forms = @census.forms
pub live people = @census.people
live search = matching.search(@forms)
live suggested = @search.pairs
pub live crowded_date = @search.crowded_date
pub live review = Review(@people, @suggested)
pub live every_row: List<Size> = List.filled_by(@forms.size, row => row)
pub live whole_island = tally_of(@every_row)

pub fn tally_of(rows: [Size]) -> Tally { tally.tally(@people, @review.knots, rows) }

// These change only when other returns take the place of these, as Undo or another tab can make
// them do. A row's number then means someone else.
pub live truths = @census.truths

pub live can_undo = @desk.history.can_undo()
pub live can_redo = @desk.history.can_redo()

task warn_of_unreadable_save {
  run while @saved.is_unreadable

  toasts.show(
    "The work that was saved here can't be read. Your next change will replace it.",
    kind: :error,
    duration: 0s,
  )
}

// Another tab's change clears the history, or Undo here would erase that tab's work.
fn catch_up() { @desk = Desk(@saved.found else return) }

// How every change is reported. If one isn't made, she has been told why. If it is, any message is
// left to the caller.
pub type Outcome<T> = made(T) | not_made

// Makes a change and saves it, unless it's refused. A tab that was frozen, or kept for the Back
// button, may have missed another's work, and then it only catches up.
fn try_change<T>(make_change: fn(edit Desk) -> T fails Refusal) -> Outcome<T> {
  known = copy @saved.found
  @saved.read_again()
  if @saved.found is not none and @saved.found != known {
    toasts.show(
      "Another tab has changed the census. Look again, and repeat that change.",
      kind: :warning,
    )
    return :not_made
  }

  answer = make_change(edit @desk) catch refusal {
    toasts.show(refusal.describe(), kind: :warning, duration: 15s)
    return :not_made
  }

  @saved.set(@desk.census)
  :made(answer)
}

// The suggested pairs are worked out from the desk, so they can't be read while it's being changed.
// A change that needs them is given a copy from beforehand.
fn try_with_suggested<T: Owned>(make_change: fn(edit Desk, [Pair]) -> T) -> Outcome<T> {
  suggestions = copy @suggested
  try_change(it => make_change(edit it, suggestions))
}

// Has how many rows came along.
pub fn correct(corrections: [(Size, Form)], matching_rows: Set<Size>) -> Outcome<Int> {
  try_change(it => it.correct(corrections, matching_rows))
}

pub fn edit_all(rows: [Size], change: Change) -> Outcome<()> {
  try_change(it => it.edit_all(rows, change))
}

pub fn decide(verdicts: [(Pair, Verdict)]) -> Outcome<()> { try_change(it => it.decide(verdicts)) }

pub fn reopen(pair: Pair) -> Outcome<()> {
  try_with_suggested((it, suggested) => it.reopen(pair, suggested))
}

pub fn send_back(pair: Pair) -> Outcome<()> {
  try_with_suggested((it, suggested) => it.send_back(pair, suggested))
}

// Has how many verdicts it gave.
pub fn settle_answered(matching_rows: Set<Size>) -> Outcome<Int> {
  try_with_suggested((it, suggested) => it.settle_answered(suggested, matching_rows))
}

pub fn undo() -> ignorable Outcome<()> { try_change(it => it.undo()) }

pub fn redo() -> ignorable Outcome<()> { try_change(it => it.redo()) }

pub fn replace_returns(seed: Int) -> ignorable Outcome<()> {
  try_change(it => it.move_to(island.returns(seed)))
}
