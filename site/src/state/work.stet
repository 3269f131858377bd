// The census as it stands, and what follows from it. It's saved in the browser after each change.
import storage
import ../island/island
import ../rules/census { Census }
import ../rules/changes { Change }
import ../rules/desk { Desk }
import ../rules/forms { Form }
import ../rules/matching
import ../rules/people { Pair, Verdict }
import ../rules/review { Review }
import ../rules/tally { Tally }

// Another tab's change clears the history, or Undo here would erase that tab's work.
live saved = storage.slot("census", Census([]), on.outside_change: @desk = open_desk())

var desk: Desk = open_desk()

pub live census = @desk.census
pub live forms = @census.forms
pub live people = @census.people
live suggested = matching.likely_pairs(@forms)
pub live review = Review(@people, @suggested)
pub live every_row: List<Size> = List.filled_by(@forms.size, row => row)
pub live whole_island = tally_of(@every_row)

pub live can_undo = @desk.history.can_undo()
pub live can_redo = @desk.history.can_redo()

fn open_desk() -> Desk { Desk(@saved.found else island.returns(island.first_seed)) }

fn save() { @saved.set(@desk.census) }

pub fn tally_of(rows: [Size]) -> Tally { tally.tally(@people, @review.knots, rows) }

pub fn correct(corrections: [(Size, Form)]) {
  @desk.correct(corrections)
  save()
}

pub fn undo() {
  @desk.undo()
  save()
}

pub fn redo() {
  @desk.redo()
  save()
}

pub fn decide(verdicts: [(Pair, Verdict)]) {
  @desk.decide(verdicts)
  save()
}

pub fn edit_all(rows: [Size], change: Change) {
  @desk.edit_all(rows, change)
  save()
}

pub fn replace_returns(seed: Int) {
  @desk.move_to(island.returns(seed))
  save()
}
