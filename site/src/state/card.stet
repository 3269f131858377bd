// Which pair is on the card beside the table, and what the card's buttons do with it.
import ../rules/people { Pair, Side, Verdict }
import ../rules/queue { Direction }
import ../rules/residence
import ../rules/split { Split }
import ./cursor
import ./sheet
import ./splits
import ./work

// The first of these that applies is on the card:
// 1. While a row is being paired by hand, that row with the cursor's, or nothing.
// 2. The pair that's held.
// 3. The first undecided pair in the table.
// So otherwise the cursor reaches the card only by changing which pair is held.
pub live pair: Pair? = match @held {
  _ if @pairing_row is not none => @at_cursor.map(each => work.people.restate(each))
  some(held) if held.b < work.forms.size => work.people.restate(held)
  else => @waiting.pairs.first()?.pair
}

// The undecided pairs that have a row in the table, in the order that they come there.
pub live waiting = queue.Queue(work.review.undecided, sheet.row_order)

// The pair that she last came to with the cursor, stepped to or acted on. It's held until she comes
// to another, a new filter hides it, or the card is reset.
var held: Pair? = none

// The row that's being paired by hand. Until `follow_returns` has run, this and `held` may name
// rows that have gone.
var chosen_row: Size? = none
pub live pairing_row = if @chosen_row is some(row) and row < work.forms.size { row } else { none }

// The pair under the cursor, which a correction can change as well as a move, and what that was
// when the card last took notice.
live at_cursor = pair_at_cursor()
var last_at_cursor: Pair? = none

fn pair_at_cursor() -> Pair? {
  row = try cursor.picked_row
  other = @pairing_row else return work.review.pair_of(row)
  if other == row { none } else { Pair.between(other, row) }
}

task follow_cursor {
  restart on @at_cursor

  if @at_cursor != @last_at_cursor { hold_pair_at_cursor() }
}

// A new filter puts away a pair that it hides.
task follow_filter {
  restart on sheet.table.shown_query

  if @held is some(held) and not sheet.matching_rows.any(row => held.has(row)) { @held = none }
}

task follow_returns {
  restart on work.truths

  reset()
}

// A click in the table calls this too, since it may be on the row that the cursor is on already.
pub fn hold_pair_at_cursor() {
  if @at_cursor is not none and @pairing_row is none { @held = @at_cursor }
  @last_at_cursor = @at_cursor
}

// A change can filter the pair's rows out, which puts the cursor on a third. The card stays where
// it is, so that a second click can't settle a pair that hasn't been looked at.
fn stay_on(pair: Pair) {
  @chosen_row = none
  @held = pair
  @last_at_cursor = @at_cursor
}

// Ends any pairing by hand, and lets go of the pair that's held.
pub fn reset() {
  @chosen_row = none
  @held = none
}

pub fn toggle_pairing() {
  @chosen_row = if @pairing_row is none { cursor.picked_row } else { none }
  cursor.focus()
}

pub fn step(direction: Direction) {
  queued = @waiting.step(direction, @pair, cursor.picked_row) else return
  cursor.go_to_row(queued.row)
  stay_on(queued.pair)
}

// Pressing one of the card's buttons ends an edit, which could bring up another pair before the
// button is let go.
pub fn end_edit_and_stay() {
  current = @pair else return
  if cursor.end_edit() == :accepted { stay_on(current) }
}

pub fn decide(verdict: Verdict) {
  current = @pair else return
  split = Split.made_by(work.people, current, verdict)
  outcome = if verdict == :undecided {
    work.reopen(current)
  } else {
    work.decide([(current, verdict)])
  }

  if outcome is :not_made { return }
  if split is some(made) { splits.announce(made) }
  stay_on(current)
}

// There has to be a door left to visit, or else a pair to put on the list.
pub live can_send_back = @pair is some(current)
  and (residence.revisited_doors(work.census, current) != Side.all
    or not work.review.pairs.has(current))

pub fn send_back() {
  current = @pair else return
  if not @can_send_back or work.send_back(current) is :made(_) { stay_on(current) }
}
