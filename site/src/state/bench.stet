// The pair that's laid out beside the table, and what the supervisor does with it.
import widgets/toasts
import ../rules/answers
import ../rules/people { Pair, Side, Verdict }
import ../rules/queue { Direction }
import ../rules/residence
import ../rules/split { Split }
import ./cursor
import ./sheet
import ./work

var held: Pair? = none

// The row that's being paired by hand, with whichever other row the cursor is on. Until
// `follow_returns` has run, this and `held` may name rows that have gone.
var chosen_for_pairing: Size? = none

pub live pairing_row = if @chosen_for_pairing is some(row) and row < work.forms.size {
  @chosen_for_pairing
} else {
  none
}

// The pair under the cursor, which a correction can change as well as a move, and what that was
// when the bench last took notice.
live pointed_at = pair_at_cursor()
var followed: Pair? = none

pub live pair: Pair? = match @held {
  _ if @pairing_row is not none => @pointed_at.map(each => work.people.restate(each))
  some(current) if current.b < work.forms.size => work.people.restate(current)
  else => @waiting.pairs.first()?.pair
}

// The undecided pairs that have a row in the table, in the order that they come there.
pub live waiting = queue.Queue(work.review.undecided, sheet.row_order)

fn pair_at_cursor() -> Pair? {
  row = try cursor.picked_row
  other = @pairing_row else return work.review.pair_of(row)
  if other == row { none } else { Pair.between(other, row) }
}

task follow_cursor {
  restart on @pointed_at

  if @pointed_at != @followed { take_from_cursor() }
}

// A new filter puts away a pair that it hides.
task follow_filter {
  restart on sheet.table.shown_query

  if @held is some(current) and not sheet.matching_rows.any(row => current.has(row)) {
    @held = none
  }
}

task follow_returns {
  restart on work.truths

  clear()
}

pub fn take_from_cursor() {
  if @pointed_at is not none and @pairing_row is none { @held = @pointed_at }
  @followed = @pointed_at
}

// A change can filter the pair's rows out, which puts the cursor on a third. The bench stays where
// it is, so that a second click can't settle a pair that hasn't been looked at.
fn stay_on(current: Pair) {
  @chosen_for_pairing = none
  @held = current
  @followed = @pointed_at
}

// Pressing one of the card's buttons ends an edit, which could bring up another pair before the
// button is let go.
pub fn end_edit_and_stay() {
  current = @pair else return
  if cursor.end_edit() == :accepted { stay_on(current) }
}

fn clear() {
  @chosen_for_pairing = none
  @held = none
}

pub fn toggle_pairing() {
  @chosen_for_pairing = if @pairing_row is none { cursor.picked_row } else { none }
  cursor.focus()
}

pub fn decide(verdict: Verdict) {
  current = @pair else return
  split = Split.made_by(work.people, current, verdict)
  is_made = if verdict == :undecided {
    work.reopen(current)
  } else {
    work.decide([(current, verdict)])
  }

  if not is_made { return }
  if split is not none { @unread_split = split }
  stay_on(current)
}

var unread_split: Split? = none

live split_message: Text? = match @unread_split {
  some(split) if split.still_stands(work.people) => split.describe(work.forms)
  else => none
}

// The message stays until it's dismissed or stops being true. Only a toast with a button can be
// taken away like that.
task tell_of_split {
  restart on @split_message

  if @split_message is some(text) {
    _ = await toasts.show_with_button(text, "OK", kind: :warning, duration: 0s)
  }

  @unread_split = none
}

// There has to be a door left to visit, or else a pair to put on the list.
pub live can_send_back = @pair is some(current)
  and (residence.revisited_doors(work.census, current) != Side.all
    or not work.review.pairs.has(current))

pub fn send_back() {
  current = @pair else return
  if not @can_send_back or work.send_back(current) { stay_on(current) }
}

pub fn step(direction: Direction) {
  queued = @waiting.step(direction, @pair, cursor.picked_row) else return
  cursor.go_to_row(queued.row)
  stay_on(queued.pair)
}

pub live clear_cases =
  residence.clear_cases(work.census, work.review.undecided, Set.of(sheet.matching_rows))

pub fn settle_clear_cases() {
  count = @clear_cases.size
  if count == 0 or not work.decide(@clear_cases) { return }
  clear()
  toasts.show("Settled {count.with_noun("pair", "pairs")} by the residence rules.")
}

pub live answered =
  answers.answered(work.census, work.review.undecided, Set.of(sheet.matching_rows))

pub fn settle_answered() {
  if @answered.is_empty() { return }
  count = work.settle_answered(Set.of(sheet.matching_rows))
  if count == 0 { return }
  clear()
  toasts.show("Gave {count.with_noun("verdict", "verdicts")} from the second visits.")
}
