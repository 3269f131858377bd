// A dialog that shares out the second visits, with a call sheet for each enumerator.
import widgets/dialog { Dialog }
import widgets/toasts
import ../rules/call_sheets { CallSheet, Stop }
import ../rules/people { Pair }
import ../rules/visits { Plan }
import ../state/download
import ../state/sheet
import ../state/work

// This outlasts the dialog, so that the next round has the same limit.
var typed_limit = "5"

pub view VisitPlan(on.close) {
  live limit = visits.read_limit(@typed_limit)
  live plan = @limit.map(
    limit => Plan(work.census, work.review.undecided, Set.of(sheet.matching_rows), limit)
  )
  live sheets = @plan.map(plan => call_sheets.all(work.census, plan.calls)) else []

  // The dialog closes, or a second click would send out a round that hasn't been looked at.
  fn send_out() {
    rows = @plan?.rows() else return
    if work.edit_all(rows, :visit(:sent_back)) is :not_made { return }
    toasts.show("Marked {rows.size.with_noun("row", "rows")} as Sent back.")
    on.close()
  }

  <Dialog class="visit-plan" aria-label="The plan of second visits" on.close={on.close()}>
    <header>
      <h2>"Plan the second visits"</h2>
      <label>
        "Most doors for each enumerator"
        <input
          inputmode="numeric"
          autofocus
          aria-invalid={@limit is none}
          value={edit @typed_limit}
        />
      </label>
    </header>
    <p class="summary" class.danger={@limit is none} role="status">
      if @plan is some(plan) { {summary(plan)} } else { "Give a whole number from 1 to 99." }
    </p>
    if @plan is some(plan) and not plan.needed.is_empty() {
      <div class="papers" role="region" aria-label="Call sheets" tabindex="0">
        if not plan.left_over.is_empty() { <LeftOver pairs={plan.left_over}/> }
        for each in @sheets key each.enumerator { <Paper of={each}/> }
      </div>
    }
    <footer>
      if not @sheets.is_empty() {
        <small class="muted">"Download first. Once they're sent out, these leave the plan."</small>
      }
      <button on.click={on.close()}>"Close"</button>
      <button disabled={@sheets.is_empty()} on.click={download.visits(@sheets)}>"Download"</button>
      <button class="primary" disabled={@sheets.is_empty()} on.click={send_out()}>
        "Send them out"
      </button>
    </footer>
  </Dialog>
}

fn summary(plan: Plan) -> Text {
  where = if sheet.is_filtered { " in this filter" } else { "" }
  if plan.needed.is_empty() { return "Nobody{where} needs a visit." }

  needed = plan.needed.size
  left_over = match plan.left_over.size {
    0 => "no pair is"
    count => count.with_noun("pair is", "pairs are")
  }

  "{needed.with_noun("pair", "pairs")}{where} {if needed == 1 { "needs" } else { "need" }} a visit. "
    + "{plan.calls.size.with_noun("door is", "doors are")} planned, and {left_over} left over."
}

view LeftOver(pairs: List<Pair>) {
  <section class="left-over">
    <h3>"Left over"</h3>
    <p class="muted">"Everyone who could ask is full. This list is for you, and is on no sheet."</p>
    <ul aria-label="Pairs left over" tabindex="0">
      for pair in pairs key (pair.a, pair.b) row_height 24 {
        <li>"{whereabouts(pair.a)}, with {whereabouts(pair.b)}"</li>
      }
    </ul>
  </section>
}

fn whereabouts(row: Size) -> Text { "{work.forms[row].name} of {work.forms[row].household}" }

view Paper(of: CallSheet) {
  <section class="call-sheet">
    <h3>{of.enumerator}<small>" {of.stops.size.with_noun("door", "doors")}"</small></h3>
    for stop in of.stops key stop.household { <StopOnSheet stop={stop}/> }
  </section>
}

view StopOnSheet(stop: Stop) {
  <div class="door">
    <h4>{stop.household}</h4>
    <ul>
      for at, entry in stop.entries key at {
        <li>
          <b>{entry.name}</b>
          <span>
            if entry.born is some(born) { " {born} " } else { " No birthday " }
          </span>
          <span class="muted">{entry.why()}</span>
        </li>
      }
    </ul>
  </div>
}
