// Two forms side by side, with what the rules make of them and the buttons that settle them.
import icons { Icon }
import ../rules/matching
import ../rules/people { Pair, Side, Verdict }
import ../rules/residence
import ../state/card
import ../state/commands { Command }
import ../state/cursor
import ../state/sheet
import ../state/work
import ./command_button { CommandButton }
import ./marked { Marked }

const compared_fields = [
  "form.name", "form.born", "form.district", "form.role", "form.nights", "form.was_here",
  "form.note",
]

pub view PairCard() {
  live waiting = card.waiting.pairs.size
  live is_settled = card.pair is some(pair) and work.people.verdict(pair) != :undecided

  <section class="pair-card" aria-label="Pair">
    <header>
      <h2>
        {@waiting.with_noun("undecided pair", "undecided pairs")}
        if sheet.is_filtered { <small>" in this filter"</small> }
      </h2>
      <button
        class="icon small"
        aria-label="Previous pair"
        disabled={@waiting == 0}
        on.click={card.step(:previous)}
      >
        <Icon name={icons.chevron_left}/>
      </button>
      <CommandButton
        does={:next_pair}
        class="small"
        class.primary={@is_settled and @waiting > 0}
        disabled={@waiting == 0}
      />
    </header>
    if card.pair is some(pair) {
      <Comparison pair={pair}/>
      <Clues pair={pair}/>
      <Ruling pair={pair}/>
      <Choices pair={pair}/>
      if not residence.revisited_doors(work.census, pair).is_empty() {
        <div class="doorsteps"><Doorsteps pair={pair}/></div>
      }
    }
    <CrowdWarning/>
    <Notice/>
    <CursorNote/>
  </section>
}

// These come below the buttons, so that they don't move from under a second click.
view CrowdWarning() {
  date = work.crowded_date else return

  <div class="alert warning" role="alert">
    <span>
      <strong>"Doubles may be hidden. "</strong>
      "Too many rows have the birthday {date}, or one like it, to compare them all."
    </span>
  </div>
}

view Notice() {
  if card.pairing_row is some(row) {
    <div class="notice">
      <span>"Move to the row that may also be {work.forms[row].name}."</span>
      <button on.click={card.toggle_pairing()}>"Stop pairing"</button>
    </div>
  } else if work.review.undecided.is_empty() {
    <div class="notice">
      <span>
        if work.crowded_date is none {
          "Every likely pair is settled."
        } else {
          "Every pair that was found is settled."
        }
      </span>
      <button class="primary" on.click={commands.run(:check)}>"Check my count"</button>
    </div>
  } else if card.pair is none {
    <p class="muted">"None of these rows has a likely double that's still to be settled."</p>
  }
}

// The Note column is often scrolled out of sight while the cell that it's about is being corrected.
view CursorNote() {
  row = cursor.picked_row else return
  form = work.forms[row]

  if form.note.is_empty() or (card.pair?.has(row) else false) { return }

  <p class="cursor-note"><strong>"Note on {form.name}. "</strong>{form.note}</p>
}

view Comparison(pair: Pair) {
  <div class="forms">
    <FormCard side={:a} row={pair.a} other={pair.b}/>
    <FormCard side={:b} row={pair.b} other={pair.a}/>
  </div>
}

view FormCard(side: Side, row: Size, other: Size) {
  <article class="form side-{side.name}" class.faded={not work.people.counts(row)}>
    <h3><span class="letter">{side.letter}</span>" {work.forms[row].household}"</h3>
    <dl>
      for field in compared_fields {
        text = sheet.cell_text(row, field)
        <dt>{sheet.table.column_for(field)?.label else ""}</dt>
        <dd>
          if text.is_empty() {
            <span class="muted">"—"</span>
          } else {
            <Marked field={field} row={row} against={other}/>
          }
        </dd>
      }
    </dl>
  </article>
}

view Clues(pair: Pair) {
  <ul class="clues" aria-label="Clues">
    for clue in matching.clues(work.forms[pair.a], work.forms[pair.b]) {
      <li class="badge" class.danger={clue.points <= 0}>{clue.text}</li>
    }
    if work.review.has_more_forms(pair) { <li class="badge warning">"On another form too"</li> }
  </ul>
}

view Ruling(pair: Pair) {
  live verdict = work.people.verdict(pair)

  <div class="ruling" class.settled={@verdict != :undecided}>
    <p role="status">
      match @verdict {
        :undecided => <Advice pair={pair}/>
        :counts_at(side) => {
          <strong>"Counted at {work.forms[pair.row(side)].household}. "</strong>
          "The other row stays, as a visitor."
        }
        :two_people => {
          <strong>"Settled as two people. "</strong>
          "They both count."
        }
      }
    </p>
    if @verdict != :undecided {
      <button
        class="link"
        on.pointerdown={card.end_edit_and_stay()}
        on.click={card.decide(:undecided)}
      >
        "Reopen"
      </button>
    }
  </div>
}

view Advice(pair: Pair) {
  live advice = residence.advise(work.census, pair)

  <strong>
    match @advice.verdict {
      :undecided => "Worth a second visit. "
      :counts_at(side) => "This points to {side.letter}. "
      :two_people => "This points to two people. "
    }
  </strong>
  {@advice.reason.text}
}

view Choices(pair: Pair) {
  <div class="choices" on.pointerdown={card.end_edit_and_stay()}>
    <Choice pair={pair} verdict={:counts_at(:a)} does={:counts_at_a}/>
    <Choice pair={pair} verdict={:counts_at(:b)} does={:counts_at_b}/>
    <Choice pair={pair} verdict={:two_people} does={:two_people}/>
    <CommandButton does={:send_back} disabled={not card.can_send_back}/>
  </div>
}

view Choice(pair: Pair, verdict: Verdict, does: Command) {
  live current = work.people.verdict(pair)
  live is_advised =
    @current == :undecided and residence.advise(work.census, pair).verdict == verdict

  <CommandButton does={does} class.primary={@is_advised} aria-pressed={@current == verdict}/>
}

view Doorsteps(pair: Pair) {
  for side in residence.revisited_doors(work.census, pair) {
    row = pair.row(side)
    said = work.truths[row].doorstep
    <blockquote>
      <q>
        if said.is_empty() { "They live here, and have no other bed." } else { {said} }
      </q>
      <cite>" Told to {work.forms[row].enumerator} at {side.letter}"</cite>
    </blockquote>
  }
}
