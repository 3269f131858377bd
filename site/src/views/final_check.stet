// How the supervisor's count compares with who really lives on the island.
import widgets/dialog { Dialog }
import ../rules/audit { Audit }
import ../state/commands
import ../state/work

pub view FinalCheck(on.close) {
  live found = Audit(work.census)

  fn count_another() {
    commands.start_afresh()
    on.close()
  }

  <Dialog aria-label="The coverage survey" on.close={on.close()}>
    <div class="stack">
      <h2>
        if @found.is_perfect() { "Everyone counts, once" } else { "Not quite there" }
      </h2>
      <p class="survey">
        "You count "<b>{work.whole_island.counted.with_commas()}</b>" people. "
        "A survey that knocked on every door found "<b>{@found.islanders.with_commas()}</b>"."
      </p>
      <dl class="stats">
        <div><dt>"Counted again"</dt><dd>"{@found.extra}"</dd></div>
        <div><dt>"Left out"</dt><dd>"{@found.missed}"</dd></div>
        <div><dt>"In the wrong bed"</dt><dd>"{@found.misplaced}"</dd></div>
      </dl>
      <p class="muted">{hint(@found)}</p>
      <footer class="row">
        if @found.is_perfect() {
          <button on.click={count_another()}>"Count new returns"</button>
        }
        <button class="primary end" autofocus on.click={on.close()}>"Back to the table"</button>
      </footer>
    </div>
  </Dialog>
}

fn hint(found: Audit) -> Text {
  if found.is_perfect() {
    return "Every islander is counted at the address where they live."
  }

  if work.crowded_date is some(date) {
    return "Doubles may be hidden, as too many rows have the birthday {date}, or one like it."
  }

  if not work.review.undecided.is_empty() { return "Both rows of an undecided pair still count." }
  if found.extra > 0 and work.forms.any(form => form.born is none) {
    return "A row with no birthday can't be matched. Search for “margin”, and type in the dates."
  }

  "Some verdicts are wrong. Group by likely doubles, and send someone back where you guessed."
}
