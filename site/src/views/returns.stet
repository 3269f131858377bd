// The table of returns, with its filters above and its totals below.
import extra/data_table/grid
import ../rules/people { Side }
import ../rules/rows { Row }
import ../rules/tally { Tally }
import ../state/card
import ../state/choosing
import ../state/cursor
import ../state/sheet
import ../state/work
import ./marked { Marked }
import ./toolbar { Toolbar }

pub view Returns() {
  <section class="returns" class.no-row={cursor.is_in_gap} aria-label="Returns">
    <Toolbar/>
    <grid.Grid
      table={sheet.table}
      cursor={sheet.grid}
      label="Census returns"
      cell={Cell}
      class="pin-first"
      role="presentation"
      on.click={card.hold_pair_at_cursor()}
    >
      view editor(editing) {
        <grid.Editor
          cursor={sheet.grid}
          editing={grid.Editing { ..editing, options: choosing.listed }}
        />
      }
      view subtotal(group, field) {
        if field == "status" { <Figures figures={work.tally_of(group.positions)}/> }
      }
    </grid.Grid>
    <ChoicesHint/>
    <Totals/>
  </section>
}

// The grid only says that a refused text isn't one of the choices, so this goes on from its line.
view ChoicesHint() {
  editing = sheet.grid.editing else return
  labels = editing.options.map(each => each.label)
  last = labels.last() else return

  if editing.problem is not none {
    <p class="grid-news" role="status">
      "Type the start of {labels[..labels.size - 1].join(", ")} or {last}, or press Escape."
    </p>
  }
}

view Cell(row: Row, field: Text) {
  match field {
    "status" => <Standing row={row}/>
    else => if sheet.grouping == :doubles and row.double is some(double) {
      <Marked field={field} row={row.id} against={double}/>
    } else {
      "{sheet.table.cell_text(row, field)}"
    }
  }
}

view Standing(row: Row) {
  <span class="standing is-{row.status.name}">{row.status.label}</span>
  for side in Side.all {
    if card.pair?.row(side) == row.id { <span class="letter">{side.letter}</span> }
  }
}

// The bar has a notch for each person who may not belong, so that groups compare at a glance.
view Figures(figures: Tally) {
  <span class="figures">
    <span><b>{figures.listed.with_commas()}</b>" listed "</span>
    <span><b>{figures.counted.with_commas()}</b>" counted "</span>
    if figures.could_fall == 0 {
      <span class="firm">"can't move"</span>
    } else {
      <span class="doubt">"could fall by "<b>{figures.could_fall.with_commas()}</b></span>
      <i class="notches" style.width="{figures.could_fall * 4}px"></i>
    }
  </span>
}

view Totals() {
  live figures = work.tally_of(sheet.matching_rows)
  live population = work.whole_island.counted

  <footer class="totals">
    <strong>
      if sheet.is_filtered { "Matching rows " } else { "Whole island " }
    </strong>
    <Figures figures={@figures}/>
    if sheet.is_filtered {
      elsewhere = @population - @figures.counted
      <span class="end muted">
        " {elsewhere.with_commas()} counted in other rows, making {@population.with_commas()}"
      </span>
    }
  </footer>
}
