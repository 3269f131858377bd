// What's above the table: its filters, its grouping, and the buttons that act on many rows.
import icons { Icon }
import extra/data_table
import ../state/card
import ../state/columns { Grouping }
import ../state/cursor
import ../state/dialogs
import ../state/settling
import ../state/sheet
import ./command_button { CommandButton }

const filtered_fields = ["status", "form.district", "form.enumerator", "form.role", "form.visit"]

pub view Toolbar() {
  <Filters/>
  <div class="tools"><GroupBy/><BulkButtons/></div>
}

view Filters() {
  <div class="tools">
    <data_table.Search table={sheet.table}/>
    for field in filtered_fields { <data_table.Filter table={sheet.table} field={field}/> }
    if sheet.is_filtered {
      <button class="ghost" on.click={sheet.clear_filters()}>"Show all"</button>
    }
    <CommandButton does={:plan_visits} class="end"/>
    <PairByHand/>
  </div>
}

view PairByHand() {
  <button
    class="icon"
    aria-label="Pair by hand"
    data-tip="Pair the cursor's row with another, for a double that the clues missed"
    aria-pressed={card.pairing_row is not none}
    disabled={card.pairing_row is none and cursor.picked_row is none}
    on.click={card.toggle_pairing()}
  >
    <Icon name={icons.link}/>
  </button>
}

view GroupBy() {
  <span class="muted" id="group-by">"Group by"</span>
  <div class="segmented" role="group" aria-labelledby="group-by">
    for choice in Grouping.all {
      <button
        aria-pressed={sheet.grouping == choice}
        aria-label="Group by {choice.label}"
        on.click={sheet.group_by(choice)}
      >
        {choice.label}
      </button>
    }
  </div>
  <button class="ghost" disabled={sheet.grid.groups.is_empty()} on.click={sheet.toggle_folds()}>
    if sheet.is_all_folded { "Unfold" } else { "Fold all" }
  </button>
}

view BulkButtons() {
  <button class="end" disabled={sheet.matching_rows.is_empty()} on.click={dialogs.open(:bulk_edit)}>
    <Icon name={icons.pencil}/>"Edit {sheet.matching_rows.size.with_noun("row", "rows")}"
  </button>
  <div class="settle"><SettleButtons/></div>
}

view SettleButtons() {
  <button
    disabled={settling.clear_cases.is_empty()}
    data-tip="Strong matches that the residence rules decide, with both rows in the filter"
    on.click={settling.settle_clear_cases()}
  >
    <Icon name={icons.check_check}/>
    "Settle {settling.clear_cases.size.with_noun("clear pair", "clear pairs")}"
  </button>
  <button
    disabled={settling.answered.is_empty()}
    data-tip="Undecided pairs that have a row sent back, with both rows in the filter"
    on.click={settling.settle_answered()}
  >
    <Icon name={icons.door_open}/>
    "Settle {settling.answered.size.with_noun("answered pair", "answered pairs")}"
  </button>
}
