// A dialog that gives one column a new value in every row that matches the filter.
import extra/data_table { FilterOption }
import widgets/dialog { Dialog }
import widgets/toasts
import ../rules/changes { Change, Field }
import ../state/columns
import ../state/sheet
import ../state/work

pub view BulkEdit(on.close) {
  var field = Field.visit
  var typed = "sent_back"
  live change = changes.read(@field, @typed)
  live differing = @change.map(change => count_differing(change)) else 0

  fn choose(chosen: Field) {
    @field = chosen
    @typed = options(chosen).first()?.value else ""
  }

  fn apply() {
    count = @differing
    if count == 0 { return }
    if work.edit_all(sheet.matching_rows, @change else return) is :not_made { return }
    toasts.show("Changed {rows(count)}.")
    on.close()
  }

  <Dialog aria-label="Edit the matching rows" on.close={on.close()}>
    <form on.submit={apply()}>
      <h2>"Edit {rows(sheet.matching_rows.size)} at once"</h2>
      <Reach/>
      <label>
        "Column"
        <select value={@field} on.change={choose(value)}>
          for each in Field.all { <option value={each.name}>{each.label}</option> }
        </select>
      </label>
      <NewValue key={@field} field={@field} typed={edit @typed}/>
      if @change is none {
        <p class="danger" role="status">
          if @field == :nights {
            "Give a number from 0 to 7, or leave it blank."
          } else {
            "This can't be blank."
          }
        </p>
      }
      <small class="muted">"One Undo restores them all."</small>
      <footer>
        <button type="button" on.click={on.close()}>"Cancel"</button>
        <button class="primary" disabled={@differing == 0}>"Change {rows(@differing)}"</button>
      </footer>
    </form>
  </Dialog>
}

view Reach() {
  if sheet.is_filtered {
    hidden = work.forms.size - sheet.matching_rows.size
    <p>"These are the rows that match the filter. It hides {rows(hidden)}, which won't change."</p>
  } else {
    <p class="alert warning">"There's no filter, so this reaches every row on the island."</p>
  }
}

view NewValue(field: Field, edit typed: Text) {
  <label>
    "New value"
    if options(field).is_empty() {
      <input value={edit @typed}/>
    } else {
      <select value={edit @typed}>
        for each in options(field) key each.value {
          <option value={each.value}>{each.label}</option>
        }
      </select>
    }
  </label>
}

fn options(field: Field) -> List<FilterOption> {
  match field {
    :visit => columns.visits
    :district => columns.districts
    :enumerator => columns.enumerators
    :role => columns.roles
    :household | :nights | :note => []
  }
}

fn count_differing(change: Change) -> Int {
  sheet.matching_rows.count(row => change.applied_to(work.forms[row]) != work.forms[row])
}

fn rows(count: Int) -> Text { count.with_noun("row", "rows") }
