// Everything that has a key. One table feeds the keys, the palette and the help sheet.
import widgets/dialog
import widgets/shortcuts
import ./card
import ./cursor
import ./dialogs
import ./download
import ./settling
import ./sheet
import ./work

// A plain letter starts an edit in the table, so these all have Alt or Ctrl.
pub table Command | keys: Str     | label: Str {
  next_pair       | "alt+n"       | "Next pair"
  previous_pair   | "alt+p"       | "Previous pair"
  counts_at_a     | "alt+a"       | "Counts at A"
  counts_at_b     | "alt+b"       | "Counts at B"
  two_people      | "alt+x"       | "Two people"
  send_back       | "alt+r"       | "Send back"
  reopen          | "alt+o"       | "Reopen the pair"
  pair_by_hand    | "alt+w"       | "Pair this row with another"
  search          | "alt+s"       | "Search"
  go_to_table     | "alt+t"       | "Go to the table"
  show_all        | "alt+l"       | "Clear the filters"
  sort            | "alt+u"       | "Sort by this column"
  next_grouping   | "alt+g"       | "Change the grouping"
  fold            | "alt+c"       | "Fold or unfold every group"
  bulk_edit       | "alt+m"       | "Edit the matching rows"
  plan_visits     | "alt+v"       | "Plan visits"
  settle_clear    | ""            | "Settle the clear pairs"
  settle_answered | ""            | "Settle the answered pairs"
  check           | ""            | "Check my count"
  download        | ""            | "Download the matching rows"
  new_returns     | ""            | "Start on new returns"
  undo            | "mod+z"       | "Undo"
  redo            | "mod+shift+z" | "Redo"
  palette         | "mod+k"       | "Find a command"
  help            | "f1"          | "Help"
}

pub const listed = Command.all.map(id => shortcuts.Command { id, label: id.label, keys: id.keys })

pub const search_box = ".returns input[type=search]"

pub fn run(command: Command) {
  match command {
    :next_pair => card.step(:next)
    :previous_pair => card.step(:previous)
    :counts_at_a => card.decide(:counts_at(:a))
    :counts_at_b => card.decide(:counts_at(:b))
    :two_people => card.decide(:two_people)
    :send_back => card.send_back()
    :reopen => card.decide(:undecided)
    :pair_by_hand => card.toggle_pairing()
    :search => Window.focus_match(search_box, 0)
    :go_to_table => cursor.focus()
    :show_all => sheet.clear_filters()
    :sort => sheet.sort_by_cursor_column()
    :next_grouping => sheet.next_grouping()
    :fold => sheet.toggle_folds()
    :bulk_edit => if not sheet.matching_rows.is_empty() { dialogs.open(:bulk_edit) }
    :plan_visits => dialogs.open(:visit_plan)
    :settle_clear => settling.settle_clear_cases()
    :settle_answered => settling.settle_answered()
    :check => dialogs.open(:final_check)
    :download => download.matching_rows()
    :new_returns => ask_to_start_afresh()
    :undo => work.undo()
    :redo => work.redo()
    :palette => dialogs.open(:palette)
    :help => dialogs.open(:help)
  }
}

action ask_to_start_afresh() {
  skip if running

  detail = "New islanders will replace these, along with your corrections and verdicts."
  if await dialog.confirm("Start on new returns?", detail: detail, accept: "Replace") {
    start_afresh()
  }
}

pub fn start_afresh() {
  work.replace_returns(Random.below(1_000_000))
  sheet.clear_filters()
}
