// Everything that has a key. One table feeds the keys, the palette and the help sheet.
import widgets/shortcuts
import ./bench
import ./dialogs
import ./sheet
import ./work

// A plain letter starts an edit in the table, so these all have Alt or Ctrl.
pub table Command | keys: Str     | label: Str {
  next_pair       | "alt+n"       | "Next pair"
  previous_pair   | "alt+p"       | "Previous pair"
  counts_at_a     | "alt+a"       | "Counts at A"
  counts_at_b     | "alt+b"       | "Counts at B"
  two_people      | "alt+x"       | "Two people"
  send_back       | "alt+r"       | "Send back"
  reopen          | "alt+o"       | "Reopen the pair"
  search          | "alt+s"       | "Search"
  go_to_table     | "alt+t"       | "Go to the table"
  show_all        | "alt+l"       | "Clear the filters"
  next_grouping   | "alt+g"       | "Change the grouping"
  fold            | "alt+c"       | "Fold or unfold every group"
  bulk_edit       | "alt+m"       | "Edit the matching rows"
  settle_clear    | ""            | "Settle the clear pairs"
  undo            | "mod+z"       | "Undo"
  redo            | "mod+shift+z" | "Redo"
  palette         | "mod+k"       | "Find a command"
  help            | "f1"          | "Help"
}

pub const listed = Command.all.map(id => shortcuts.Command { id, label: id.label, keys: id.keys })

pub fn run(command: Command) {
  match command {
    :next_pair => bench.step(:next)
    :previous_pair => bench.step(:previous)
    :counts_at_a => bench.decide(:counts_at(:a))
    :counts_at_b => bench.decide(:counts_at(:b))
    :two_people => bench.decide(:two_people)
    :send_back => bench.send_back()
    :reopen => bench.decide(:undecided)
    :search => Window.focus_match(".returns input[type=search]", 0)
    :go_to_table => sheet.focus()
    :show_all => sheet.clear_filters()
    :next_grouping => sheet.next_grouping()
    :fold => sheet.toggle_folds()
    :bulk_edit => if not sheet.matching.is_empty() { dialogs.open(:bulk_edit) }
    :settle_clear => bench.settle_clear_cases()
    :undo => work.undo()
    :redo => work.redo()
    :palette => dialogs.open(:palette)
    :help => dialogs.open(:help)
  }
}
