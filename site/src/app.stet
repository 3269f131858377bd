import extra/panes { Pane, Panes }
import widgets/dialog
import widgets/shortcuts
import widgets/toasts
import widgets/tooltips
import ./state/commands
import ./state/cursor
import ./state/dialogs
import ./state/keyboard
import ./state/mouse
import ./views/bulk_edit { BulkEdit }
import ./views/chart { Chart }
import ./views/final_check { FinalCheck }
import ./views/help { Help }
import ./views/masthead { Masthead }
import ./views/pair_card { PairCard }
import ./views/returns { Returns }
import ./views/visit_plan { VisitPlan }

const narrow_window = "(max-width: 900px)"

const layout = [
  Pane { label: "Table", least: 420 },
  Pane { label: "Pair and map", size: 380, least: 340 },
]

view Page() {
  task hear_keys_and_clicks {
    keyboard.listen()
    mouse.listen()
    cursor.focus()
  }

  <div class="app">
    <Masthead/>
    <Workspace/>
    <OpenDialog/>
    <dialog.ConfirmDialog/>
    <toasts.ToastList/>
    <tooltips.Tooltips/>
  </div>
}

view Workspace() {
  var is_narrow = Window.matches_media(narrow_window)

  task watch_the_window {
    loop {
      await Window.wait_for(["resize"])
      @is_narrow = Window.matches_media(narrow_window)
    }
  }

  <main class.stacked={@is_narrow}>
    if @is_narrow {
      <PairCard/>
      <Returns/>
      <Chart/>
    } else {
      <Panes panes={layout}>
        view pane(index) {
          if index == 0 { <Returns/> } else { <Sidebar/> }
        }
      </Panes>
    }
  </main>
}

view Sidebar() {
  <aside class="sidebar"><PairCard/><Chart/></aside>
}

view OpenDialog() {
  kind = dialogs.current else return

  match kind {
    :bulk_edit => <BulkEdit on.close={dialogs.close()}/>
    :visit_plan => <VisitPlan on.close={dialogs.close()}/>
    :final_check => <FinalCheck on.close={dialogs.close()}/>
    :help => <Help on.close={dialogs.close()}/>
    :palette => <shortcuts.Palette
      commands={commands.listed}
      on.run={commands.run(value)}
      on.close={dialogs.close()}
    />
  }
}
