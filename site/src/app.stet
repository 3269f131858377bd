import extra/panes { Pane, Panes }
import widgets/toasts
import widgets/tooltips
import ./state/dialogs
import ./views/bulk_edit { BulkEdit }
import ./views/masthead { Masthead }
import ./views/pair_card { PairCard }
import ./views/returns { Returns }

const layout = [
  Pane { label: "Table", least: 420 },
  Pane { label: "Pair and map", size: 420, least: 340 },
]

view Page() {
  <div class="app">
    <Masthead/>
    <main>
      <Panes panes={layout}>
        view pane(index) {
          if index == 0 { <Returns/> } else { <Sidebar/> }
        }
      </Panes>
    </main>
    if dialogs.current == :bulk_edit { <BulkEdit on.close={dialogs.close()}/> }
    <toasts.ToastList/>
    <tooltips.Tooltips/>
  </div>
}

view Sidebar() {
  <aside class="sidebar"><PairCard/></aside>
}
