// What the job is, the island's rules, and the keys.
import widgets/dialog { Dialog }
import widgets/shortcuts
import ../state/commands

pub view Help(on.close) {
  <Dialog class="help" aria-label="Help" on.close={on.close()}>
    <header class="row">
      <h2>"Count everyone once"</h2>
      <button class="end" on.click={on.close()}>"Close"</button>
    </header>
    <div class="columns">
      <div>
        <p>
          "Some islanders have two beds, and are on two forms. Both rows count until you pick one, "
          "so each heading says how far its figure could still fall."
        </p>
        <h3>"Where a person counts"</h3>
        <ol>
          <li>"Crew count ashore, and not on their boat."</li>
          <li>"Students count at their term-time address."</li>
          <li>"Anyone else counts where they sleep most nights of the week."</li>
          <li>"If that's even, they count where they were on census night."</li>
        </ol>
        <h3>"Second visits"</h3>
        <p>
          "When the forms can't settle it, send the enumerator back to ask. "<b>"Plan visits"</b>
          " shares out all such pairs in the filter, on call sheets to download and send out."
        </p>
        <p>
          <b>"Settle answered pairs"</b>
          " then gives each the verdict that its card advises, if both "
          "rows match the filter. It's in the toolbar, and under Find a command."
        </p>
        <h3>"In the table"</h3>
        <p>
          "The arrows move, and Shift selects a block. Type or press Enter to correct a cell, and "
          "Escape to leave it. Enter on a heading folds it. Click a column's name to sort by it."
        </p>
        <p>
          "In a column with choices, type the start of one, or pick it from the list. Alt with a "
          "key that isn't a shortcut changes nothing."
        </p>
        <p>
          "Tab goes on in the same row, and a click in the row that you clicked. If your "
          "correction takes that row out of the search or filter, a message says so. No cell can "
          "then be changed until you pick a row, by a click, Up or Down."
        </p>
        <p>"A row with no birthday can't be matched, so look in its note for one."</p>
        <h3>"Changing a district"</h3>
        <p>
          "When you change a row's district, the rest of its household comes along, visitors too. "
          "One Undo takes them all back. Changing only a row's household leaves its district alone."
        </p>
        <p>
          <b>"Edit rows"</b>
          ", or a paste that changes several rows, is refused if the filter hides "
          "someone who would have to move. So is a paste that gives one household two districts."
        </p>
      </div>
      <shortcuts.Sheet commands={commands.listed}/>
    </div>
  </Dialog>
}
