// The bar along the top, which has the island's population.
import icons { Icon }
import widgets/menus
import ../state/commands { Command }
import ../state/dialogs
import ../state/work

pub view Masthead() {
  live figures = work.whole_island

  <header class="masthead dark">
    <Icon name={icons.bed_double}/>
    <hgroup><h1>"Two Beds"</h1><p>"The census of Orrasay, 18 October 2026"</p></hgroup>
    <dl>
      <Figure label="Listed" number={@figures.listed}/>
      <Figure label="Visitors" number={@figures.listed - @figures.counted} class="less"/>
      <Figure label="Population" number={@figures.counted} class="equals"/>
      <Figure label="Could fall by" number={@figures.could_fall} class="doubt"/>
    </dl>
    <div class="buttons">
      <button class="ghost" disabled={not work.can_undo} on.click={work.undo()}>
        <Icon name={icons.undo_2}/>"Undo"
      </button>
      <button class="ghost" disabled={not work.can_redo} on.click={work.redo()}>
        <Icon name={icons.redo_2}/>"Redo"
      </button>
      <button class="ghost" on.click={dialogs.open(:help)}>
        <Icon name={icons.keyboard}/>"Help"
      </button>
      <More/>
    </div>
  </header>
}

view Figure(label: Str, number: Int, ...div) {
  <div ...><dt>{label}</dt><dd>{number.with_commas()}</dd></div>
}

view More() {
  <menus.Menu class="ghost icon" aria-label="More">
    view label() { <Icon name={icons.ellipsis}/> }
    for command in [Command.check, :download, :new_returns] {
      <menus.MenuItem on.click={commands.run(command)}>{command.label}</menus.MenuItem>
    }
  </menus.Menu>
}
