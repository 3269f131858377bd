import widgets/shortcuts { KeyCaps }
import ../state/commands { Command }

// A button that shows the keys which do the same thing.
pub view CommandButton(does: Command, ...button) {
  <button aria-label={does.label} on.click={commands.run(does)} ...>
    {does.label}
    <KeyCaps keys={does.keys}/>
  </button>
}
