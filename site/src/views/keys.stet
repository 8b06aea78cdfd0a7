import widgets/dialog
import widgets/shortcuts
import ../state/commands { Command }

const main_commands: List<Command> = [:next, :mark, :back, :forward, :read_aloud, :keys]

pub view KeyReminders() {
  <aside aria-label="The main keys">
    <shortcuts.Sheet commands={commands.listed.filter(it => main_commands.has(it.id))}/>
  </aside>
}

pub view KeysDialog(on.close) {
  <dialog.Dialog class="all-keys" aria-labelledby="keys-heading" on.close={on.close()}>
    <div class="intro">
      <div class="row">
        <h2 id="keys-heading" tabindex="-1" autofocus>"Keyboard shortcuts"</h2>
        <button class="end" on.click={on.close()}>"Close"</button>
      </div>
      <p>
        "Tab and Enter reach everything. "
        "If your screen reader keeps single letters for itself, hold Alt and Shift with the letter."
      </p>
      <label>
        <input
          type="checkbox"
          role="switch"
          checked={commands.uses_single_letters}
          on.change={commands.use_single_letters(checked)}
        />
        "Letters work by themselves"
      </label>
      <shortcuts.Sheet commands={commands.listed}/>
    </div>
  </dialog.Dialog>
}
