// The keyboard's shortcuts, and the dialog that explains the page.
import widgets/dialog
import widgets/shortcuts { Command }
import ../state/editing
import ../state/player

type Shortcut = play | back | forward | undo | redo | help

const commands: List<Command<Shortcut>> = [
  Command { id: :play, label: "Play or pause", keys: "k" },
  Command { id: :back, label: "Back one clip", keys: "j" },
  Command { id: :forward, label: "Forward one clip", keys: "l" },
  Command { id: :undo, label: "Undo", keys: "mod+z" },
  Command { id: :redo, label: "Redo", keys: "mod+shift+z" },
  Command { id: :help, label: "Help", keys: "?" },
]

pub var is_open = false
var listener = shortcuts.Listener()

pub fn open() { @is_open = true }

pub fn press(key: KeyEvent) {
  // Space belongs to whichever control has the focus, and only plays if none has.
  if key.key == " " and key.target_is_self {
    key.prevent_default()
    return player.toggle()
  }

  shortcut = @listener.press(key, commands) else return
  match shortcut {
    :play => player.toggle()
    :back => player.skip_back()
    :forward => player.skip_forward()
    :undo => editing.undo()
    :redo => editing.redo()
    :help => open()
  }
}

pub view HelpDialog() {
  <dialog.Dialog aria-label="How it works" on.close={@is_open = false}>
    <h2>"How it works"</h2>
    <p>
      "Each dot is one row of the table. At every moment, a row is visible, merged into another dot, or lying in the tray of the clip that removed it. A dot with a halo has taken in its duplicates."
    </p>
    <ul>
      <li><strong>"Scrub"</strong>" along the timeline, and watch the counts."</li>
      <li>
        <strong>"Swap"</strong>
        " or drag clips, to see which rows and figures depend on their order."
      </li>
      <li><strong>"Stretch"</strong>" a clip by its right edge. That never changes a result."</li>
      <li>
        <strong>"Click"</strong>
        " a clip to set it up, a dot to follow it, or a bar to light its rows."
      </li>
    </ul>
    <shortcuts.Sheet commands={commands}/>
    <footer><button on.click={@is_open = false}>"Close"</button></footer>
  </dialog.Dialog>
}
