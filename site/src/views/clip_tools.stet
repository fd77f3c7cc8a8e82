// The buttons beside the transport, which change the timeline.
import icons { Icon }
import ../state/editing
import ../state/work

pub view ClipTools() {
  <div class="row toolbar">
    <button
      class="ghost icon"
      aria-label="Undo"
      data-tip="Undo"
      disabled={not work.can_undo}
      on.click={editing.undo()}
    >
      <Icon name={icons.undo_2}/>
    </button>
    <button
      class="ghost icon"
      aria-label="Redo"
      data-tip="Redo"
      disabled={not work.can_redo}
      on.click={editing.redo()}
    >
      <Icon name={icons.redo_2}/>
    </button>
  </div>
}
