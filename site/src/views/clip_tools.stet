// The buttons beside the transport, which change the timeline.
import icons { Icon }
import widgets/menus
import ../rules/step { Kind }
import ../state/editing
import ../state/work
import ./track { KindIcon }

pub view ClipTools() {
  <div class="row toolbar">
    <menus.Menu disabled={work.timeline.is_full()}>
      view label() { <Icon name={icons.plus}/>"Add a clip" }
      for kind in Kind.all {
        <menus.MenuItem aria-label={kind.verb} on.click={editing.add(kind)}>
          <KindIcon kind={kind}/>
          <span>{kind.verb}" "<small class="muted">{kind.summary}</small></span>
        </menus.MenuItem>
      }
    </menus.Menu>
    <button
      class="ghost icon"
      aria-label="Undo"
      data-tip="Undo"
      disabled={not work.can_undo}
      on.click={editing.undo()}
    >
      <Icon name={icons.undo_2}/>
    </button>
    <button
      class="ghost icon"
      aria-label="Redo"
      data-tip="Redo"
      disabled={not work.can_redo}
      on.click={editing.redo()}
    >
      <Icon name={icons.redo_2}/>
    </button>
  </div>
}
