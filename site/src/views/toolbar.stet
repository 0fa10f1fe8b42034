// The buttons that act on the whole family.
import icons { Icon }
import ../state/album

pub view Toolbar() {
  <div class="toolbar">
    <button
      class="ghost icon"
      aria-label="Undo"
      data-tip="Undo"
      disabled={not album.can_undo}
      on.click={album.step_back()}
    >
      <Icon name={icons.undo_2}/>
    </button>
    <button
      class="ghost icon"
      aria-label="Redo"
      data-tip="Redo"
      disabled={not album.can_redo}
      on.click={album.step_forward()}
    >
      <Icon name={icons.redo_2}/>
    </button>
  </div>
}
