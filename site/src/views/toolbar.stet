// The buttons that act on the whole family.
import icons { Icon }
import uploads
import widgets/menus
import ../rules/family { Family }
import ../rules/sample { sample_family }
import ../state/album
import ../state/editing
import ../state/files

pub view Toolbar() {
  <div class="toolbar">
    <button
      class="ghost icon"
      aria-label="Undo"
      data-tip="Undo"
      disabled={not album.can_undo}
      on.click={album.step_back()}
    >
      <Icon name={icons.undo_2}/>
    </button>
    <button
      class="ghost icon"
      aria-label="Redo"
      data-tip="Redo"
      disabled={not album.can_redo}
      on.click={album.step_forward()}
    >
      <Icon name={icons.redo_2}/>
    </button>
    <button
      class="ghost icon"
      aria-label="Save to a file"
      data-tip="Save to a file"
      on.click={files.download()}
    >
      <Icon name={icons.download}/>
    </button>
    <uploads.FileButton
      class="ghost icon"
      aria-label="Open a file"
      data-tip="Open a file"
      accept=".json"
      multiple={false}
      on.files={files.open(value.first() else return)}
    >
      <Icon name={icons.folder_open}/>
    </uploads.FileButton>
    <button class="ghost icon" aria-label="Help" data-tip="Help" on.click={editing.open(:help)}>
      <Icon name={icons.circle_question_mark}/>
    </button>
    <menus.Menu>
      view label() { "New family" <Icon name={icons.chevron_down}/> }
      <menus.MenuItem on.click={files.start_with(Family())}>"Start my own"</menus.MenuItem>
      <menus.MenuItem on.click={files.start_with(sample_family())}>
        "Show the sample"
      </menus.MenuItem>
    </menus.Menu>
  </div>
}
