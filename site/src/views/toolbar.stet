import icons { Icon }
import widgets/tooltips { Tooltips }
import ../editing
import ../notebook
import ./file_menu { FileMenu }

pub view Toolbar() {
  <div class="row tools">
    <button
      class="ghost icon"
      aria-label="Undo"
      data-tip="Undo a change to the web"
      disabled={not notebook.can_undo}
      on.click={notebook.undo_change()}
    >
      <Icon name={icons.undo_2}/>
    </button>
    <button
      class="ghost icon"
      aria-label="Redo"
      data-tip="Redo"
      disabled={not notebook.can_redo}
      on.click={notebook.redo_change()}
    >
      <Icon name={icons.redo_2}/>
    </button>
    <FileMenu/>
    <button on.click={editing.open(:new_link(none, none))}>
      <Icon name={icons.link}/>"New link"
    </button>
    <button class="primary" on.click={editing.open(:meaning(none))}>
      <Icon name={icons.plus}/>"New meaning"
    </button>
    <Tooltips/>
  </div>
}
