import icons { Icon }
import ../commands
import ../state/saved

pub view UndoButtons() {
  <button
    type="button"
    class="ghost icon"
    aria-label="Undo"
    data-tip="Undo"
    disabled={not saved.can_undo}
    on.click={commands.run(:undo)}
  >
    <Icon name={icons.undo_2}/>
  </button>
  <button
    type="button"
    class="ghost icon"
    aria-label="Redo"
    data-tip="Redo"
    disabled={not saved.can_redo}
    on.click={commands.run(:redo)}
  >
    <Icon name={icons.redo_2}/>
  </button>
}
