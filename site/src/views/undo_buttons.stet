import icons { Icon }
import widgets/toasts
import ../state/desk

pub fn undo() {
  if desk.undo_change() { toasts.show("Undid the last change.") }
}

pub fn redo() {
  if desk.redo_change() { toasts.show("Made the change again.") }
}

pub view UndoButtons() {
  <button
    class="ghost icon"
    aria-label="Undo"
    data-tip="Undo"
    disabled={not desk.can_undo}
    on.click={undo()}
  >
    <Icon name={icons.undo_2}/>
  </button>
  <button
    class="ghost icon"
    aria-label="Redo"
    data-tip="Redo"
    disabled={not desk.can_redo}
    on.click={redo()}
  >
    <Icon name={icons.redo_2}/>
  </button>
}
