import icons { Icon }
import ../state
import ./finder { Finder }

pub view Toolbar() {
  <div class="toolbar">
    <Finder/>
    <button
      class="icon"
      aria-label="Undo"
      data-tip="Undo"
      disabled={not state.history.can_undo()}
      on.click={state.step_back()}
    >
      <Icon name={icons.undo_2}/>
    </button>
    <button
      class="icon"
      aria-label="Redo"
      data-tip="Redo"
      disabled={not state.history.can_redo()}
      on.click={state.step_forward()}
    >
      <Icon name={icons.redo_2}/>
    </button>
  </div>
}
