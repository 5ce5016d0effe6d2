import icons { Icon }
import ../state/changes
import ../state/history
import ./finder { Finder }
import ./unit_dialog { UnitDialog }

pub view Toolbar() {
  var shows_unit = false

  <div class="toolbar">
    <Finder/>
    <button
      class="icon"
      aria-label="Undo"
      data-tip="Undo"
      disabled={not history.can_undo}
      on.click={changes.undo()}
    >
      <Icon name={icons.undo_2}/>
    </button>
    <button
      class="icon"
      aria-label="Redo"
      data-tip="Redo"
      disabled={not history.can_redo}
      on.click={changes.redo()}
    >
      <Icon name={icons.redo_2}/>
    </button>
    <button aria-label="My unit" on.click={@shows_unit = true}>
      <Icon name={icons.warehouse}/><span class="wide-only">"My unit"</span>
    </button>
  </div>
  if @shows_unit { <UnitDialog on.close={@shows_unit = false}/> }
}
