// Moving without dragging. Each item in a menu says what the count would then be.
import icons { Icon }
import widgets/menus
import ../rules/advice
import ../rules/choices
import ../rules/moves { Move }
import ../rules/reach
import ../rules/units { Bay, Spot }
import ../rules/wording
import ../state/changes
import ../state/chosen
import ../state/current
import ./undraggable { Undraggable }

pub view BoxButtons(spot: Spot) {
  <StepButton
    move={choices.box_step(current.unit, spot, -1)}
    id="box-up"
    aria-label="Move up"
    data-tip="Up the stack"
  >
    <Icon name={icons.arrow_up}/>
  </StepButton>
  <StepButton
    move={choices.box_step(current.unit, spot, 1)}
    id="box-down"
    aria-label="Move down"
    data-tip="Down the stack"
  >
    <Icon name={icons.arrow_down}/>
  </StepButton>
  <Undraggable>
    <menus.Menu class="small">
      view label() { "Move to…" }
      for index, row in current.unit.rows {
        <Destinations name={row.name} moves={choices.box_moves(current.unit, spot, index)}/>
      }
    </menus.Menu>
  </Undraggable>
}

pub view StackButtons(bay: Bay, id: Int, name: Str) {
  <StepButton
    move={choices.stack_step(current.unit, bay, -1)}
    id="stack-forward-{id}"
    class="ghost"
    aria-label="Move {name} toward the door"
    data-tip="Toward the door"
  >
    <Icon name={icons.arrow_up}/>
  </StepButton>
  <StepButton
    move={choices.stack_step(current.unit, bay, 1)}
    id="stack-back-{id}"
    class="ghost"
    aria-label="Move {name} back"
    data-tip="Further back"
  >
    <Icon name={icons.arrow_down}/>
  </StepButton>
  <Undraggable>
    <menus.Menu
      class="small ghost icon"
      id="stack-menu-{id}"
      aria-label="Move {name} to…"
      data-tip="Move the stack to…"
    >
      view label() { <Icon name={icons.arrow_left_right}/> }
      for index, row in current.unit.rows {
        <Destinations name={row.name} moves={choices.stack_moves(current.unit, bay, index)}/>
      }
    </menus.Menu>
  </Undraggable>
}

// At the end of its travel this is only marked as disabled, so that it keeps the focus.
view StepButton(move: Move?, id: HtmlName, children: view(), ...button) {
  // A stack is drawn afresh when its bottom box changes, and this button with it.
  fn step() {
    changes.make(move else return)
    Window.focus(id)
  }

  <button class="small icon" id={id} aria-disabled={move is none} on.click={step()} ...>
    children()
  </button>
}

view Destinations(name: Str, moves: [Move]) {
  if moves.is_empty() { return }
  <menus.Submenu>
    view label() { {name} }
    for index, place in wording.destinations(current.unit, moves) key index {
      <menus.MenuItem on.click={make_and_follow(moves[index])}>
        <span class="place">{place}</span>
        <Outcome move={moves[index]}/>
      </menus.MenuItem>
    }
  </menus.Submenu>
}

view Outcome(move: Move) {
  if advice.count_after(current.unit, chosen.job_id, move) is some(count) {
    now = reach.count(current.unit, chosen.job_id)
    <span class="badge" class.success={count < now} class.warning={count > now}>
      "{count} to haul"
    </span>
  } else {
    <span class="badge danger">"would crush"</span>
  }
}

// What has moved is drawn afresh in its new place, so the focus has to be sent after it.
fn make_and_follow(move: Move) {
  control = match move {
    :box(from, _) => "lid-{current.unit.box(from).id}"
    :stack(from, _) => "stack-menu-{current.unit.stack(from).bottom().id}"
  }

  changes.make(move)
  Window.focus(control)
}
