// "Empty into…", which tips an open box into another.
import widgets/dialog
import widgets/menus
import ../rules/boxes { Box }
import ../rules/units { Row }
import ../rules/wording
import ../state
import ./move_buttons { Undraggable }

pub view EmptyMenu(box: Box) {
  <Undraggable>
    <menus.Menu class="small" disabled={state.unit.boxes().size == 1}>
      view label() { "Empty into…" }
      for row in state.unit.rows { <OtherBoxes box={box} row={row}/> }
    </menus.Menu>
  </Undraggable>
}

view OtherBoxes(box: Box, row: Row) {
  others = row.boxes().filter(other => other.id != box.id)

  if others.is_empty() { return }
  <menus.Submenu>
    view label() { {row.name} }
    for index, name in wording.box_names(state.unit, others) key others[index].id {
      <menus.MenuItem on.click={ask_to_empty(box, others[index])}>
        <span class="other-box">{name}</span>
      </menus.MenuItem>
    }
  </menus.Submenu>
}

action ask_to_empty(box: Box, into: Box) {
  skip if running

  detail =
    "The emptied box goes, and the other takes its things, stars and marks. Undo brings it back."
  is_agreed = await dialog.confirm(
    "Empty {box.name} into {into.name}?",
    detail: detail,
    accept: "Empty it",
    is_destructive: true,
  )
  if is_agreed and await state.empty(box, into) {
    state.show_box(into.id)
    Window.focus("lid-{into.id}")
  }
}
