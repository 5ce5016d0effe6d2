// "Empty into…", which tips an open box into another.
import widgets/menus
import ../rules/boxes { Box }
import ../rules/units { Row }
import ../rules/wording
import ../state/current
import ../state/open_box
import ../state/questions
import ./undraggable { Undraggable }

pub view EmptyMenu(box: Box) {
  <Undraggable>
    <menus.Menu class="small" disabled={current.unit.boxes().size == 1}>
      view label() { "Empty into…" }
      for row in current.unit.rows { <OtherBoxes box={box} row={row}/> }
    </menus.Menu>
  </Undraggable>
}

view OtherBoxes(box: Box, row: Row) {
  others = row.boxes().filter(other => other.id != box.id)

  if others.is_empty() { return }
  <menus.Submenu>
    view label() { {row.name} }
    for index, name in wording.box_names(current.unit, others) key others[index].id {
      <menus.MenuItem on.click={empty_and_follow(box, others[index])}>
        <span class="other-box">{name}</span>
      </menus.MenuItem>
    }
  </menus.Submenu>
}

action empty_and_follow(box: Box, into: Box) {
  skip if running

  if await questions.empty_box(box, into) {
    open_box.show(into.id)
    Window.focus("lid-{into.id}")
  }
}
