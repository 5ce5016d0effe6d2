// The outline: rows hold stacks in order from the door, and stacks hold boxes from the top down.
import icons { Icon }
import extra/sortable
import ../boards
import ../lifted
import ../rules/drops { Zone }
import ../rules/stacks { Stack }
import ../rules/units { Bay, Row }
import ../rules/wording
import ../state/current
import ./box_card { BoxCard }
import ./box_form
import ./move_buttons { StackButtons }
import ./row_form { AddRow, RowEditor }
import ./side_view { SideView }

const hue_count = 4

pub view Outline() {
  <div class="rows">
    for row in current.unit.rows { <RowPanel row={row}/> }
    <AddRow/>
  </div>
}

view RowPanel(row: Row) {
  index = current.unit.find_row(row.id) else return

  <section class="unit-row" data-hue={row.id.floor_mod(hue_count)} aria-label={row.name}>
    <header>
      <h2>{row.name}</h2>
      <RowEditor row={row}/>
      <button
        class="small ghost"
        aria-label="Add box to {row.name}"
        on.click={box_form.open(:new_in_row(row.id))}
      >
        <Icon name={icons.plus}/>"Add box"
      </button>
    </header>
    <SideView row={row} index={index}/>
    <Floor bay={Bay { row: index, depth: 0 }} row_name={row.name} landmark="By the door"/>
    <sortable.Column
      class="stacks"
      board={boards.stacks}
      index={index}
      label="{row.name}, stacks"
      on.pointerdown={lifted.press_among_stacks(event)}
    >
      view row(stack) { <StackPanel stack={stack}/> }
    </sortable.Column>
    if row.stacks.is_empty() {
      <p class="vacant">"Nothing here yet. Add a box, or drag one in."</p>
    } else {
      <Floor
        bay={Bay { row: index, depth: row.stacks.size }}
        row_name={row.name}
        landmark="At the back"
      />
    }
  </section>
}

view StackPanel(stack: Stack) {
  bay = (current.unit.find(stack.top().id) else return).bay()

  <div class="pile">
    <header>
      <h3>"Stack {bay.depth + 1} " <small>"top to bottom"</small></h3>
      <StackButtons bay={bay} id={stack.bottom().id} name={wording.stack_name(stack)}/>
    </header>
    <Boxes zone={:stack(bay)} label="{current.unit.rows[bay.row].name}, stack {bay.depth + 1}"/>
  </div>
}

// A box that's dropped here starts a new stack.
view Floor(bay: Bay, row_name: Str, landmark: Str) {
  live is_inviting = boards.box_hold != :idle

  <div class="floor" class.inviting={@is_inviting}>
    <span>
      if @is_inviting { "Start a new stack here" } else { {landmark} }
    </span>
    <Boxes zone={:floor(bay)} label="{row_name}, floor {landmark.lower_ascii()}"/>
  </div>
}

view Boxes(zone: Zone, label: Str) {
  index = boards.list_of(zone) else return

  <sortable.Column
    class="boxes"
    board={boards.boxes}
    index={index}
    label={label}
    on.pointerdown={lifted.press_among_boxes(event)}
  >
    view row(box) { <BoxCard box={box}/> }
  </sortable.Column>
}
