// The outline: rows hold stacks in order from the door, and stacks hold boxes from the top down.
import ../rules/stacks { Stack }
import ../rules/units { Bay, Row }
import ../rules/wording
import ../state
import ./box_card { BoxCard }
import ./move_buttons { StackButtons }

const hue_count = 4

pub view Outline() {
  <div class="rows">
    for index, row in state.unit.rows { <RowPanel row={row} index={index}/> }
  </div>
}

view RowPanel(row: Row, index: Size) {
  <section class="unit-row" data-hue={row.id.floor_mod(hue_count)} aria-label={row.name}>
    <header><h2>{row.name}</h2></header>
    <ul class="stacks">
      for depth, stack in row.stacks key stack.bottom().id {
        <li><StackPanel stack={stack} bay={Bay { row: index, depth }}/></li>
      }
    </ul>
  </section>
}

view StackPanel(stack: Stack, bay: Bay) {
  <div class="pile">
    <header>
      <h3>
        "Stack {bay.depth + 1}" if bay.depth == 0 { <small>" by the door"</small> }
      </h3>
      <StackButtons bay={bay} id={stack.bottom().id} name={wording.stack_name(stack)}/>
    </header>
    <ul class="boxes">
      for box in stack.boxes { <li><BoxCard box={box}/></li> }
    </ul>
  </div>
}
