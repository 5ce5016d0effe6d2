// Dragging a box in the side views, within its own row's or across to another's.
import browser
import page
import extra/sortable/dragging
import ./rules/elevation
import ./rules/moves { Move }
import ./state/changes
import ./state/current

// A side view still takes a box that's this many pixels outside it.
const slack = 26.0

pub var held: Int? = none

// A point in a row's side view.
data Aim { row: Size, across: F64, up: F64 }

var aim: Aim? = none

pub live drag = dragging.drag<Int>(
  on.lift: lift(value),
  on.follow: @aim = under_pointer(),
  on.drop: set_down(),
  on.cancel: let_go(),
)

// What letting go now would do.
pub live pending_move = aimed_move()

fn aimed_move() -> Move? {
  at = try @aim
  if at.row >= current.unit.rows.size { return none }
  elevation.move_to(current.unit, try current.unit.find(try @held), at.row, at.across, at.up)
}

fn under_pointer() -> Aim? {
  for row in 0..current.unit.rows.size {
    area = page.rect("#side-view-{row}") else continue
    x = @drag.pointer.x - area.x
    up = area.y + area.height - @drag.pointer.y
    if -slack <= x <= area.width + slack and -slack <= up <= area.height + slack {
      return Aim { row, across: x / area.width, up }
    }
  }

  none
}

fn lift(id: Int) {
  // Otherwise letting go would also click the box, and open it.
  @drag.capture_in(document.body)
  @held = id
  @aim = under_pointer()
}

fn set_down() {
  move = aimed_move()
  let_go()
  changes.make(move else return)
}

fn let_go() {
  @held = none
  @aim = none
}
