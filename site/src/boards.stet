// Dragging in the outline. One board moves boxes among stacks, and another stacks among rows.
import extra/sortable
import ./rules/boxes { Box }
import ./rules/drops { Zone }
import ./rules/moves { Move }
import ./rules/units { Bay }
import ./rules/wording
import ./state/changes
import ./state/current

live zones = drops.zones(current.unit)
live box_lists = @zones.map(zone => boxes_in(zone))
live stack_lists = current.unit.rows.map(row => row.stacks)

pub live boxes =
  sortable.board(@box_lists, box => box.id, box => box.name, on.move: drop_box(value))

pub live stacks = sortable.board(
  @stack_lists,
  stack => stack.bottom().id,
  stack => wording.stack_name(stack),
  on.move: changes.make(stack_move(value)),
)

// What a board is doing with one of its rows. One that's `lifted`, by a click on its handle or by
// Space, stays in the air with no pointer on it.
pub type Hold = idle | lifted | dragged

pub live box_hold = hold_of(@boxes.holding is not none, @boxes.is_pressed)
pub live stack_hold = hold_of(@stacks.holding is not none, @stacks.is_pressed)

table hold_of(is_holding: Bool, is_pressed: Bool) -> Hold {
  false | _     => :idle
  true  | false => :lifted
  true  | true  => :dragged
}

// What letting go now would do.
pub live pending_move: Move? = if @boxes.planned is some(drop) {
  box_move(drop)
} else {
  @stacks.planned.map(drop => stack_move(drop))
}

pub fn list_of(zone: Zone) -> Size? { Size.of(try @zones.find(zone)) }

fn boxes_in(zone: Zone) -> List<Box> {
  if zone is :stack(bay) { current.unit.stack(bay).boxes } else { [] }
}

fn drop_box(drop: sortable.Move<Int>) { changes.make(box_move(drop) else return) }

fn box_move(drop: sortable.Move<Int>) -> Move? {
  drops.box_move(current.unit, try current.unit.find(drop.id), @zones[drop.to.list], drop.to.index)
}

fn stack_move(drop: sortable.Move<Int>) -> Move { :stack(bay_of(drop.from), bay_of(drop.to)) }

fn bay_of(place: sortable.Place) -> Bay { Bay { row: place.list, depth: place.index } }
