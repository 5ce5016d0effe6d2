// The moves that buttons and menus offer. Any of them may still be refused.
import ./moves { Landing, Move, without_box, without_stack }
import ./units { Bay, Spot, Unit }

// One place down its stack for a step of 1, or up for -1, unless the box is at that end already.
pub fn box_step(unit: Unit, from: Spot, step: Int) -> Move? {
  to = from.bay().spot(try Size.of(from.level + step))
  if unit.has_box(to) { :box(from, :into(to)) } else { none }
}

// One place back from the door for a step of 1, or toward it for -1.
pub fn stack_step(unit: Unit, from: Bay, step: Int) -> Move? {
  to = Bay { row: from.row, depth: try Size.of(from.depth + step) }
  if unit.has_stack(to) { :stack(from, to) } else { none }
}

// To the floor at either end of a row, and to the top and the bottom of each stack in it.
pub fn box_moves(unit: Unit, from: Spot, row: Size) -> List<Move> {
  stacks = without_box(unit, from).rows[row].stacks
  var landings: List<Landing> = [:floor(Bay { row, depth: 0 })]
  for depth, stack in stacks {
    landings.push(:into(Spot { row, depth, level: 0 }))
    landings.push(:into(Spot { row, depth, level: stack.boxes.size }))
  }

  if not stacks.is_empty() { landings.push(:floor(Bay { row, depth: stacks.size })) }
  landings.filter(to => to != where_it_stands(unit, from)).map(to => Move.box(from, to))
}

// To each other place in a row.
pub fn stack_moves(unit: Unit, from: Bay, row: Size) -> List<Move> {
  places = without_stack(unit, from).rows[row].stacks.size + 1
  bays = List.filled_by(places, depth => Bay { row, depth })
  bays.filter(to => to != from).map(to => Move.stack(from, to))
}

// The landing that would put a box back where it is.
fn where_it_stands(unit: Unit, spot: Spot) -> Landing {
  if unit.height(spot.bay()) == 1 { :floor(spot.bay()) } else { :into(spot) }
}
