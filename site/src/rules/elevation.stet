// The side view's grid. Across is a share of its width from the door, and up is pixels off the
// floor.
import ./drops
import ./moves { Move }
import ./units { Bay, Spot, Unit }

pub const box_height = 28

// A box is drawn across this share of its column.
pub const box_share = 0.92

// This share of a column, at each side, counts as the floor between two stacks.
const gap_share = 0.15

// There's always room for one more stack, and for one more box on the tallest.
pub fn columns(unit: Unit, row: Size) -> Int { max(4, unit.rows[row].stacks.size + 1) }

pub fn height(unit: Unit) -> Int { max(3, unit.tallest() + 1) * box_height }

// The move that takes a box to a point in a row's side view.
pub fn move_to(unit: Unit, from: Spot, row: Size, across: F64, up: F64) -> Move {
  length = unit.rows[row].stacks.size
  column = across * F64(columns(unit, row))

  // The gaps overlap the boxes' edges, but a box that's still over its own stack hasn't left it.
  is_home = row == from.row and 0.0 <= column - F64(from.depth) <= box_share
  nearest = Bay { row, depth: (column + gap_share).floor().to_int_clamped(0, length) }
  bay = if is_home { from.bay() } else { nearest }
  if not is_home and (bay.depth == length or column < F64(bay.depth) + gap_share) {
    return drops.box_move(unit, from, :floor(bay), 0)
  }

  others = unit.height(bay) - Int(bay == from.bay())
  below = (up / F64(box_height)).floor().to_int_clamped(0, others)
  drops.box_move(unit, from, :stack(bay), others - below)
}
