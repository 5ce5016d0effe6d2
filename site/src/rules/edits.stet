// The changes to a unit that aren't moves.
import ./boxes { Box }
import ./moves { Landing, NoSuchPlace, with_box, without_box }
import ./stacks { Stack }
import ./units { Row, Spot, Unit, copies }

pub type Edit =
  | update_box(Box)  // It takes the place of the box that has its id.
  | clear_stars
  | add_box(Box, Landing)
  | remove_box(id: Int)
  | add_row
  | rename_row(id: Int, name: Text)
  | remove_empty_row(id: Int)

// This fails with a Crush if a heavy box would be above a fragile one.
pub fn edited(unit: Unit, change: Edit) -> Unit {
  // Nothing that's done to a row loses a box.
  claim if succeeds and change is :add_row | :rename_row(_, _) | :remove_empty_row(_) {
    every box: Box { copies(result, box) == copies(unit, box) }
  }

  // Nothing that's done to one box touches another.
  claim if succeeds and subject(change) is some(id) {
    every box: Box { box.id == id or copies(result, box) == copies(unit, box) }
  }

  var changed = unit
  match change {
    :update_box(box) => replace_box(edit changed, spot_of(unit, box.id), box)
    :clear_stars => for spot in unit.spots() {
      replace_box(edit changed, spot, unit.box(spot).unstarred())
    }
    :add_box(box, to) => changed = with_box(unit, box, to)
    :remove_box(id) => changed = without_box(unit, spot_of(unit, id))
    :add_row => changed.rows.push(new_row(unit))
    :rename_row(id, name) => changed.rows[unit.find_row(id) else fail NoSuchPlace {}].name = name
    :remove_empty_row(id) => changed.rows.retain(row => row.id != id or not row.stacks.is_empty())
  }

  changed
}

fn new_row(unit: Unit) -> Row {
  id = (unit.rows.map(row => row.id).max() else -1) + 1
  Row { id, name: "Row {id + 1}" }
}

fn spot_of(unit: Unit, id: Int) -> Spot { unit.find(id) else fail NoSuchPlace {} }

fn replace_box(edit unit: Unit, spot: Spot, box: Box) {
  var stacked = unit.stack(spot.bay()).boxes
  stacked[spot.level] = box
  unit.rows[spot.row].stacks[spot.depth] = Stack(stacked)
}

// The id of the one box that an edit is about.
spec fn subject(change: Edit) -> Int? {
  match change {
    :update_box(box) | :add_box(box, _) => box.id
    :remove_box(id) => id
    else => none
  }
}
