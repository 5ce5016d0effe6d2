// The changes to a unit that aren't moves.
import ./boxes { Box }
import ./moves { Landing, NoSuchPlace, with_box, without_box }
import ./stacks { Stack }
import ./units { Spot, Unit }

pub type Edit =
  | update_box(Box)  // It takes the place of the box that has its id.
  | clear_stars
  | add_box(Box, Landing)
  | remove_box(id: Int)

// This fails with a Crush if a heavy box would be above a fragile one.
pub fn edited(unit: Unit, change: Edit) -> Unit {
  var changed = unit
  match change {
    :update_box(box) => replace_box(edit changed, spot_of(unit, box.id), box)
    :clear_stars => for spot in unit.spots() {
      replace_box(edit changed, spot, unit.box(spot).unstarred())
    }
    :add_box(box, to) => changed = with_box(unit, box, to)
    :remove_box(id) => changed = without_box(unit, spot_of(unit, id))
  }

  changed
}

fn spot_of(unit: Unit, id: Int) -> Spot { unit.find(id) else fail NoSuchPlace {} }

fn replace_box(edit unit: Unit, spot: Spot, box: Box) {
  var stacked = unit.stack(spot.bay()).boxes
  stacked[spot.level] = box
  unit.rows[spot.row].stacks[spot.depth] = Stack(stacked)
}
