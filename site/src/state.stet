// The unit that's on the page, and what follows from it.
import ./rules/boxes { Box }
import ./rules/edits { Edit, edited }
import ./rules/reach { Status }
import ./rules/sample

pub var unit = sample.unit()

// The id of the box whose contents and buttons are showing.
pub var open_box: Int? = none

live statuses = reach.statuses(@unit)

pub fn status_of(box: Box) -> Status { @statuses.get(box.id) else :clear }

pub fn toggle_open(id: Int) {
  @open_box = if @open_box == id { none } else { id }
}

pub fn apply(change: Edit) { @unit = edited(@unit, change) }
