// The unit that's on the page, and what follows from it.
import ./rules/boxes { Box }
import ./rules/reach { Status }
import ./rules/sample

pub var unit = sample.unit()

live statuses = reach.statuses(@unit)

pub fn status_of(box: Box) -> Status { @statuses.get(box.id) else :clear }
