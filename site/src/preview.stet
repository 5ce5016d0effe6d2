// While something is being dragged, the lights and the count show what dropping it would do.
import ./boards
import ./carrying
import ./rules/boxes { Box }
import ./rules/moves { Move, NoSuchPlace, moved }
import ./rules/reach { Status }
import ./rules/stacks { Crush }
import ./rules/units { Spot, Unit }
import ./state/chosen
import ./state/current

type Prospect = unchanged | allowed(Unit) | refused(Crush)

live prospect = prospect_of(boards.pending_move else carrying.pending_move)

pub live unit = if @prospect is :allowed(after) { after } else { current.unit }
pub live crush: Crush? = if @prospect is :refused(reason) { reason } else { none }

live statuses = reach.statuses(@unit, chosen.job_id)
live spots = Map.of(@unit.spots(), spot => (@unit.box(spot).id, spot))

pub fn spot_of(box: Box) -> Spot? { @spots.get(box.id) }

pub fn status_of(box: Box) -> Status { @statuses.get(box.id) else :clear }

// Whether this is one of the two boxes that the drop would be refused for.
pub fn is_in_crush(box: Box) -> Bool {
  @crush is some(crush) and (crush.heavy.id == box.id or crush.fragile.id == box.id)
}

fn prospect_of(pending: Move?) -> Prospect {
  move = pending else return :unchanged
  after = moved(current.unit, move) catch problem {
    return match problem {
      Crush(reason) => :refused(reason)
      NoSuchPlace(_) => :unchanged
    }
  }

  :allowed(after)
}
