// Which boxes have to come out to reach the ones that a job has starred. `job` is its id.
import ./units { Spot, Unit, has_unique_ids }

// Whether `near` is in front of `far` or above it. Each row is reached from the door by itself.
pub fn blocks(near: Spot, far: Spot) -> Bool {
  is_in_front = near.depth < far.depth
  is_above = near.depth == far.depth and near.level < far.level
  near.row == far.row and (is_in_front or is_above)
}

pub fn wanted(unit: Unit, job: Int) -> List<Spot> {
  claim every spot: Spot { result.count_of(spot) == Int(is_wanted_at(unit, job, spot)) }

  unit.spots().filter(spot => unit.box(spot).is_wanted(job))
}

// The boxes to haul into the corridor. A wanted box isn't one, since it's going to the job.
pub fn in_the_way(unit: Unit, job: Int) -> List<Spot> {
  claim every spot: Spot {
    result.has(spot)
      == (unit.has_box(spot)
        and not is_wanted_at(unit, job, spot)
        and any goal: Spot { is_wanted_at(unit, job, goal) and blocks(spot, goal) })
  }

  // A box counts once, however many wanted boxes it blocks.
  claim every spot: Spot { result.count_of(spot) <= 1 }

  goals = wanted(unit, job)
  unit.spots().filter(spot => not goals.has(spot) and goals.any(goal => blocks(spot, goal)))
}

// The count, which is what the page is for: how many boxes she has to haul into the corridor.
pub fn count(unit: Unit, job: Int) -> Size {
  claim result == in_the_way(unit, job).size

  in_the_way(unit, job).size
}

spec fn is_wanted_at(unit: Unit, job: Int, spot: Spot) -> Bool {
  unit.has_box(spot) and unit.box(spot).is_wanted(job)
}

// She never has to lift a box that she wasn't told about. If a box comes out, then so does the one
// that rests on it, and every box of the stack that stands before it.
pub proof fn no_surprises(unit: Unit, job: Int, lifted: Spot, neighbor: Spot) {
  require unit.has_box(neighbor) and neighbor.row == lifted.row
  require neighbor.depth + 1 == lifted.depth
    or (neighbor.depth == lifted.depth and neighbor.level + 1 == lifted.level)
  require in_the_way(unit, job).has(lifted) or wanted(unit, job).has(lifted)
  claim in_the_way(unit, job).has(neighbor) or wanted(unit, job).has(neighbor)
}

// Nor does she lift one for nothing. A box stays put if the only wanted boxes in its row are nearer
// to the door, or higher in its stack.
pub proof fn no_wasted_lifts(unit: Unit, job: Int, spot: Spot) {
  require every goal in wanted(unit, job) {
    goal.row != spot.row or (goal.depth, goal.level) <= (spot.depth, spot.level)
  }

  claim not in_the_way(unit, job).has(spot)
}

pub table Status | label: Str {
  clear          | "Stays put"
  in_the_way     | "In the way"
  wanted         | "For the job"
}

// Each box's status, by its id.
pub fn statuses(unit: Unit, job: Int) -> Map<Int, Status> {
  // The boxes that light up are the ones that are counted.
  claim if has_unique_ids(unit) {
    every spot in unit.spots() {
      result.get(unit.box(spot).id) is some(status)
        and (status == :in_the_way) == in_the_way(unit, job).has(spot)
        and (status == :wanted) == unit.box(spot).is_wanted(job)
    }
  }

  proof units.ids_tell_boxes_apart(unit)
  (hauled, goals) = (Set.of(in_the_way(unit, job)), Set.of(wanted(unit, job)))
  Map.of(unit.spots(), spot => {
    status: Status = if goals.has(spot) {
      :wanted
    } else if hauled.has(spot) {
      :in_the_way
    } else {
      :clear
    }

    (unit.box(spot).id, status)
  })
}

// The boxes that come out of a row, in the order that she'll meet them.
pub fn lifting_order(unit: Unit, job: Int, row: Size) -> List<Spot> {
  claim every spot: Spot {
    comes_out = in_the_way(unit, job).has(spot) or is_wanted_at(unit, job, spot)
    result.count_of(spot) == Int(spot.row == row and comes_out)
  }

  // No box is listed before one that blocks it.
  claim every later in 0..result.size {
    every earlier in 0..later { not blocks(result[later], result[earlier]) }
  }

  (hauled, goals) = (in_the_way(unit, job), wanted(unit, job))
  unit.spots().filter(spot => spot.row == row and (hauled.has(spot) or goals.has(spot)))
}
