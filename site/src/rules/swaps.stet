// The search for a better way to refill a row. It only proposes, and loading.stet makes the swaps.
import ./units { Spot, Unit }

// All that matters here about a box.
data Piece { is_heavy: Bool, is_fragile: Bool, for_job: Bool, for_next: Bool }

// Whose count is to be lowered.
type Aim = job | next | both

// A row's places in the outline's order, and what's in each. Only the first `out` can be swapped.
data Trial { spots: List<Spot>, pieces: List<Piece>, out: Size, swaps: List<(Size, Size)> = [] }

// Swaps among the row's first `out` boxes, as positions in the outline's order. Each is allowed in
// its turn, and after the last, no allowed swap would lower the sum of the two jobs' counts.
pub fn propose(unit: Unit, row: Size, out: Size, job: Int, next: Int?) -> List<(Size, Size)> {
  spots = unit.spots().filter(spot => spot.row == row)
  pieces = spots.map(spot => {
    box = unit.box(spot)
    Piece {
      is_heavy: box.is_heavy,
      is_fragile: box.is_fragile,
      for_job: box.is_wanted(job),
      for_next: next is some(id) and box.is_wanted(id),
    }
  })

  // No one swap gets a small job out from behind a large one, so each job is also tried in front.
  as_it_was = Trial { spots, pieces, out }
  var best = copy as_it_was
  for first_aim in Aim.all {
    var trial = copy as_it_was
    trial.improve(first_aim)
    trial.improve(:both)
    if trial.cost(:both) < best.cost(:both) { best = trial }
  }

  best.swaps
}

fn Trial.improve(edit self, aim: Aim) {
  while @best_swap(aim) is some((near, far)) {
    @pieces.swap(near, far)
    @swaps.push((near, far))
  }
}

// A count falls only if the job's furthest box comes nearer, so no other swap has to be tried.
fn Trial.best_swap(edit self, aim: Aim) -> (Size, Size)? {
  var best: (Size, Size)? = none
  var lowest = @cost(aim)
  for reach in [@job_reach(), @next_reach()] {
    if not (0 < reach <= @out) { continue }
    far = reach - 1
    for near in 0..far {
      @pieces.swap(near, far)
      cost = @cost(aim)
      if cost < lowest and not @crushes() {
        best = (near, far)
        lowest = cost
      }

      @pieces.swap(near, far)
    }
  }

  best
}

// How many boxes are lifted for the jobs. A swap changes their counts by just as much as this.
fn Trial.cost(self, aim: Aim) -> Int {
  match aim {
    :job => @job_reach()
    :next => @next_reach()
    :both => @job_reach() + @next_reach()
  }
}

fn Trial.job_reach(self) -> Int {
  (@pieces.find_last_where(piece => piece.for_job) else -1) + 1
}

fn Trial.next_reach(self) -> Int {
  (@pieces.find_last_where(piece => piece.for_next) else -1) + 1
}

fn Trial.crushes(self) -> Bool {
  var is_under_heavy = false
  for at, piece in @pieces {
    if @spots[at].level == 0 { is_under_heavy = false }
    if is_under_heavy and piece.is_fragile { return true }
    if piece.is_heavy { is_under_heavy = true }
  }

  false
}
