// An arrangement that's being tried, beside the one that the real unit still has, and the jobs.
import json { Json }
import ./boxes { Box }
import ./edits { Edit, edited, is_cleared }
import ./jobs { Job, JobEdit, Jobs }
import ./loading { hauls, holds_the_same, is_refill }
import ./moves { Move, moved }
import ./reach { in_the_way, wanted }
import ./units { Spot, Unit, copies, has_unique_ids }

pub type Plan {
  pub readonly start: Unit,
  pub readonly moves: List<Move>,
  pub readonly unit: Unit,
  pub readonly jobs: Jobs,
}
  // Making `moves` in `start` gives `unit`.
  claim outcome(@start, @moves) == @unit
  claim has_unique_ids(@start) and has_unique_ids(@unit)

// What's written to the browser and to backups. One that's read may break any rule.
pub data SavedPlan { start: Unit, moves: List<Move>, unit: Unit, jobs: List<Job> = Jobs().list }

pub SavedPlan is Json { is_saved = true }

// A move, with the unit that it's made in.
pub data Step { before: Unit, move: Move }

pub fn Plan.new(take unit: Unit, take jobs: Jobs = Jobs()) -> Plan {
  proved require has_unique_ids(unit)
  claim result.start == unit and result.unit == unit and result.moves.is_empty()
  claim result.jobs == jobs

  Plan { start: copy unit, moves: [], unit, jobs }
}

pub fn Plan.keep_moves(edit self) {
  claim self == Plan(old @unit, jobs: old @jobs)

  self = Plan(@unit, jobs: @jobs)
}

pub fn Plan.put_back(edit self) {
  claim self == Plan(old @start, jobs: old @jobs)

  self = Plan(@start, jobs: @jobs)
}

pub fn Plan.make(edit self, move: Move) {
  claim if fails { identical(self, old self) } else { @unit == moved(old @unit, move) }
  claim every box: Box { copies(@unit, box) == copies(old @unit, box) }
  claim @start == old @start and @jobs == old @jobs
  claim if moved(old @unit, move) succeeds { succeeds }

  after = moved(@unit, move)
  if after == @unit { return }
  @moves = if after == @start { [] } else { with_move(@moves, move, @start, after) }
  @unit = after
}

// Moving the same thing twice running is one move, or none if that puts it back.
fn with_move(take made: List<Move>, move: Move, start: Unit, after: Unit) -> List<Move> {
  both = joined(made.last() else return [move], move) else return made + [move]
  earlier = made[..made.size - 1].list()
  if replayed(start, earlier) == after { earlier } else { earlier + [both] }
}

fn joined(first: Move, second: Move) -> Move? {
  match (first, second) {
    (:box(from, via), :box(lifted, to)) if via.spot() == lifted => :box(from, to)
    (:stack(from, via), :stack(lifted, to)) if via == lifted => :stack(from, to)
    else => none
  }
}

// The moves that are being tried would no longer lead to the layout that's shown.
pub data UpsetsMoves {}

// A star or a label is true of the real unit too, so an edit is made to both arrangements.
pub fn Plan.apply(edit self, change: Edit) {
  claim if fails { identical(self, old self) } else { @unit == edited(old @unit, change) }
  claim if succeeds {
    @moves == old @moves or (@moves.is_empty() and @start == @unit)
  }

  claim @jobs == old @jobs

  // No edit loses the record of where the boxes really stand.
  claim if succeeds {
    edited(old @start, change) returns changed and changed == @start
  }

  // One that both arrangements take is made, if the moves still lead from one to the other.
  claim if edited(old @start, change) returns from and edited(old @unit, change) returns to {
    succeeds == (from == to or outcome(from, old @moves) == to)
  }

  unit = edited(@unit, change)
  start = edited(@start, change) catch _ { fail UpsetsMoves {} }
  if start == unit {
    self = Plan(unit, jobs: @jobs)
  } else if replayed(start, @moves) == unit {
    self = Plan { start, moves: @moves, unit, jobs: @jobs }
  } else {
    fail UpsetsMoves {}
  }
}

pub fn Plan.edit_jobs(edit self, change: JobEdit) {
  claim if fails { identical(self, old self) } else { @jobs == (old @jobs).edited(change) }

  // A new job has no stars, and one that's removed leaves none. No other job's stars change, and no
  // box moves.
  claim if succeeds {
    if starless_after(old @jobs, change) is some(id) {
      is_cleared(old @unit, @unit, id) and is_cleared(old @start, @start, id)
    } else {
      identical(self, Plan { ..old self, jobs: @jobs })
    }
  }

  jobs = @jobs.edited(change)
  match change {
    // A file that was written by hand may have stars with the new job's id.
    :add(_) => @apply(:clear_stars(@jobs.unused_id()))
    :remove(job) => @apply(:clear_stars(job.id))
    else => {}
  }

  @jobs = jobs
}

spec fn starless_after(jobs: Jobs, change: JobEdit) -> Int? {
  match change {
    :add(_) => jobs.unused_id()
    :remove(job) => job.id
    else => none
  }
}

// The layout that's shown, once the boxes that come out for this job have been loaded back.
pub fn Plan.loaded(self, job: Int) -> Unit { loading.loaded(@unit, job, @jobs.next_after(job)?.id) }

// She has loaded it that way, so it's the real layout.
pub fn Plan.load_back(edit self, job: Int) {
  // It's the very layout that the sheet showed, and so has the counts that it promised.
  claim @unit == (old self).loaded(job) and @start == @unit and @moves.is_empty()
  claim @jobs == old @jobs
  claim holds_the_same(old @unit, @unit) and is_refill(old @unit, @unit, job)

  spec next = (old @jobs).next_after(job)?.id
  claim hauls(@unit, job, next) <= hauls(old @unit, job, next)

  self = Plan(@loaded(job), jobs: @jobs)
}

pub fn Plan.is_upset_by(self, change: Edit) -> Bool {
  var trial = copy self
  trial.apply(change) catch problem { return problem is UpsetsMoves(_) }
  false
}

// This is none if any of the moves is refused.
fn replayed(start: Unit, made: [Move]) -> Unit? {
  claim result == outcome(start, made)

  var unit = start
  for done, move in made {
    invariant outcome(start, made[..done]) == unit

    unit = try moved_if_allowed(unit, move)
  }

  unit
}

fn moved_if_allowed(unit: Unit, move: Move) -> Unit? {
  moved(unit, move) catch _ { return none }
}

spec fn outcome(start: Unit, made: [Move]) -> Unit? {
  claim if result is some(unit) { has_unique_ids(unit) == has_unique_ids(start) }
  claim if result is some(unit) {
    every box: Box { copies(unit, box) == copies(start, box) }
  }

  last = made.last() else return start
  moved_if_allowed(try outcome(start, made[..made.size - 1]), last)
}

pub fn Plan.steps(self) -> List<Step> {
  claim result.size == @moves.size and are_first_steps(self, result)

  var before = @start, steps = List<Step>()
  for done, move in @moves {
    invariant outcome(@start, @moves[..done]) == before

    steps.push(Step { before, move })
    before = moved_if_allowed(before, move) else panic("a plan has a move that's refused")
  }

  steps
}

spec fn are_first_steps(plan: Plan, steps: [Step]) -> Bool {
  every done, step in steps {
    step.move == plan.moves[done] and outcome(plan.start, plan.moves[..done]) == step.before
  }
}

pub fn Plan.saved(self) -> SavedPlan {
  SavedPlan { start: @start, moves: @moves, unit: @unit, jobs: @jobs.list }
}

// Stacks check their own rule as they're read, and this checks the rest.
pub fn Plan.from_saved(take saved: SavedPlan) -> Plan? {
  SavedPlan { start, moves: made, unit, jobs: listed } = take saved
  if unit.repeats_an_id() or replayed(start, made) != unit { return none }
  Plan { start, moves: made, unit, jobs: try Jobs.from_list(listed) }
}

pub fn Plan.from_text(text: Str) -> Plan? { Plan.from_saved(try json.try_decode<SavedPlan>(text)) }

// She never loses her unit at a reload: every plan that's saved reads back as it was.
pub proof fn reads_back(plan: Plan) {
  claim Plan.from_saved(plan.saved()) == plan
  claim Plan.from_text(json.encode(plan.saved())) == plan
}

// "Put it all back" loses nothing. Both arrangements have the same boxes, stars and contents.
pub proof fn start_has_the_same_boxes(plan: Plan, box: Box) {
  claim copies(plan.start, box) == copies(plan.unit, box)
}

// Clearing, adding or removing one job never changes what another wants, or has to haul.
pub proof fn other_jobs_are_spared(before: Unit, after: Unit, job: Int, other: Int) {
  require is_cleared(before, after, job) and other != job
  claim every spot: Spot {
    wanted(after, other).has(spot) == wanted(before, other).has(spot)
  }

  claim every spot: Spot {
    in_the_way(after, other).has(spot) == in_the_way(before, other).has(spot)
  }
}
