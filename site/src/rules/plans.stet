// An arrangement that's being tried, beside the one that the real unit still has.
import json { Json }
import ./boxes { Box }
import ./edits { Edit, edited }
import ./moves { Move, moved }
import ./units { Unit, copies }

// Making `moves` in `start` gives `unit`.
pub data Plan { start: Unit, moves: List<Move>, unit: Unit }

pub Plan is Json

// A move, with the unit that it's made in.
pub data Step { before: Unit, move: Move }

pub fn Plan.new(take unit: Unit) -> Plan { Plan { start: copy unit, moves: [], unit } }

pub fn Plan.make(edit self, move: Move) {
  claim if fails { identical(self, old self) } else { @unit == moved(old @unit, move) }
  claim every box: Box { copies(@unit, box) == copies(old @unit, box) }
  claim @start == old @start

  after = moved(@unit, move)
  if after == @unit { return }
  @moves = if after == @start { [] } else { with_move(@moves, move, @start, after) }
  @unit = after
}

// Moving the same thing twice running is one move, or none if that puts it back.
fn with_move(take made: List<Move>, move: Move, start: Unit, after: Unit) -> List<Move> {
  both = joined(made.last() else return [move], move) else return made + [move]
  earlier = made[..made.size - 1].list()
  if replayed(start, earlier) == after { earlier } else { earlier + [both] }
}

fn joined(first: Move, second: Move) -> Move? {
  match (first, second) {
    (:box(from, via), :box(lifted, to)) if via.spot() == lifted => :box(from, to)
    (:stack(from, via), :stack(lifted, to)) if via == lifted => :stack(from, to)
    else => none
  }
}

// A star or a label is true of the real unit too, so an edit is made to both arrangements. If the
// moves then no longer lead from one to the other, they're taken as done.
pub fn Plan.apply(edit self, change: Edit) {
  claim if fails { identical(self, old self) }

  unit = edited(@unit, change)
  start = edited(@start, change) catch _ { unit }
  still_leads_there = start != unit and replayed(start, @moves) == unit
  self = if still_leads_there { Plan { start, moves: @moves, unit } } else { Plan(unit) }
}

// This is none if any of the moves is refused.
fn replayed(start: Unit, made: [Move]) -> Unit? {
  var unit = start
  for move in made {
    unit = moved(unit, move) catch _ { return none }
  }

  unit
}

pub fn Plan.steps(self) -> List<Step> {
  var before = @start, steps = List<Step>()
  for move in @moves {
    steps.push(Step { before, move })
    before = moved(before, move) catch _ { panic("a plan has a move that's refused") }
  }

  steps
}

// Reads a plan that was saved. Stacks check their own rule as they're read, and this checks the
// rest.
pub fn Plan.from_text(text: Str) -> Plan? {
  plan = try json.try_decode<Plan>(text)
  row_ids = plan.unit.rows.map(row => row.id)
  box_ids = plan.unit.boxes().map(box => box.id)
  if has_repeats(row_ids) or has_repeats(box_ids) { return none }
  if replayed(plan.start, plan.moves) != plan.unit { return none }
  plan
}

fn has_repeats(ids: [Int]) -> Bool { Set.of(ids).size < ids.size }
