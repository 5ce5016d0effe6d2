// Suggests one move that lowers the count. It tries only a few likely ones, so it may miss the
// best. It never asks for more floor, since it doesn't know how much the real unit has.
import ./choices
import ./moves { Move, moved }
import ./drops
import ./reach
import ./units { Bay, Spot, Unit }

// No suggestion builds a stack taller than this, unless the unit has one already.
const comfortable_height = 4

pub data Suggestion { move: Move, count: Size }

pub fn suggest(unit: Unit, job: Int) -> Suggestion? {
  // The move is allowed, and gives the count that it promises, which is lower.
  claim if result is some(found) { reach.count(moved(unit, found.move), job) == found.count }

  claim if result is some(found) { found.count < reach.count(unit, job) }

  best_of(unit, job, bold_moves(unit, job)) else best_of(unit, job, tidying_moves(unit, job))
}

// This is none if the move would be refused.
pub fn count_after(unit: Unit, job: Int, move: Move) -> Size? {
  reach.count(moved(unit, move) catch _ { return none }, job)
}

fn best_of(unit: Unit, job: Int, candidates: [Move]) -> Suggestion? {
  now = reach.count(unit, job)
  var best: Suggestion? = none
  var lowest = now
  for move in candidates {
    invariant lowest <= now
    invariant if best is some(found) {
      count_after(unit, job, found.move) == found.count and found.count < now
    }

    count = count_after(unit, job, move) else continue
    if count >= lowest { continue }
    best = Suggestion { move, count }
    lowest = count
  }

  best
}

// A wanted box goes to the front, with its stack or alone.
fn bold_moves(unit: Unit, job: Int) -> List<Move> {
  fronts = stacks_with_room(unit).filter_map(bays => bays.first())
  reach.wanted(unit, job).flat_map(
    from => choices.stack_moves(unit, from.bay(), from.row) + moves_into(unit, from, fronts)
  )
}

// A box that's in the way goes to the back.
fn tidying_moves(unit: Unit, job: Int) -> List<Move> {
  backs = stacks_with_room(unit).filter_map(bays => bays.last())
  reach.in_the_way(unit, job).flat_map(from => moves_into(unit, from, backs))
}

// To the top or the bottom of the box's own stack, or of one of these.
fn moves_into(unit: Unit, from: Spot, bays: [Bay]) -> List<Move> {
  var found = List<Move>()
  for bay in [from.bay()].list() + bays.filter(other => other != from.bay()) {
    others = unit.height(bay) - Int(bay == from.bay())
    for level in [0, others] { found.push(drops.box_move(unit, from, :stack(bay), level)) }
  }

  found
}

// For each row, the stacks that could take another box.
fn stacks_with_room(unit: Unit) -> List<List<Bay>> {
  ceiling = max(comfortable_height, unit.tallest())
  List.filled_by(unit.rows.size, row => {
    bays = List.filled_by(unit.rows[row].stacks.size, depth => Bay { row, depth })
    bays.filter(bay => unit.height(bay) < ceiling)
  })
}
