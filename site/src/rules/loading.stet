// Loading back. The boxes that come out for a job refill the places that they left in their row.
import ./boxes { Box }
import ./edits { has_same_rows }
import ./reach { lifting_order }
import ./stacks { Stack }
import ./swaps
import ./units { Spot, Unit, copies, has_unique_ids }

// The sum that loading back lowers. `next` is none if there's only one job.
pub fn hauls(unit: Unit, job: Int, next: Int?) -> Int {
  reach.count(unit, job) + if next is some(id) { reach.count(unit, id) } else { 0 }
}

// A box, with the place that it came out of and the one that it goes back to.
pub data Placing { box: Box, from: Spot, to: Spot }

// What goes back into a row, in carrying order: the furthest stack first, from the bottom up.
pub fn placings(before: Unit, after: Unit, job: Int, row: Size) -> List<Placing> {
  lifting_order(before, job, row).reversed().map(to => {
    box = after.box(to)
    Placing { box, from: before.find(box.id) else panic("a box has come from nowhere"), to }
  })
}

// Nothing is crushed, since no Stack can be.
pub fn loaded(unit: Unit, job: Int, next: Int?) -> Unit {
  claim holds_the_same(unit, result) and is_refill(unit, result, job)

  // The sum never rises, and nothing moves unless it falls.
  claim result == unit or hauls(result, job, next) < hauls(unit, job, next)

  var best = unit
  for row in 0..unit.rows.size {
    invariant holds_the_same(unit, best) and is_refill(unit, best, job)

    out = lifting_order(unit, job, row)
    var trial = copy best
    for (near, far) in swaps.propose(unit, row, out.size, job, next) {
      invariant holds_the_same(unit, trial) and is_refill(unit, trial, job)

      swap_boxes(edit trial, out[near], out[far]) catch _ { panic("a proposed swap would crush") }
    }

    if hauls(trial, job, next) < hauls(best, job, next) { best = trial }
  }

  best
}

fn swap_boxes(edit unit: Unit, a: Spot, b: Spot) {
  require unit.has_box(a) and unit.has_box(b)
  claim if succeeds { holds_the_same(old unit, unit) }
  claim if succeeds { is_swap(old unit, unit, a, b) }

  (at_a, at_b) = (copy unit.box(a), copy unit.box(b))
  var stacked = unit.stack(a.bay()).boxes
  stacked[a.level] = at_b
  if a.bay() != b.bay() {
    unit.rows[a.row].stacks[a.depth] = Stack(stacked)
    stacked = unit.stack(b.bay()).boxes
  }

  stacked[b.level] = at_a
  unit.rows[b.row].stacks[b.depth] = Stack(stacked)
}

spec fn is_swap(before: Unit, after: Unit, a: Spot, b: Spot) -> Bool {
  every to: Spot {
    from = if to == a { b } else if to == b { a } else { to }
    after.has_box(to) == before.has_box(to)
      and if before.has_box(to) { after.box(to) == before.box(from) }
  }
}

// Nothing is lost, duplicated or repacked, and every job's stars are on the same boxes.
pub spec fn holds_the_same(before: Unit, after: Unit) -> Bool {
  has_same_rows(before, after)
    and has_unique_ids(after) == has_unique_ids(before)
    and every box: Box { copies(after, box) == copies(before, box) }
}

// Every stack is as tall as before. Each place has the box that it had, unless that came out, and
// then it has one that came out of the same row.
pub spec fn is_refill(before: Unit, after: Unit, job: Int) -> Bool {
  every to: Spot {
    out = lifting_order(before, job, to.row)
    after.has_box(to) == before.has_box(to)
      and if out.has(to) {
        any from in out { after.box(to) == before.box(from) }
      } else if before.has_box(to) {
        after.box(to) == before.box(to)
      }
  }
}
