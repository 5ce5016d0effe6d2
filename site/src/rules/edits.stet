// The changes to a unit that aren't moves.
import ./boxes { Box, is_same_but_for_stars }
import ./moves { Landing, NoSuchPlace, fits, with_box, without_box }
import ./stacks { Crush, Stack, would_crush }
import ./units { Row, Spot, Unit, boxes_with_id, copies, has_unique_ids }

pub type Edit =
  | update_box(Box)  // It takes the place of the box that has its id.
  | clear_stars(job: Int)
  | add_box(Box, Landing)
  | remove_box(id: Int)
  | empty_box(id: Int, into: Int)  // The first box goes, and the second takes what it held.
  | add_row
  | rename_row(id: Int, name: Text)
  | remove_empty_row(id: Int)

// A box can't be added with the id of one that's there already.
pub data IdTaken {}

// A stack crushes nothing as it stands, so emptying can be refused only for a mark that the box
// with the id `into` would gain. `crush` has that box as it would then be.
pub data EmptyingCrush { emptied: Box, into: Int, crush: Crush }

// This fails with a Crush, or an EmptyingCrush, if a heavy box would be above a fragile one.
pub fn edited(unit: Unit, change: Edit) -> Unit {
  // Nothing that's done to a row loses a box.
  claim if succeeds and change is :add_row | :rename_row(_, _) | :remove_empty_row(_) {
    every box: Box { copies(result, box) == copies(unit, box) }
  }

  // Nothing that's done to one box touches another.
  claim if succeeds and subject(change) is some(id) {
    every box: Box { box.id == id or copies(result, box) == copies(unit, box) }
  }

  claim if succeeds and has_unique_ids(unit) { has_unique_ids(result) }

  // A box that's added is there once, as it was given, and where it was sent. The rest stay put.
  claim if succeeds and change is :add_box(added, to) {
    result.has_box(to.spot())
      and result.box(to.spot()) == added
      and every box: Box { copies(result, box) == copies(unit, box) + Int(box == added) }
  }

  claim if succeeds and change is :add_box(_, to) { without_box(result, to.spot()) == unit }
  claim if succeeds and change is :add_box(_, to) {
    (result.height(to.spot().bay()) == 1) == (to is :floor(_))
  }

  // One that's updated takes the old one's place, and every other box stays where it is.
  claim if succeeds and change is :update_box(updated) {
    unit.find(updated.id) is some(spot) and is_replaced(unit, result, spot, updated)
  }

  // One that's removed is gone, and the rest keep their order.
  claim if succeeds and change is :remove_box(id) {
    unit.find(id) is some(spot) and every box: Box {
      copies(result, box) == copies(unit, box) - Int(box == unit.box(spot))
    }
  }

  claim if succeeds and change is :remove_box(id) {
    unit.find(id) is some(spot) and result == without_box(unit, spot)
  }

  // One that's emptied is gone, and the other has its contents. The rest keep their order.
  claim if succeeds and change is :empty_box(id, into) {
    unit.find(id) is some(from) and is_emptied(unit, result, from, into)
  }

  // Emptying one box into another alters no third, and leaves just one of the two.
  claim if succeeds and change is :empty_box(id, into) {
    every box: Box {
      box.id == id or box.id == into or copies(result, box) == copies(unit, box)
    }
  }

  claim if succeeds and has_unique_ids(unit) and change is :empty_box(id, into) {
    boxes_with_id(result, id) == 0 and boxes_with_id(result, into) == 1
  }

  // Nothing that's done to the boxes renames a row, or loses an empty one.
  claim if succeeds and change is :update_box(_) | :clear_stars(_) | :empty_box(_, _) {
    has_same_rows(unit, result)
  }

  // Clearing a job's stars takes all of them, and nothing else.
  claim if succeeds and change is :clear_stars(job) { is_cleared(unit, result, job) }

  // A new row is empty and comes last, and a row that's renamed changes in no other way.
  claim if succeeds and change is :add_row {
    result.rows.last() is some(row) and row.stacks.is_empty() and result.rows == unit.rows + [row]
  }

  claim if succeeds and change is :rename_row(id, name) {
    unit.find_row(id) is some(at)
      and result.rows == unit.rows.with_item_at(at, Row { ..unit.rows[at], name })
  }

  // An edit is refused only if there's no such place, an id is taken, or something would be
  // crushed.
  claim succeeds == match change {
    :update_box(box) => unit.find(box.id) is some(spot) and can_replace(unit, spot, box)
    :add_box(box, to) => boxes_with_id(unit, box.id) == 0 and fits(unit, box, to)
    :remove_box(id) => unit.find(id) is not none
    :empty_box(id, into) => unit.find(id) is some(from) and can_empty(unit, from, into)
    :rename_row(id, _) => unit.find_row(id) is not none
    :clear_stars(_) | :add_row | :remove_empty_row(_) => true
  }

  var changed = unit
  match change {
    :update_box(box) => replace_box(edit changed, spot_of(unit, box.id), box)
    :clear_stars(job) => changed = without_stars(unit, job)
    :add_box(box, to) => {
      if unit.boxes().any(other => other.id == box.id) { fail IdTaken {} }
      changed = with_box(unit, box, to)
    }
    :remove_box(id) => changed = without_box(unit, spot_of(unit, id))
    :empty_box(id, into) => changed = with_box_emptied(unit, spot_of(unit, id), into)
    :add_row => changed.rows.push(new_row(unit))
    :rename_row(id, name) => changed.rows[unit.find_row(id) else fail NoSuchPlace {}].name = name
    :remove_empty_row(id) => changed.rows.retain(row => row.id != id or not row.stacks.is_empty())
  }

  changed
}

fn without_stars(unit: Unit, job: Int) -> Unit {
  claim succeeds and is_cleared(unit, result, job) and has_same_rows(unit, result)
  claim if succeeds and has_unique_ids(unit) { has_unique_ids(result) }

  spots = unit.spots()
  var changed = unit
  for done, spot in spots {
    invariant differs_only_in_stars(unit, changed, job) and has_same_rows(unit, changed)

    // The boxes that have been visited have lost the job's stars.
    invariant every earlier in spots[..done] { not changed.box(earlier).is_wanted(job) }

    replace_box(edit changed, spot, unit.box(spot).unstarred(job))
  }

  changed
}

// The emptied box is taken out first, so it can't crush or be crushed, or be emptied into itself.
fn with_box_emptied(unit: Unit, from: Spot, into: Int) -> Unit {
  require unit.has_box(from)
  claim if succeeds {
    every id: Int {
      boxes_with_id(result, id) == boxes_with_id(unit, id) - Int(id == unit.box(from).id)
    }
  }

  claim if succeeds { boxes_with_id(result, into) >= 1 }

  var rest = without_box(unit, from)
  to = spot_of(rest, into)
  filled = rest.box(to).with_contents_of(unit.box(from))
  replace_box(edit rest, to, filled) catch crush {
    fail EmptyingCrush { emptied: unit.box(from), into, crush }
  }

  rest
}

fn new_row(unit: Unit) -> Row {
  id = unit.unused_row_id()
  Row { id, name: "Row {i128(id) + 1}" }
}

fn spot_of(unit: Unit, id: Int) -> Spot { unit.find(id) else fail NoSuchPlace {} }

fn replace_box(edit unit: Unit, spot: Spot, box: Box) {
  require unit.has_box(spot)
  claim if succeeds { is_replaced(old unit, unit, spot, box) }
  claim succeeds == can_replace(old unit, spot, box)
  claim if has_unique_ids(old unit) and box.id == (old unit).box(spot).id { has_unique_ids(unit) }
  claim if box.id == (old unit).box(spot).id {
    boxes_with_id(unit, box.id) >= 1
      and every id: Int { boxes_with_id(unit, id) == boxes_with_id(old unit, id) }
  }

  var stacked = unit.stack(spot.bay()).boxes
  stacked[spot.level] = box
  unit.rows[spot.row].stacks[spot.depth] = Stack(stacked)
}

// The id of the one box that an edit is about.
spec fn subject(change: Edit) -> Int? {
  match change {
    :update_box(box) | :add_box(box, _) => box.id
    :remove_box(id) => id
    else => none
  }
}

spec fn can_replace(unit: Unit, spot: Spot, box: Box) -> Bool {
  not would_crush(unit.stack(spot.bay()).boxes.with_item_at(spot.level, box))
}

spec fn can_empty(unit: Unit, from: Spot, into: Int) -> Bool {
  rest = without_box(unit, from)
  rest.find(into) is some(to)
    and can_replace(rest, to, rest.box(to).with_contents_of(unit.box(from)))
}

spec fn is_emptied(before: Unit, after: Unit, from: Spot, into: Int) -> Bool {
  rest = without_box(before, from)
  rest.find(into) is some(to)
    and is_replaced(rest, after, to, rest.box(to).with_contents_of(before.box(from)))
}

spec fn is_replaced(before: Unit, after: Unit, at: Spot, box: Box) -> Bool {
  every spot: Spot {
    after.has_box(spot) == before.has_box(spot)
      and if before.has_box(spot) {
        after.box(spot) == if spot == at { box } else { before.box(spot) }
      }
  }
}

pub spec fn has_same_rows(before: Unit, after: Unit) -> Bool {
  after.rows.size == before.rows.size and every at, row in before.rows {
    after.rows[at].id == row.id and after.rows[at].name == row.name
  }
}

spec fn differs_only_in_stars(before: Unit, after: Unit, job: Int) -> Bool {
  every spot: Spot {
    after.has_box(spot) == before.has_box(spot)
      and if before.has_box(spot) {
        is_same_but_for_stars(after.box(spot), before.box(spot), job)
      }
  }
}

pub spec fn is_cleared(before: Unit, after: Unit, job: Int) -> Bool {
  differs_only_in_stars(before, after, job) and every spot: Spot {
    if after.has_box(spot) { not after.box(spot).is_wanted(job) }
  }
}
