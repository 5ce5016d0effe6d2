// Moving a box or a whole stack. A move lifts something out, and then sets it down in what's left.
// So its destination is counted without it, and is also where it ends up.
import ./boxes { Box }
import ./stacks { Crush, Stack, is_true_of, would_crush }
import ./units { Bay, Row, Spot, Unit, boxes_with_id, copies, has_unique_ids }

// A box goes into a stack, or on the floor as a new one.
pub type Landing = into(Spot) | floor(Bay)
pub type Move = box(from: Spot, to: Landing) | stack(from: Bay, to: Bay)

pub fn Landing.spot(self) -> Spot {
  match self {
    :into(spot) => spot
    :floor(bay) => bay.spot(0)
  }
}

// A move names a place that the unit doesn't have.
pub data NoSuchPlace {}

// The unit after a move. This fails with a Crush if a heavy box would be above a fragile one.
pub fn moved(unit: Unit, move: Move) -> Unit {
  // Nothing is lost, duplicated or repacked.
  claim if succeeds {
    every box: Box { copies(result, box) == copies(unit, box) }
  }

  claim if succeeds { has_unique_ids(result) == has_unique_ids(unit) }

  // What's moved ends up where it was sent, and everything else keeps its order.
  claim if succeeds and move is :box(from, to) {
    result.has_box(to.spot())
      and result.box(to.spot()) == unit.box(from)
      and without_box(result, to.spot()) == without_box(unit, from)
  }

  // A box that's sent to the floor stands alone, and one that's sent into a stack doesn't.
  claim if succeeds and move is :box(_, to) {
    (result.height(to.spot().bay()) == 1) == (to is :floor(_))
  }

  claim if succeeds and move is :stack(from, to) {
    result.has_stack(to)
      and result.stack(to) == unit.stack(from)
      and without_stack(result, to) == without_stack(unit, from)
  }

  // A move is refused only where there's no such place, or where something would be crushed.
  claim succeeds == match move {
    :box(from, to) => unit.has_box(from) and fits(without_box(unit, from), unit.box(from), to)
    :stack(from, to) => unit.has_stack(from) and has_floor(without_stack(unit, from), to)
  }

  // The reason that's given is the real one.
  claim if fails Crush(crush) {
    move is :box(from, :into(to))
      and is_true_of(crush, slid_in(without_box(unit, from), unit.box(from), to))
  }

  claim if fails NoSuchPlace and move is :box(from, :into(to)) {
    not (unit.has_box(from) and has_gap(without_box(unit, from), to))
  }

  match move {
    :box(from, to) => {
      if not unit.has_box(from) { fail NoSuchPlace {} }
      with_box(without_box(unit, from), unit.box(from), to)
    }
    :stack(from, to) => {
      if not unit.has_stack(from) { fail NoSuchPlace {} }
      with_stack(without_stack(unit, from), unit.stack(from), to)
    }
  }
}

// A stack that loses its last box is gone, and those behind it close up.
pub fn without_box(unit: Unit, spot: Spot) -> Unit {
  require unit.has_box(spot)
  claim every box: Box {
    copies(result, box) == copies(unit, box) - Int(box == unit.box(spot))
  }

  claim every id: Int {
    boxes_with_id(result, id) == boxes_with_id(unit, id) - Int(id == unit.box(spot).id)
  }

  // The claims of `moved` rely on this to leave everything else in order.
  spec stacks = unit.rows[spot.row].stacks
  claim only_row_is_restacked(unit, result, spot.row)
  claim if stacks[spot.depth].boxes.size == 1 {
    result.rows[spot.row].stacks == stacks.without(spot.depth)
  } else {
    shorter = result.stack(spot.bay())
    result.rows[spot.row].stacks == stacks.with_item_at(spot.depth, shorter)
      and shorter.boxes == stacks[spot.depth].boxes.without(spot.level)
  }

  if unit.height(spot.bay()) == 1 { return without_stack(unit, spot.bay()) }
  var rest = copy unit
  rest.rows[spot.row].stacks[spot.depth].remove(spot.level)
  rest
}

pub fn with_box(unit: Unit, box: Box, to: Landing) -> Unit {
  claim succeeds == fits(unit, box, to)
  claim if succeeds {
    every other: Box {
      copies(result, other) == copies(unit, other) + Int(other == box)
    }
  }

  claim if succeeds {
    every id: Int {
      boxes_with_id(result, id) == boxes_with_id(unit, id) + Int(id == box.id)
    }
  }

  :into(spot) = to else return with_stack(unit, Stack([box]), to.spot().bay())
  if not has_gap(unit, spot) { fail NoSuchPlace {} }
  var stacked = unit.stack(spot.bay()).boxes
  stacked.insert(spot.level, box)
  var fuller = copy unit
  fuller.rows[spot.row].stacks[spot.depth] = Stack(stacked)
  fuller
}

pub fn without_stack(unit: Unit, bay: Bay) -> Unit {
  claim only_row_is_restacked(unit, result, bay.row)
  claim result.rows[bay.row].stacks == unit.rows[bay.row].stacks.without(bay.depth)

  var rest = copy unit
  rest.rows[bay.row].stacks.remove(bay.depth)
  rest
}

fn with_stack(unit: Unit, stack: Stack, bay: Bay) -> Unit {
  claim succeeds == has_floor(unit, bay)

  if not has_floor(unit, bay) { fail NoSuchPlace {} }
  var fuller = copy unit
  fuller.rows[bay.row].stacks.insert(bay.depth, stack)
  fuller
}

fn has_floor(unit: Unit, bay: Bay) -> Bool {
  bay.row < unit.rows.size and bay.depth <= unit.rows[bay.row].stacks.size
}

fn has_gap(unit: Unit, spot: Spot) -> Bool {
  unit.has_stack(spot.bay()) and spot.level <= unit.height(spot.bay())
}

pub spec fn fits(unit: Unit, box: Box, to: Landing) -> Bool {
  match to {
    :floor(bay) => has_floor(unit, bay)
    :into(spot) => has_gap(unit, spot) and not would_crush(slid_in(unit, box, spot))
  }
}

spec fn slid_in(unit: Unit, box: Box, spot: Spot) -> [Box] {
  others = unit.stack(spot.bay()).boxes
  others[..spot.level] + [box] + others[spot.level..]
}

spec fn only_row_is_restacked(before: Unit, after: Unit, row: Size) -> Bool {
  row < before.rows.size
    and row < after.rows.size
    and after.rows
      == before.rows.with_item_at(row, Row { ..before.rows[row], stacks: after.rows[row].stacks })
}
