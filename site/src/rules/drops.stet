// What a drop means. A drag names places in the unit as it stands, with the box still in it.
import ./moves { Move }
import ./units { Bay, Spot, Unit }

// Somewhere to drop a box: a stack, or the floor just in front of a bay.
pub type Zone = stack(Bay) | floor(Bay)

// The outline's zones, in its order. Each row has floor at both ends.
pub fn zones(unit: Unit) -> List<Zone> {
  var found = List<Zone>()
  for row in 0..unit.rows.size {
    length = unit.rows[row].stacks.size
    found.push(:floor(Bay { row, depth: 0 }))
    for depth in 0..length { found.push(:stack(Bay { row, depth })) }
    if length > 0 { found.push(:floor(Bay { row, depth: length })) }
  }

  found
}

// `level` is how many other boxes are above the one that's dropped.
pub fn box_move(unit: Unit, from: Spot, zone: Zone, level: Size) -> Move {
  is_alone = unit.height(from.bay()) == 1
  match zone {
    :stack(bay) if is_alone and bay == from.bay() => :box(from, :floor(bay))
    :stack(bay) => :box(from, :into(once_lifted(unit, from, bay).spot(level)))
    :floor(bay) => :box(from, :floor(once_lifted(unit, from, bay)))
  }
}

// Lifting a stack's only box brings the bays behind it one nearer to the door.
fn once_lifted(unit: Unit, from: Spot, bay: Bay) -> Bay {
  closes_up = unit.height(from.bay()) == 1 and bay.row == from.row and bay.depth > from.depth
  if closes_up { Bay { ..bay, depth: bay.depth - 1 } } else { bay }
}
