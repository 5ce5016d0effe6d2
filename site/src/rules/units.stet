// The storage unit: rows hold stacks, and stacks hold boxes.
import json { Json }
import ./boxes { Box }
import ./ids { has_repeats, unused_id }
import ./stacks { Stack }

part proofs/units

// The stacks go in order from the door.
pub data Row { key id: Int, name: Text, stacks: List<Stack> = [] }
pub data Unit { rows: List<Row> }

// Where a stack stands. Depth 0 is by the door.
pub data Bay { row: Size, depth: Size }

// Where a box is. Level 0 is the top of its stack.
pub data Spot { row: Size, depth: Size, level: Size }

pub Unit is Json

pub fn Spot.bay(self) -> Bay { Bay { row: @row, depth: @depth } }

pub fn Bay.spot(self, level: Size) -> Spot { Spot { row: @row, depth: @depth, level } }

pub fn Unit.has_stack(self, bay: Bay) -> Bool {
  bay.row < @rows.size and bay.depth < @rows[bay.row].stacks.size
}

pub fn Unit.has_box(self, spot: Spot) -> Bool {
  @has_stack(spot.bay()) and spot.level < @height(spot.bay())
}

pub fn Unit.stack(self, bay: Bay) -> read Stack { @rows[bay.row].stacks[bay.depth] }

pub fn Unit.height(self, bay: Bay) -> Size { @stack(bay).boxes.size }

pub fn Unit.box(self, spot: Spot) -> read Box { @stack(spot.bay()).boxes[spot.level] }

pub fn Row.boxes(self) -> List<Box> { @stacks.flat_map(stack => stack.boxes) }

pub fn Unit.boxes(self) -> List<Box> {
  claim every id: Int { result.count(box => box.id == id) == boxes_with_id(self, id) }

  @rows.flat_map(row => row.boxes())
}

// How many boxes the tallest stack has.
pub fn Unit.tallest(self) -> Size {
  @rows.flat_map(row => row.stacks.map(stack => stack.boxes.size)).max() else 0
}

pub fn Unit.find_row(self, id: Int) -> Size? {
  claim if result is some(index) {
    @rows[index].id == id
  } else {
    every row in @rows { row.id != id }
  }

  Size.of(try @rows.find_where(row => row.id == id))
}

pub fn Unit.find(self, id: Int) -> Spot? {
  claim if result is some(spot) { @has_box(spot) and @box(spot).id == id }
  claim if result is none {
    every spot: Spot {
      if @has_box(spot) { @box(spot).id != id }
    }
  }

  @spots().first_where(spot => @box(spot).id == id)
}

pub fn Unit.unused_box_id(self) -> Int {
  claim boxes_with_id(self, result) == 0

  unused_id(@boxes().map(box => box.id), 1)
}

pub fn Unit.unused_row_id(self) -> Int {
  claim every row in @rows { row.id != result }

  unused_id(@rows.map(row => row.id), 0)
}

pub spec fn boxes_with_id(unit: Unit, id: Int) -> Int {
  unit.rows.sum(row => row.stacks.sum(stack => in_stack(stack, id)))
}

spec fn in_stack(stack: Stack, id: Int) -> Int { stack.boxes.count(box => box.id == id) }

// The page tells boxes apart by their ids, and rows by theirs.
pub spec fn has_unique_ids(unit: Unit) -> Bool {
  unit.rows.all_distinct(row => row.id) and every id: Int { boxes_with_id(unit, id) <= 1 }
}

pub fn Unit.repeats_an_id(self) -> Bool {
  claim result == not has_unique_ids(self)

  boxes = @boxes()
  proof distinct_ids_count_once(boxes)
  has_repeats(@rows.map(row => row.id)) or has_repeats(boxes.map(box => box.id))
}

// How many times the unit holds this very box, with this label and these contents.
pub spec fn copies(unit: Unit, box: Box) -> Int {
  unit.rows.sum(row => row.stacks.sum(stack => stack.boxes.count_of(box)))
}

// Where each box is, in the outline's order: row by row, from the door back, and from the top down.
pub fn Unit.spots(self) -> List<Spot> {
  claim every spot: Spot { result.count_of(spot) == Int(@has_box(spot)) }
  claim is_in_outline_order(result)

  var spots = List<Spot>()
  for row in 0..@rows.size {
    for depth in 0..@rows[row].stacks.size {
      for level in 0..@height(Bay { row, depth }) {
        invariant lists_up_to(self, spots, row, depth, level) and is_in_outline_order(spots)

        spots.push(Spot { row, depth, level })
      }
    }
  }

  spots
}

spec fn lists_up_to(unit: Unit, spots: [Spot], row: Int, depth: Int, level: Int) -> Bool {
  every spot: Spot {
    is_earlier = (spot.row, spot.depth, spot.level) < (row, depth, level)
    spots.count_of(spot) == Int(unit.has_box(spot) and is_earlier)
  }
}

pub spec fn is_in_outline_order(spots: [Spot]) -> Bool {
  every later, b in spots {
    every earlier in 0..later {
      a = spots[earlier]
      (a.row, a.depth, a.level) < (b.row, b.depth, b.level)
    }
  }
}
