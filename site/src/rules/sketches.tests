// Tests write a unit as a sketch such as "a b*, c | d#". Bars part the rows, commas the stacks,
// and spaces the boxes. A * marks a box that the first job has starred, and a + one that the second
// has. A # marks a heavy one, and a ! a fragile one.
import ./boxes { Box, Thing }
import ./edits { edited }
import ./jobs { first_job }
import ./stacks { Stack }
import ./units { Bay, Row, Spot, Unit }

pub const second_job = 2

pub fn stars_of(for_first: Bool, for_second: Bool = false) -> List<Int> {
  [first_job, second_job].filter(job => if job == first_job { for_first } else { for_second })
}

pub fn spot(row: Size, depth: Size, level: Size) -> Spot { Spot { row, depth, level } }

pub fn bay(row: Size, depth: Size) -> Bay { Bay { row, depth } }

// A box's id is its letter.
pub fn box_of(word: Str) -> Box {
  Box {
    id: Int(word[0]),
    name: word.first_bytes(1),
    stars: stars_of(word.has('*'), for_second: word.has('+')),
    is_heavy: word.has('#'),
    is_fragile: word.has('!'),
  }
}

// A box with a thing for each word.
pub fn holding(names: Str) -> Box {
  Box { id: 1, name: "Drapes", things: names.words().list().map(name => Thing { name }) }
}

pub fn unit_of(sketch: Str) -> Unit {
  var rows = List<Row>()
  for row in sketch.split('|') {
    piles = row.split(',').list().filter(pile => not pile.is_blank())
    stacks = piles.map(pile => Stack(pile.words().list().map(box_of)))
    rows.push(Row { id: rows.size, name: "Row {rows.size + 1}", stacks })
  }

  Unit { rows }
}

// The unit with these names on its boxes, in the outline's order, for as far as both go.
pub fn renamed(take unit: Unit, names: [Text]) -> Unit {
  for at, box in unit.boxes() {
    unit = edited(unit, :update_box(Box { ..box, name: names.get(at) else break }))
  }

  unit
}

// The unit with these things in its first box.
pub fn with_things(unit: Unit, take things: List<Thing>) -> Unit {
  edited(unit, :update_box(Box { ..unit.boxes()[0], things }))
}

fn word_of(box: Box) -> Text {
  var word = box.name
  if box.is_heavy { word += "#" }
  if box.is_fragile { word += "!" }
  if box.is_wanted(first_job) { word += "*" }
  if box.is_wanted(second_job) { word += "+" }
  word
}

pub fn sketch_of(unit: Unit) -> Text {
  rows =
    unit.rows.map(row => row.stacks.map(stack => stack.boxes.map(word_of).join(" ")).join(", "))
  rows.join(" | ").trim()
}

// Generated tests draw a Layout, which has a pile of boxes for each stack of each row.
pub data Marks { is_heavy: Bool, is_fragile: Bool, for_first: Bool, for_second: Bool }
pub type Pile = List<Marks> where 1 <= it.size <= 5
pub type Piles = List<Pile> where it.size <= 4
pub type Layout = List<Piles> where 1 <= it.size <= 3

// The boxes are numbered from 1. One that's under a heavy box loses its Fragile mark.
pub fn laid_out(layout: Layout) -> Unit {
  var rows = List<Row>(), id = 0
  for piles in layout {
    var stacks = List<Stack>()
    for pile in piles {
      var stacked = List<Box>()
      for Marks { is_heavy, is_fragile, for_first, for_second } in pile {
        id += 1
        is_safe = not stacked.any(box => box.is_heavy)
        stacked.push(Box {
          id,
          name: "{id}",
          is_heavy,
          is_fragile: is_fragile and is_safe,
          stars: stars_of(for_first, for_second: for_second),
        })
      }

      stacks.push(Stack(stacked))
    }

    rows.push(Row { id: rows.size, name: "Row {rows.size + 1}", stacks })
  }

  Unit { rows }
}
