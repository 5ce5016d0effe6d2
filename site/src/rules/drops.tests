import ./boxes { Box }
import ./moves { moved }
import ./sketches { Layout, laid_out, sketch_of, spot, unit_of }
import ./stacks { Crush }

fn each_drop(sketch: Str, from: Spot) -> List<Text> {
  unit = unit_of(sketch)
  zones(unit).map(zone => sketch_of(moved(unit, box_move(unit, from, zone, 0))))
}

test "a box lands in the zone that it's dropped in" {
  expect each_drop("a b, c |", spot(0, 0, 0))
    == ["a, b, c |", "a b, c |", "b, a c |", "b, c, a |", "b, c | a"]
}

test "so does one whose stack goes when it's lifted" {
  expect each_drop("a, b, c", spot(0, 1, 0))
    == ["b, a, c", "b a, c", "a, b, c", "a, b c", "a, c, b"]
  expect each_drop("a | b, c", spot(0, 0, 0))[3..]
    == ["| a, b, c", "| a b, c", "| b, a c", "| b, c, a"]
}

test "in any unit, a dropped box has the neighbors that it was dropped among" (
  layout: Layout,
  which: u8,
) {
  unit = laid_out(layout)
  spots = unit.spots()
  if spots.is_empty() { return }
  from = spots[Int(which) % spots.size]
  box = unit.box(from)
  for zone in zones(unit) {
    (bay, mates) = match zone {
      :stack(at) => (at, unit.stack(at).boxes.filter(it => it != box))
      :floor(at) => (at, List<Box>())
    }

    for level in 0..=mates.size {
      after = moved(unit, box_move(unit, from, zone, level)) catch Crush(_) { continue }
      to = after.find(box.id) else panic("the box is lost")
      expect to.row == bay.row
        and after.stack(to.bay()).boxes == mates[..level] + [box] + mates[level..]
      expect in_front_of(after, to.bay()) == in_front_of(unit, bay).filter(it => it != box)
    }
  }
}

fn in_front_of(unit: Unit, bay: Bay) -> List<Box> {
  unit.rows[bay.row].stacks[..bay.depth].flat_map(stack => stack.boxes)
}
