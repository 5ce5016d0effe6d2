import ./moves { moved }
import ./sketches { Layout, laid_out, sketch_of, spot, unit_of }

fn dropped(across: F64, up: F64) -> Text {
  unit = unit_of("x, a b, c")
  sketch_of(moved(unit, move_to(unit, spot(0, 0, 0), 0, across, up)))
}

test "a box goes into the stack under the pointer, at the pointer's height" {
  expect [-9.0, 10.0, 40.0, 500.0].map(up => dropped(0.37, up))
    == ["a b x, c", "a b x, c", "a x b, c", "x a b, c"]
}

test "between stacks and past the ends, it goes on the floor" {
  expect [-0.2, 0.12, 0.5, 1.3].map(across => dropped(across, 10.0))
    == ["x, a b, c", "x, a b, c", "a b, x, c", "a b, c, x"]
}

type Percent = Int where 1 <= it <= 99

test "any box that's let go anywhere on itself stays put" (layout: Layout, x: Percent, y: Percent) {
  unit = laid_out(layout)
  for from in unit.spots() {
    below = unit.height(from.bay()) - 1 - from.level
    across = (F64(from.depth) + box_share * F64(x) / 100.0) / F64(columns(unit, from.row))
    up = (F64(below) + F64(y) / 100.0) * F64(box_height)
    expect moved(unit, move_to(unit, from, from.row, across, up)) == unit
  }
}
