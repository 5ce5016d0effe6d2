import ./moves { moved }
import ./sketches { sketch_of, spot, unit_of }

fn dropped(across: F64, up: F64) -> Text {
  unit = unit_of("x, a b, c")
  sketch_of(moved(unit, move_to(unit, spot(0, 0, 0), 0, across, up)))
}

test "a box goes into the stack under the pointer, at the pointer's height" {
  expect [-9.0, 10.0, 40.0, 500.0].map(up => dropped(0.37, up))
    == ["a b x, c", "a b x, c", "a x b, c", "x a b, c"]
}

test "between stacks and past the ends, it goes on the floor" {
  expect [-0.2, 0.12, 0.5, 1.3].map(across => dropped(across, 10.0))
    == ["x, a b, c", "x, a b, c", "a b, x, c", "a b, c, x"]
}
