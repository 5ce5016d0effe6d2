import ./moves { moved }
import ./sketches { sketch_of, spot, unit_of }

fn each_drop(sketch: Str, from: Spot) -> List<Text> {
  unit = unit_of(sketch)
  zones(unit).map(zone => sketch_of(moved(unit, box_move(unit, from, zone, 0))))
}

test "a box lands in the zone that it's dropped in" {
  expect each_drop("a b, c |", spot(0, 0, 0))
    == ["a, b, c |", "a b, c |", "b, a c |", "b, c, a |", "b, c | a"]
}

test "so does one whose stack goes when it's lifted" {
  expect each_drop("a, b, c", spot(0, 1, 0))
    == ["b, a, c", "b a, c", "a, b, c", "a, b c", "a, c, b"]
  expect each_drop("a | b, c", spot(0, 0, 0))[3..]
    == ["| a, b, c", "| a b, c", "| b, a c", "| b, c, a"]
}
