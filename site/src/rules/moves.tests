import ./boxes { Thing }
import ./sketches { bay, box_of, sketch_of, spot, unit_of }
import ./stacks { Crush }

fn after(sketch: Str, move: Move) -> Text { sketch_of(moved(unit_of(sketch), move)) }

test "a box moves within its stack, to another stack, or to the floor" {
  expect after("a b c", :box(spot(0, 0, 0), :into(spot(0, 0, 2)))) == "b c a"
  expect after("a b | c d", :box(spot(0, 0, 1), :into(spot(1, 0, 1)))) == "a | c b d"
  expect after("a b, c", :box(spot(0, 0, 1), :floor(bay(0, 0)))) == "b, a, c"
  expect after("a |", :box(spot(0, 0, 0), :floor(bay(1, 0)))) == "| a"
}

test "a stack goes when its last box does" {
  expect after("a, b, c", :box(spot(0, 0, 0), :into(spot(0, 1, 0)))) == "b, a c"
}

test "a stack moves whole" {
  expect after("a b, c, d", :stack(bay(0, 0), bay(0, 2))) == "c, d, a b"
  expect after("a! b#, c | d!", :stack(bay(0, 0), bay(1, 0))) == "c | a! b#, d!"
}

test "a box takes its things along" {
  packed = Box { ..box_of("p"), things: [Thing { name: "Ribbon", stars: [1] }] }
  unit = with_box(unit_of("a | b"), packed, :into(spot(0, 0, 1)))
  expect moved(unit, :box(spot(0, 0, 1), :into(spot(1, 0, 0)))).box(spot(1, 0, 0)) == packed
}

test "a heavy box can't go above a fragile one, nor a fragile one below a heavy one" {
  expect after("a#, b c!", :box(spot(0, 0, 0), :into(spot(0, 0, 0)))) fails Crush { .. }
  expect after("a! b# c", :box(spot(0, 0, 0), :into(spot(0, 0, 2)))) fails Crush { .. }
  expect after("a#, b c!", :box(spot(0, 0, 0), :into(spot(0, 0, 2)))) == "b c! a#"
}

test "a move from or to nowhere is refused" {
  expect after("a", :box(spot(0, 0, 1), :floor(bay(0, 0)))) fails NoSuchPlace {}
  expect after("a", :box(spot(0, 0, 0), :into(spot(0, 0, 0)))) fails NoSuchPlace {}
  expect after("a, b", :stack(bay(0, 0), bay(0, 2))) fails NoSuchPlace {}
}
