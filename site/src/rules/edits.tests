import ./sketches { bay, box_of, sketch_of, spot, unit_of }

fn after(sketch: Str, change: Edit) -> Text { sketch_of(edited(unit_of(sketch), change)) }

test "a box is added, updated or removed, and the others keep their order" {
  expect after("a b, c", :add_box(box_of("x!"), :into(spot(0, 0, 1)))) == "a x! b, c"
  expect after("a b, c", :add_box(box_of("x#"), :floor(bay(0, 1)))) == "a b, x#, c"
  expect after("a b, c", :update_box(box_of("b#*"))) == "a b#*, c"
  expect after("a b c, d", :remove_box('b')) == "a c, d"
  expect after("a, b, c | d", :remove_box('b')) == "a, c | d"
}

test "clearing the stars keeps the marks" {
  expect after("a!* b#*, c | d*", :clear_stars) == "a! b#, c | d"
}

test "only the row that's named is removed, and only if it's empty" {
  expect after("| a |", :remove_empty_row(0)) == "a |"
  expect after("| a |", :remove_empty_row(1)) == "| a |"
}
