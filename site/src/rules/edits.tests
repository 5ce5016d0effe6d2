import ./jobs { first_job }
import ./sketches { bay, box_of, second_job, sketch_of, spot, unit_of }

fn after(sketch: Str, change: Edit) -> Text { sketch_of(edited(unit_of(sketch), change)) }

test "a box is added, updated or removed, and the others keep their order" {
  expect after("a b, c", :add_box(box_of("x!"), :into(spot(0, 0, 1)))) == "a x! b, c"
  expect after("a b, c", :add_box(box_of("x#"), :floor(bay(0, 1)))) == "a b, x#, c"
  expect after("a b, c", :update_box(box_of("b#*"))) == "a b#*, c"
  expect after("a b c, d", :remove_box('b')) == "a c, d"
  expect after("a, b, c | d", :remove_box('b')) == "a, c | d"
}

test "clearing the stars keeps the marks" {
  expect after("a!* b#*, c | d*", :clear_stars(first_job)) == "a! b#, c | d"
}

test "clearing one job's stars keeps another's" {
  expect after("a*+ b*, c+", :clear_stars(first_job)) == "a+ b, c+"
  expect after("a*+ b*, c+", :clear_stars(second_job)) == "a* b*, c"
}

test "only the row that's named is removed, and only if it's empty" {
  expect after("| a |", :remove_empty_row(0)) == "a |"
  expect after("| a |", :remove_empty_row(1)) == "| a |"
}

test "a new box or row doesn't take the id of one that outlived an earlier one" {
  unit = edited(edited(unit_of("| a b |"), :remove_box('a')), :remove_empty_row(0))
  expect unit.unused_box_id() == 'c'
  expect edited(unit, :add_row).rows.map(row => (row.id, row.name))
    == [(1, "Row 2"), (2, "Row 3"), (3, "Row 4")]
}

test "a box can't be added twice" {
  expect after("a b", :add_box(box_of("b"), :floor(bay(0, 0)))) fails IdTaken {}
}

test "there's still an id to give when a backup has used the last one" {
  last = Int.max_value()
  stacks = [Stack([Box { id: last, name: "a" }, Box { id: 1, name: "b" }])].list()
  unit = Unit { rows: [Row { id: last - 1, name: "Loft", stacks }] }
  expect unit.unused_box_id() == 2
  expect edited(edited(unit, :add_row), :add_row).rows.map(row => row.id) == [last - 1, last, 0]
}
