import ./boxes { Thing }
import ./jobs { first_job }
import ./sketches { Layout, bay, box_of, laid_out, second_job, sketch_of, spot, stars_of, unit_of }

fn after(sketch: Str, change: Edit) -> Text { sketch_of(edited(unit_of(sketch), change)) }

test "a box is added, updated or removed, and the others keep their order" {
  expect after("a b, c", :add_box(box_of("x!"), :into(spot(0, 0, 1)))) == "a x! b, c"
  expect after("a b, c", :add_box(box_of("x#"), :floor(bay(0, 1)))) == "a b, x#, c"
  expect after("a b, c", :update_box(box_of("b#*"))) == "a b#*, c"
  expect after("a b c, d", :remove_box('b')) == "a c, d"
  expect after("a, b, c | d", :remove_box('b')) == "a, c | d"
}

test "clearing the stars keeps the marks" {
  expect after("a!* b#*, c | d*", :clear_stars(first_job)) == "a! b#, c | d"
}

test "clearing one job's stars keeps another's" {
  expect after("a*+ b*, c+", :clear_stars(first_job)) == "a+ b, c+"
  expect after("a*+ b*, c+", :clear_stars(second_job)) == "a* b*, c"
}

test "only the row that's named is removed, and only if it's empty" {
  expect after("| a |", :remove_empty_row(0)) == "a |"
  expect after("| a |", :remove_empty_row(1)) == "| a |"
}

test "a new box or row doesn't take the id of one that outlived an earlier one" {
  unit = edited(edited(unit_of("| a b |"), :remove_box('a')), :remove_empty_row(0))
  expect unit.unused_box_id() == 'c'
  expect edited(unit, :add_row).rows.map(row => (row.id, row.name))
    == [(1, "Row 2"), (2, "Row 3"), (3, "Row 4")]
}

test "a box can't be added twice" {
  expect after("a b", :add_box(box_of("b"), :floor(bay(0, 0)))) fails IdTaken {}
}

test "there's still an id to give when a backup has used the last one" {
  last = Int.max_value()
  stacks = [Stack([Box { id: last, name: "a" }, Box { id: 1, name: "b" }])].list()
  unit = Unit { rows: [Row { id: last - 1, name: "Loft", stacks }] }
  expect unit.unused_box_id() == 2
  expect edited(edited(unit, :add_row), :add_row).rows.map(row => row.id) == [last - 1, last, 0]
}

test "an emptied box goes, with its stack if it stood alone, and leaves its marks and stars" {
  expect after("a b* c, d+", :empty_box('b', 'd')) == "a c, d*+"
  expect after("a#, b, c! | d", :empty_box('a', 'c')) == "b, c#! | d"
  expect after("a!+ | b c", :empty_box('a', 'c')) == "| b c!+"
}

test "emptying is refused if it would crush something, once the emptied box has gone" {
  expect after("a b!, c#", :empty_box('c', 'a')) fails EmptyingCrush { .. }
  expect after("a# b, c!", :empty_box('c', 'b')) fails EmptyingCrush { .. }
  expect after("a! b#!", :empty_box('b', 'a')) == "a#!"
  expect after("a#! b#", :empty_box('a', 'b')) == "b#!"
}

test "a box can't be emptied into itself, and both boxes have to be there" {
  (id, into) = each(("a", "a"), ("a", "x"), ("x", "a"))
  expect after("a b", :empty_box(box_of(id).id, box_of(into).id)) fails NoSuchPlace {}
}

type Ware = cloths | napkins | runners | pins
data Packed { ware: Ware, for_first: Bool, for_second: Bool }

fn packed(box: Box, contents: [Packed]) -> Box {
  things = contents.map(it => Thing {
    name: it.ware.name,
    stars: stars_of(it.for_first, for_second: it.for_second),
  })

  Box { ..box, things }
}

// What she'd have done by hand: retype the things, and then star them again for each job.
fn retyped(kept: Box, gone: Box) -> Box {
  both = kept.things + gone.things
  var things = List<Thing>()
  for name in Set.of(both.map(thing => thing.name)) {
    given = both.filter(thing => thing.name == name).flat_map(thing => thing.stars)
    things.push(Thing { name, stars: [first_job, second_job].filter(job => given.has(job)) })
  }

  Box {
    id: kept.id,
    name: kept.name,
    kind: kept.kind,
    is_heavy: [kept, gone].any(box => box.is_heavy),
    is_fragile: [kept, gone].any(box => box.is_fragile),
    stars: [first_job, second_job].filter(job => (kept.stars + gone.stars).has(job)),
    things,
  }
}

fn with_stars_sorted(box: Box) -> Box {
  things = box.things.map(thing => Thing { ..thing, stars: thing.stars.sorted() })
  Box { ..box, stars: box.stars.sorted(), things }
}

fn has_heavy_above_fragile(pile: [Box]) -> Bool {
  for level, box in pile {
    if box.is_fragile and pile[..level].any(upper => upper.is_heavy) { return true }
  }

  false
}

test "emptying a box gives what retyping it would" (
  layout: Layout,
  picks: (u8, u8),
  contents: (List<Packed>, List<Packed>),
) {
  var unit = laid_out(layout)
  var others = unit.boxes()
  if others.size < 2 { return }
  gone = packed(others.remove(Int(picks.0) % others.size), contents.0)
  kept = packed(others[Int(picks.1) % others.size], contents.1)
  for box in [gone, kept] { unit = edited(unit, :update_box(box)) }

  var rows = unit.rows.map(row => row.stacks.map(stack => stack.boxes))
  for edit piles in rows {
    for edit pile in piles {
      pile.retain(box => box != gone)
      if pile.find(kept) is some(level) { pile[level] = retyped(kept, gone) }
    }

    piles.retain(pile => not pile.is_empty())
  }

  change = Edit.empty_box(gone.id, kept.id)
  if rows.flatten().any(has_heavy_above_fragile) {
    expect edited(unit, change) fails EmptyingCrush { .. }
  } else {
    emptied = edited(unit, change)
    expect emptied.rows.map(row => row.stacks.map(it => it.boxes.map(with_stars_sorted))) == rows
  }
}
