import ./jobs { first_job }
import ./sketches { second_job, stars_of, unit_of }
import ./stacks { Stack }
import ./boxes { Box }
import ./units { Row }

fn hauled(sketch: Str, job: Int = first_job) -> Text {
  unit = unit_of(sketch)
  in_the_way(unit, job).map(spot => unit.box(spot).name).join(" ")
}

test "nothing is in the way until something is starred" {
  expect hauled("a b, c") == ""
  expect hauled("|") == ""
}

test "what's above or in front is in the way, but not what's below, behind or in another row" {
  expect hauled("a b c, d e* f, g | h i") == "a b c d"
}

test "a box that blocks two wanted boxes counts once" { expect hauled("a, b c*, d e*") == "a b d" }

test "a wanted box isn't in the way of another, though the box under it may be" {
  expect hauled("a* b*") == ""
  expect hauled("a* b, c*") == "b"
}

test "a box that only another job wants is in the way like any other" {
  expect hauled("a+ b*, c d+") == "a" and hauled("a+ b*, c d+", job: second_job) == "b c"
}

test "the count matches unloading a row box by box" (stars: List<(Bool, List<Bool>)>) {
  piles = stars.map(((top, rest)) => [top].list() + rest)
  stacks = piles.map(pile => Stack(pile.map(is_starred => Box {
    id: 0,
    name: "",
    stars: stars_of(is_starred),
  })))

  var left = piles.flatten(), corridor = 0
  while left.has(true) {
    if not left.remove(0) { corridor += 1 }
  }

  expect count(Unit { rows: [Row { id: 0, name: "", stacks }] }, first_job) == corridor
}

test "the lights and the lifting order agree with the count" {
  unit = unit_of("a* b, c* d | e | f g*")
  expect unit.boxes().filter_map(box => statuses(unit, first_job).get(box.id))
    == [:wanted, :in_the_way, :wanted, :clear, :clear, :in_the_way, :wanted]
  expect [0, 1, 2].map(
    row => lifting_order(unit, first_job, row).map(spot => unit.box(spot).name).join(" ")
  ) == ["a b c", "", "f g"]
}
