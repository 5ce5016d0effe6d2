import random
import ./jobs { first_job }
import ./sketches { Layout, laid_out, second_job, sketch_of, stars_of, unit_of }
import ./stacks { Crush }
import ./units { Row }

fn after(sketch: Str) -> Text { sketch_of(loaded(unit_of(sketch), first_job, second_job)) }

test "both jobs' boxes come to the front, and what didn't come out stays put" {
  expect after("s d+, l*+ u, w") == "l*+ d+, s u, w"
}

test "a heavy box isn't put on a fragile one that stayed in, though that would lower the sum" {
  expect after("w# s+, l*+ v!") == "l*+ w#, s+ v!"
}

test "a row goes back as it was unless its own sum falls" {
  expect after("v! w#* | a+ b* | c d*") == "v! w#* | a+ b* | d* c"
  expect after("a b+ |") == "a b+ |"
}

test "a small job gets out from behind a large one, though no one swap helps" {
  expect after("a+ b+ c+, d+ e* f*").starts_with("f* e* ")
  expect after("a* b* c*, d+ e+ f* g*, h*").starts_with("e+ d+ ")
}

// The rest is a slow model, from the ticket's words. A row is its stacks, as plain lists.
type Piles = List<List<Box>>

fn piles_of(row: Row) -> Piles { row.stacks.map(stack => stack.boxes) }

// What comes out if she unloads the row from the door, until nothing in it has the job's star.
fn unloaded(piles: Piles, job: Int) -> List<Box> {
  var left = piles.flatten(), lifted = List<Box>()
  while left.any(box => box.stars.has(job)) { lifted.push(left.remove(0)) }
  lifted
}

fn sum_of(piles: Piles, jobs: [Int]) -> Int {
  jobs.sum(job => unloaded(piles, job).count(box => not box.stars.has(job)))
}

fn is_allowed(piles: Piles) -> Bool {
  piles.all(pile => {
    highest = pile.find_where(box => box.is_heavy) else return true
    not pile[highest + 1..].any(box => box.is_fragile)
  })
}

fn exchanged(piles: Piles, a: Box, b: Box) -> Piles {
  piles.map(pile => pile.map(box => if box == a { b } else if box == b { a } else { box }))
}

fn expect_well_loaded(unit: Unit, has_next: Bool) {
  jobs = stars_of(true, for_second: has_next)
  result = loaded(unit, first_job, jobs.get(1))
  expect result.rows.size == unit.rows.size
  for index, row in unit.rows {
    (was, now) = (piles_of(row), piles_of(result.rows[index]))
    out = unloaded(was, first_job)
    expect now.map(pile => pile.size) == was.map(pile => pile.size) and is_allowed(now)
    expect now.flatten()[out.size..] == was.flatten()[out.size..]
    expect now.flatten()[..out.size].sorted_by(box => box.id) == out.sorted_by(box => box.id)
    lowest = sum_of(now, jobs)
    expect now == was or lowest < sum_of(was, jobs)
    for at, a in out {
      for b in out[..at] {
        other = exchanged(now, a, b)
        expect not is_allowed(other) or sum_of(other, jobs) >= lowest
      }
    }
  }
}

test "each row is refilled so that no allowed swap would lower its sum" (
  layout: Layout,
  has_next: Bool,
) {
  expect_well_loaded(laid_out(layout), has_next)
}

// Generated layouts star half their boxes, and a real job needs far fewer.
test "so is a long row with few stars" {
  set_time_limit(120s)
  var dice = random.new(each(0..40))
  var stacks = List<Stack>()
  for depth in 0..7 {
    boxes = List.filled_by(1 + dice.below(4), level => Box {
      id: depth * 4 + level,
      name: "",
      is_heavy: level >= 1 and dice.below(3) == 0,
      is_fragile: level <= 1 and dice.below(3) == 0,
      stars: stars_of(dice.below(5) == 0, for_second: dice.below(5) == 0),
    })

    stacks.push(Stack(boxes))
  }

  expect_well_loaded(Unit { rows: [Row { id: 0, name: "", stacks }] }, true)
}

test "so is each of thousands of rows of two stacks of two" {
  set_time_limit(120s)
  words = ["", "#", "!"].flat_map(mark => ["", "*", "+", "*+"].map(stars => "{mark}{stars}"))
  for a in words {
    for b in words {
      for c in words {
        for d in ["", "!", "*", "!*", "#*", "+"] {
          unit = unit_of("a{a} b{b}, c{c} d{d}") catch Crush(_) { continue }
          expect_well_loaded(unit, true)
        }
      }
    }
  }
}
