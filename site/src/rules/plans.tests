import ./boxes { Thing }
import ./choices
import ./edits { EmptyingCrush }
import ./jobs { first_job }
import ./sketches { bay, box_of, sketch_of, spot, unit_of }
import ./stacks { Crush }

test "moving one box twice is one move, and putting it back is none" {
  var plan = Plan(unit_of("a b c, d"))
  plan.make(:stack(bay(0, 1), bay(0, 0)))
  plan.make(:box(spot(0, 1, 2), :into(spot(0, 1, 1))))
  plan.make(:box(spot(0, 1, 1), :into(spot(0, 1, 0))))
  expect sketch_of(plan.unit) == "d, c a b" and plan.moves.size == 2
  plan.make(:box(spot(0, 1, 0), :into(spot(0, 1, 2))))
  expect plan.moves.size == 1
}

test "a star goes on both arrangements" {
  var plan = Plan(unit_of("a b"))
  plan.make(:box(spot(0, 0, 1), :into(spot(0, 0, 0))))
  plan.apply(:update_box(box_of("b*")))
  expect sketch_of(plan.start) == "a b*" and sketch_of(plan.unit) == "b* a"
}

test "an edit that the start can't take is refused, as is one that would crush" {
  var plan = Plan(unit_of("a b!"))
  expect plan.apply(:update_box(box_of("a#"))) fails Crush { .. }
  expect not plan.is_upset_by(:update_box(box_of("a#")))
  plan.make(:box(spot(0, 0, 1), :into(spot(0, 0, 0))))
  expect plan.apply(:update_box(box_of("a#"))) fails UpsetsMoves {}
}

test "so is one that both arrangements take, if the moves no longer add up" {
  var plan = Plan(unit_of("a b c"))
  plan.make(:box(spot(0, 0, 2), :into(spot(0, 0, 1))))
  change = each(Edit.remove_box('a'), Edit.add_box(box_of("x"), :into(spot(0, 0, 0))))
  expect plan.is_upset_by(change)
  expect plan.apply(change) fails UpsetsMoves {}
}

test "a box is emptied in both arrangements, or in neither if the start would be crushed" {
  var plan = Plan(unit_of("a b! | c#, d*"))
  plan.make(:box(spot(0, 0, 1), :into(spot(0, 0, 0))))
  before = plan
  expect plan.apply(:empty_box('c', 'a')) fails UpsetsMoves {}
  expect plan == before
  plan.apply(:empty_box('d', 'a'))
  expect sketch_of(plan.start) == "a* b! | c#" and sketch_of(plan.unit) == "b! a* | c#"
  expect plan.moves == before.moves
}

test "an edit that leaves the two arrangements alike ends the try" {
  var plan = Plan(unit_of("a b c"))
  plan.make(:box(spot(0, 0, 1), :into(spot(0, 0, 0))))
  plan.apply(:remove_box('a'))
  expect plan == Plan(unit_of("b c"))
}

test "whatever is picked from the menus, the moves lead from the start to the plan" (
  picks: List<(u8, u8, Bool)>,
) {
  var plan = Plan(unit_of("a! b c#, d | e#!, f g |"))
  for (which, place, is_stack) in picks {
    from = plan.unit.spots()[which % 7]
    offered = [0, 1, 2].flat_map(row => if is_stack {
      choices.stack_moves(plan.unit, from.bay(), row)
    } else {
      choices.box_moves(plan.unit, from, row)
    })

    before = plan.unit
    plan.make(offered[Int(place) % offered.size]) catch Crush(_) { continue }
    expect plan.unit != before and replayed(plan.start, plan.moves) == plan.unit
  }
}

type Deed =
  | move
  | star
  | weigh
  | add
  | remove
  | empty
  | clear_stars
  | add_row
  | rename_row
  | remove_row

// The edit that the page would send. `which` picks a box, and `place` a row.
fn edit_for(unit: Unit, deed: Deed, which: Int, place: Int) -> Edit? {
  box = pick(unit.boxes(), which)
  row = pick(unit.rows, place)
  match deed {
    :move => none
    :star => :update_box((try box).with_star_toggled(first_job))
    :weigh => box.map(it => Edit.update_box(Box { ..it, is_heavy: not it.is_heavy }))
    :add =>
      :add_box(Box { id: unit.unused_box_id(), name: "x" }, :into(try pick(unit.spots(), which)))
    :remove => :remove_box((try box).id)
    :empty => {
      id = (try box).id
      :empty_box(id, (try pick(unit.boxes().filter(other => other.id != id), place)).id)
    }
    :clear_stars => :clear_stars(first_job)
    :add_row => :add_row
    :rename_row => :rename_row((try row).id, "Loft")
    :remove_row => :remove_empty_row((try row).id)
  }
}

fn move_for(unit: Unit, which: Int, place: Int) -> Move? {
  from = try pick(unit.spots(), which)
  pick(List.filled_by(unit.rows.size, row => choices.box_moves(unit, from, row)).flatten(), place)
}

fn pick<T: Copy>(items: [T], number: Int) -> T? {
  if items.is_empty() { none } else { items[number % items.size] }
}

test "among moves and edits, every plan reads back, and no star or label ends a try" (
  deeds: List<(Deed, u8, u8)>,
) {
  var plan = Plan(unit_of("| a! b c#, d* | e#!, f g |"))
  plan.make(:box(spot(1, 0, 1), :into(spot(2, 1, 1))))
  for (deed, which, place) in deeds {
    tried = plan.moves
    if edit_for(plan.unit, deed, which, place) is some(change) {
      if plan.is_upset_by(change) { plan.keep_moves() }
      plan.apply(change) catch Crush(_) | EmptyingCrush(_) { continue }
      if deed is :star | :clear_stars | :add_row | :rename_row { expect plan.moves == tried }
    } else {
      plan.make(move_for(plan.unit, which, place) else continue) catch Crush(_) { continue }
    }

    expect Plan.from_text(json.encode(plan.saved())) == plan
  }
}

test "a saved plan reads back, unless it repeats an id or its moves don't add up" {
  var plan = Plan(unit_of("a b*, c"))
  plan.make(:stack(bay(0, 1), bay(0, 0)))
  expect Plan.from_text(json.encode(plan.saved())) == plan
  expect Plan.from_text(json.encode(SavedPlan { ..plan.saved(), moves: [] })) is none
  twice = each(unit_of("a | a"), Unit { rows: unit_of("a").rows + unit_of("b").rows })
  expect Plan.from_text(json.encode(SavedPlan { start: twice, moves: [], unit: twice })) is none
}

// The first version of the page wrote this file.
const first_backup: [u8] = embed "first_backup.json"

fn first_plan() -> Plan {
  var plan = Plan(unit_of("a! b#, c |"))
  things = [Thing { name: "Ribbon", stars: [first_job] }].list()
  plan.apply(:update_box(Box { ..box_of("c"), kind: :fabric, things }))
  plan.make(:box(spot(0, 0, 0), :floor(bay(1, 0))))
  plan.make(:stack(bay(0, 1), bay(0, 0)))
  plan.make(:box(spot(0, 1, 0), :into(spot(1, 0, 1))))
  plan
}

test "a plan that the first version saved still reads" {
  expect Plan.from_text(first_backup.utf8_lossy()) == first_plan()
}

test "a box's own star that was saved before there were jobs is the first job's" {
  text = first_backup.utf8_lossy().replace(`"is_starred":false`, `"is_starred":true`)
  expect Plan.from_text(text)?.unit.boxes().map(box => box.stars) == [[1], [1], [1]]
}

test "a saved plan has to have a job, and no two with one id" {
  job = Job { id: 7, name: "Gala" }
  sound = SavedPlan { ..Plan(unit_of("a")).saved(), jobs: [job] }
  expect Plan.from_text(json.encode(sound))?.jobs.list == [job]
  expect Plan.from_text(json.encode(SavedPlan { ..sound, jobs: [] })) is none
  expect Plan.from_text(json.encode(SavedPlan { ..sound, jobs: [job, job] })) is none
}

test "a job comes and goes without the other's stars, or the moves, being touched" {
  // The second job isn't listed, so its star is a stray one.
  var plan = Plan(unit_of("a*+ b, c"))
  plan.make(:stack(bay(0, 1), bay(0, 0)))
  plan.edit_jobs(:add("Gala"))
  expect sketch_of(plan.unit) == "c, a* b"
  plan.apply(:update_box(box_of("b+")))
  plan.edit_jobs(:remove(plan.jobs.list[0]))
  expect sketch_of(plan.start) == "a b+, c" and sketch_of(plan.unit) == "c, a b+"
  expect plan.moves.size == 1 and Plan.from_text(json.encode(plan.saved())) == plan
  if each(false, true) { plan.put_back() } else { plan.keep_moves() }
  expect plan.jobs.list == [Job { id: 2, name: "Gala" }]
}

type JobDeed = add | rename | move_earlier | remove | star | clear_stars | move_box | load_back

test "whatever is done for one job, each keeps just the stars that she gave it" (
  deeds: List<(JobDeed, u8, u8)>,
) {
  var plan = Plan(unit_of("a! b c#, d | e#!, f g"))
  plan.make(:box(spot(0, 0, 1), :into(spot(1, 1, 1))))
  var model = Set<(Int, Int)>()  // Each pair is a job, and a box that it wants.
  for number, (deed, which, place) in deeds {
    job = pick(plan.jobs.list, which) else panic("there's always a job")
    box = pick(plan.unit.boxes(), place) else panic("there's always a box")
    tried = plan.moves
    match deed {
      :add => plan.edit_jobs(:add("Job {number}"))
      :rename => plan.edit_jobs(:rename(job, "Job {number}"))
      :move_earlier => plan.edit_jobs(:move_earlier(job))
      :remove => if plan.jobs.list.size > 1 {
        plan.edit_jobs(:remove(job))
        model.retain(star => star.0 != job.id)
      }
      :star => {
        plan.apply(:update_box(box.with_star_toggled(job.id)))
        star = (job.id, box.id)
        if model.has(star) { model.retain(other => other != star) } else { model.add(star) }
      }
      :clear_stars => {
        plan.apply(:clear_stars(job.id))
        model.retain(star => star.0 != job.id)
      }
      :move_box => plan.make(move_for(plan.unit, which, place) else continue) catch Crush(_) {
        continue
      }
      :load_back => plan.load_back(job.id)
    }

    expect deed is :move_box | :load_back or plan.moves == tried
    for unit in [plan.start, plan.unit] {
      expect Set.of(unit.boxes().flat_map(it => it.stars.map(id => (id, it.id)))) == model
    }
  }

  expect Plan.from_text(json.encode(plan.saved())) == plan
}
