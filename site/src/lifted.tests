// A drag that starts while a box or a stack is lifted, by a click on its handle or by the keys.
import test_tabs { BrowserTab, css, wait }
import ./testing/gestures { Point, above_first_stack, block, card, handle, heading, hold, let_go }
import ./testing/opening { Screen, open_sample }
import ./testing/reading { count, job_counts, lifted_count, listed_moves, refusals, row }

with test_tabs

const lights_on_top = "Put String lights on top of Chair sashes (Left wall)."

// The window is tall, so that no drag has to scroll it.
fn open_tall(by_finger: Bool = false) -> BrowserTab {
  (width, height) = if by_finger { (390, 3600) } else { (1280, 1400) }
  open_sample(Screen { width, height, is_touch: by_finger, is_still: true })
}

fn expect_lights_on_top(tab: BrowserTab) {
  expect count(tab) == "6" and listed_moves(tab) == [lights_on_top] and lifted_count(tab) == 0
  expect row(tab, "Left wall").starts_with("String lights, Chair sashes, ")
  expect row(tab, "Left wall").ends_with("| Brass lanterns, Arch bases")
}

test "after a click on a handle, a box that's dragged goes without its stack" {
  set_time_limit(120s)
  tab = open_tall()
  tab.click(each("Move String lights", "Move Cake table", "Move the Coupes stack"))
  hold(tab, each(handle("String lights"), card(8)), card(1))
  expect count(tab) == "6"
  let_go(tab)
  expect_lights_on_top(tab)
  tab.reload()
  expect_lights_on_top(tab)
}

test "a drag puts back a box that the keys have moved but not set down" {
  set_time_limit(120s)
  tab = open_tall()
  tab.press_in("Move Garlands", "space")
  tab.press("up")
  expect count(tab) == "12"
  hold(tab, card(8), card(1))
  expect count(tab) == "6"
  let_go(tab)
  expect_lights_on_top(tab)
  expect row(tab, "Right wall").contains("| Neon sign, Garlands, Drapes |")
}

test "the count follows a stack that's dragged after a click on a box's handle" {
  set_time_limit(120s)
  tab = open_tall()
  tab.click("Move Cake table")
  hold(tab, heading(7), heading(18))
  expect count(tab) == "8"
  let_go(tab)
  expect count(tab) == "8"
}

test "the count follows a finger in a side view, after a tap on a handle" {
  set_time_limit(120s)
  tab = open_tall(by_finger: true)
  tab.tap(each("Move Chair sashes", "Move String lights"))
  hold(tab, block("String lights"), above_first_stack(0), by_finger: true)
  expect count(tab) == "6"
  let_go(tab, by_finger: true)
  expect_lights_on_top(tab)
  expect tab.bounding_box(block("String lights").target).y
    < tab.bounding_box(block("Chair sashes").target).y
}

test "a side view warns of crushing, after a click on a handle" {
  set_time_limit(120s)
  tab = open_tall()
  before = row(tab, "Left wall")
  tab.click("Move Chair sashes")
  hold(tab, block("Arch bases"), Point { ..block("Bud vases"), y: -10.0 })
  expect tab.is_visible(
    "Not there. “Arch bases” is heavy, so it can't be above “Bud vases”, which is fragile."
  )
  let_go(tab)
  expect row(tab, "Left wall") == before and refusals(tab) == 1 and tab.is_disabled("Undo")
}

// Each way to leave something lifted: a handle, and the keys that are pressed on it, if any.
const lifts: List<(Text, List<Text>)> = [
  ("Move String lights", []),
  ("Move the Brass lanterns stack", []),
  ("Move String lights", ["space", "right", "right"]),
  ("Move Chair sashes", ["space", "right", "right", "right"]),
  ("Move the Brass lanterns stack", ["space", "right"]),
  ("Move the Coupes stack", ["space", "left", "left"]),
]

type Drag = box_by_card | box_by_handle | stack | in_side_view

fn drawn(tab: BrowserTab) -> (List<Text>, List<(F64, F64)>) {
  rows = ["Left wall", "Middle", "Right wall"].map(name => row(tab, name))
  blocks = tab.bounding_boxes(css(".block")).map(area => (area.x, area.y))
  (rows + listed_moves(tab) + [job_counts(tab)], blocks)
}

fn expect_every_drag_to_move_what_she_holds(by_finger: Bool = false) {
  tab = open_tall(by_finger: by_finger)
  (name, keys) = each(lifts)
  if not keys.is_empty() {
    for key in keys { tab.press_in(name, key) }
  } else if by_finger {
    tab.tap(name)
  } else {
    tab.click(name)
  }

  wait(400ms)
  expect lifted_count(tab) == 1
  (from, to, move, hauled) = match each(Drag.all) {
    :box_by_card => (card(8), card(1), lights_on_top, "6")
    :box_by_handle => (handle("String lights"), card(1), lights_on_top, "6")
    :stack => (heading(7), heading(1), "Put the Brass lanterns stack by the door (Left wall).", "7")
    :in_side_view => (block("String lights"), above_first_stack(0), lights_on_top, "6")
  }

  hold(tab, from, to, by_finger: by_finger)
  expect count(tab) == hauled
  let_go(tab, by_finger: by_finger)
  expect count(tab) == hauled and listed_moves(tab) == [move] and lifted_count(tab) == 0
  expect tab.count(css(".lid[aria-expanded=true]")) == 0
  shown = drawn(tab)
  tab.reload()
  expect drawn(tab) == shown
}

test "whatever is lifted, a mouse moves just what it holds, and what's then drawn is saved" {
  set_time_limit(120s)
  expect_every_drag_to_move_what_she_holds()
}

test "whatever is lifted, a finger moves just what it holds, and what's then drawn is saved" {
  set_time_limit(120s)
  expect_every_drag_to_move_what_she_holds(by_finger: true)
}

test "a drag that she gives up leaves nothing lifted, and moves and opens nothing" {
  set_time_limit(120s)
  by_finger = each(false, true)
  tab = open_tall(by_finger: by_finger)
  before = drawn(tab)
  for key in ["space", "up"] { tab.press_in("Move Garlands", key) }
  hold(tab, card(8), card(1), by_finger: by_finger)
  if by_finger {
    tab.cancel_touch()
  } else {
    tab.press("escape")
    tab.pointer_up()
  }

  wait(400ms)
  expect drawn(tab) == before and lifted_count(tab) == 0 and tab.is_disabled("Undo")
  expect tab.count(css(".lid[aria-expanded=true]")) == 0
}

test "a box stays lifted through a swipe, and a click or a tap still sets it down" {
  set_time_limit(120s)
  by_finger = each(false, true)
  tab = open_tall(by_finger: by_finger)
  if by_finger {
    tab.tap("Move String lights")
    tab.finger_down(card(5).target, 70.0, 8.0)
    tab.finger_move(card(2).target, 70.0, 8.0)
    let_go(tab, by_finger: true)
    expect lifted_count(tab) == 1
    tab.tap(css("#lid-1"))
  } else {
    for target in ["Move String lights", css("#lid-1")] { tab.click(target) }
  }

  wait(400ms)
  expect_lights_on_top(tab)
}

test "putting back what's out of sight doesn't scroll the page from under a drag" {
  set_time_limit(120s)
  tab = open_tall()
  tab.resize(390, 800)
  tab.click(each("Move Gilt mirror", "Move the Disco balls stack"))
  from = each(card(8), heading(7), block("String lights"))
  tab.scroll_by(css("#count"), 0.0, tab.bounding_box(from.target).y - 400.0)
  wait(400ms)
  tab.point_at(from.target, from.x, from.y)
  top = tab.bounding_box(css("#side-view-0")).y
  expect lifted_count(tab) == 1 and tab.bounding_box(css(".lifted")).y > 800.0
  tab.pointer_down()
  tab.point_at(from.target, from.x + 8.0, from.y + 2.0)
  wait(400ms)
  expect tab.bounding_box(css("#side-view-0")).y == top
}
