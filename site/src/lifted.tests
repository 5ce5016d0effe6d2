// A drag that starts while a box or a stack is lifted, by a click on its handle or by the keys.
import test_tabs { BrowserTab, css, open_blank_tab, wait }
import ./reading { count, refusals, row }

with test_tabs

const lights_on_top = "Put String lights on top of Chair sashes (Left wall)."

// The window is tall, so that no drag has to scroll it.
fn open_sample(by_finger: Bool = false) -> BrowserTab {
  tab = open_blank_tab()
  if by_finger { tab.add_touch_screen() }
  tab.resize(if by_finger { 390 } else { 1280 }, if by_finger { 3600 } else { 1400 })
  tab.set_reduced_motion(true)
  tab.visit("/")
  tab
}

// A point in an element, from its top left corner.
data Point { target: Text, x: F64, y: F64 }

fn card(id: Int) -> Point { Point { target: css("#box-{id}"), x: 70.0, y: 8.0 } }

fn handle(name: Str) -> Point { Point { target: "Move {name}", x: 10.0, y: 12.0 } }

fn heading(id: Int) -> Point {
  Point { target: css(".pile:has(#box-{id})"), x: 70.0, y: 8.0 }
}

fn block(name: Str) -> Point {
  Point { target: css(".block[title='{name}']"), x: 20.0, y: 10.0 }
}

fn above_first_stack() -> Point { Point { target: css("#side-view-0"), x: 30.0, y: 10.0 } }

// Drags, and doesn't let go.
fn hold(tab: BrowserTab, from: Point, to: Point, by_finger: Bool = false) {
  if by_finger {
    tab.finger_down(from.target, from.x, from.y)
    wait(600ms)
    tab.finger_move(to.target, to.x, to.y)
  } else {
    tab.point_at(from.target, from.x, from.y)
    tab.pointer_down()
    tab.point_at(from.target, from.x + 8.0, from.y + 2.0)
    wait(100ms)
    tab.point_at(to.target, to.x, to.y)
  }

  wait(400ms)
}

fn let_go(tab: BrowserTab, by_finger: Bool = false) {
  if by_finger { tab.finger_up() } else { tab.pointer_up() }
  wait(400ms)
}

fn lifted(tab: BrowserTab) -> Int { tab.count(css(".lifted")) }

fn listed_moves(tab: BrowserTab) -> List<Text> { tab.texts(css(".tryout li")) }

fn expect_lights_on_top(tab: BrowserTab) {
  expect count(tab) == "6" and listed_moves(tab) == [lights_on_top] and lifted(tab) == 0
  expect row(tab, "Left wall").starts_with("String lights, Chair sashes, ")
  expect row(tab, "Left wall").ends_with("| Brass lanterns, Arch bases")
}

test "after a click on a handle, a box that's dragged goes without its stack" {
  set_time_limit(120s)
  tab = open_sample()
  tab.click(each("Move String lights", "Move Cake table", "Move the Coupes stack"))
  hold(tab, each(handle("String lights"), card(8)), card(1))
  expect count(tab) == "6"
  let_go(tab)
  expect_lights_on_top(tab)
  tab.reload()
  expect_lights_on_top(tab)
}

test "a drag puts back a box that the keys have moved but not set down" {
  set_time_limit(120s)
  tab = open_sample()
  tab.press_in("Move Garlands", "space")
  tab.press("up")
  expect count(tab) == "12"
  hold(tab, card(8), card(1))
  expect count(tab) == "6"
  let_go(tab)
  expect_lights_on_top(tab)
  expect row(tab, "Right wall").contains("| Neon sign, Garlands, Drapes |")
}

test "the count follows a stack that's dragged after a click on a box's handle" {
  set_time_limit(120s)
  tab = open_sample()
  tab.click("Move Cake table")
  hold(tab, heading(7), heading(18))
  expect count(tab) == "8"
  let_go(tab)
  expect count(tab) == "8"
}

test "the count follows a finger in a side view, after a tap on a handle" {
  set_time_limit(120s)
  tab = open_sample(by_finger: true)
  tab.tap(each("Move Chair sashes", "Move String lights"))
  hold(tab, block("String lights"), above_first_stack(), by_finger: true)
  expect count(tab) == "6"
  let_go(tab, by_finger: true)
  expect_lights_on_top(tab)
  expect tab.bounding_box(block("String lights").target).y
    < tab.bounding_box(block("Chair sashes").target).y
}

test "a side view warns of crushing, after a click on a handle" {
  set_time_limit(120s)
  tab = open_sample()
  before = row(tab, "Left wall")
  tab.click("Move Chair sashes")
  hold(tab, block("Arch bases"), Point { ..block("Bud vases"), y: -10.0 })
  expect tab.is_visible(
    "Not there. “Arch bases” is heavy, so it can't be above “Bud vases”, which is fragile."
  )
  let_go(tab)
  expect row(tab, "Left wall") == before and refusals(tab) == 1 and tab.is_disabled("Undo")
}
