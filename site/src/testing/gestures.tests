// How the page tests drag, with a mouse or a finger.
import test_tabs { BrowserTab, css, wait }

// A point in an element, from its top left corner.
pub data Point { target: Text, x: F64, y: F64 }

fn near_top_of(selector: Str) -> Point { Point { target: css(selector), x: 70.0, y: 8.0 } }

pub fn card(id: Int) -> Point { near_top_of("#box-{id}") }

// The heading of the stack that this box is in.
pub fn heading(id: Int) -> Point { near_top_of(".pile:has(#box-{id})") }

pub fn floor_by_door(row: Str) -> Point { near_top_of("[aria-label='{row}, floor by the door']") }

pub fn handle(name: Str) -> Point { Point { target: "Move {name}", x: 10.0, y: 12.0 } }

// A box in a side view.
pub fn block(name: Str) -> Point {
  Point { target: css(".block:not(.away)[title='{name}']"), x: 20.0, y: 10.0 }
}

pub fn above_first_stack(row: Int) -> Point {
  Point { target: css("#side-view-{row}"), x: 30.0, y: 10.0 }
}

// Drags, and doesn't let go. The outline takes a moment to make room, which is what `rest` is for.
pub fn hold(
  tab: BrowserTab,
  from: Point,
  to: Point,
  by_finger: Bool = false,
  rest: Duration = 400ms,
) {
  if by_finger {
    tab.finger_down(from.target, from.x, from.y)
    wait(600ms)
    tab.finger_move(from.target, from.x + 8.0, from.y + 2.0)
    tab.finger_move(to.target, to.x, to.y)
  } else {
    tab.point_at(from.target, from.x, from.y)
    tab.pointer_down()
    tab.point_at(from.target, from.x + 8.0, from.y + 2.0)
    wait(100ms)
    tab.point_at(to.target, to.x, to.y)
  }

  wait(rest)
}

// Lets go, and waits for what was dropped to settle.
pub fn let_go(tab: BrowserTab, by_finger: Bool = false) {
  if by_finger { tab.finger_up() } else { tab.pointer_up() }
  wait(400ms)
}
