// A click on a handle, or Space, lifts a box or a stack and leaves it in the air. Any drag first
// puts it back, but a press that stays a click still sets it down.
import browser
import extra/sortable/dragging
import ./boards
import ./carrying

live has_box = boards.boxes.holding is not none and not boards.boxes.is_pressed
live has_stack = boards.stacks.holding is not none and not boards.stacks.is_pressed

live is_dragging = carrying.drag.is_lifted
  or @grip is not none
  or (boards.boxes.holding is not none and boards.boxes.is_pressed)
  or (boards.stacks.holding is not none and boards.stacks.is_pressed)

task make_way {
  run while @is_dragging

  if @has_box or @has_stack { await put_back() }
  await hand_over(copy (@grip else return))
}

// A board has no call for this, but it puts its row back at a click outside it. Escape would end
// the drag as well. The board then scrolls to that row, which would take the page from under the
// drag.
fn put_back() {
  top = window.scroll_y
  await document.body.click()
  await next_draw()
  window.scroll_to(top: top, behavior: :instant)
}

// A board ignores presses while it has a row lifted, and one on a box would then go to its stack.
// So this follows such a press until it's a drag, and the board can take over.
live stand_in = dragging.drag<Grip>(
  on.lift: @grip = value,
  on.follow: {},
  on.drop: @grip = none,
  on.cancel: @grip = none,
)

// A board's row, and the point in it that she pressed.
data Grip { row: Element, x: F64, y: F64, pointer_id: Int }

var grip: Grip? = none

pub fn press_among_boxes(press: PointerEvent) {
  if @has_box { stand_in_for(press, ".boxes > .sortable-row") }
}

pub fn press_among_stacks(press: PointerEvent) {
  if @has_stack and not boards.boxes.is_pressed { stand_in_for(press, ".stacks > .sortable-row") }
}

fn stand_in_for(press: PointerEvent, rows: Str) {
  target = browser.event_of(press.handle)?.target?.as<Element>() else return
  row = target.closest(rows) else return
  area = row.get_bounding_client_rect()
  press.stop_propagation()
  @stand_in.begin(
    Grip { row, x: press.client_x - area.x, y: press.client_y - area.y, pointer_id: press.id },
    press.handle,
    on_handle: target.closest(".sortable-handle") is not none,
  )
}

// A mouse that moves this many pixels is dragging.
const nudge = 20.0

// The press is sent again, to where the row now is. It's sent as a mouse's, so that a finger
// needn't rest a second time.
fn hand_over(held: Grip) {
  area = held.row.get_bounding_client_rect()
  now = copy @stand_in.pointer
  await held.send("pointerdown", area.x + held.x, area.y + held.y)
  await held.send("pointermove", area.x + held.x + nudge, area.y + held.y)
  await held.send("pointermove", now.x, now.y)
}

fn Grip.send(self, name: Str, x: F64, y: F64) {
  _ = await @row.dispatch_event(
    browser.PointerEvent(
      name,
      pointer_id: @pointer_id,
      pointer_type: "mouse",
      is_primary: true,
      buttons: 1,
      client_x: x,
      client_y: y,
      bubbles: true,
    )
  )
}
