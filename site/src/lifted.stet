// Starting a drag while a box or a stack is lifted, by a click on its handle or by Space.
//
// The drag has to cancel that lift first, though a press that stays a click still sets it down. But
// a board of extra/sortable has no call that cancels a lift, and ignores presses while it has one.
// So this file takes four steps, which rely on how the library was seen to behave:
//
// 1. It catches a press that a board would ignore.
// 2. A stand-in follows that press, until it's a drag.
// 3. When any drag starts, it cancels the lift by sending a click.
// 4. If that drag is the stand-in's, it repeats the press, and the board takes over.
//
// Stet counts sending an event as using Navigation, though the page goes nowhere.
import browser
import extra/sortable/dragging
import ./boards
import ./carrying

// Step 1. If a press on a box weren't caught, it would go on to that box's stack, and drag that.
pub fn press_among_boxes(press: PointerEvent) {
  if boards.box_hold == :lifted { catch_press(press, ".boxes > .sortable-row") }
}

// A press that the boxes' board has just taken is for a box, and not for its stack.
pub fn press_among_stacks(press: PointerEvent) {
  if boards.stack_hold == :lifted and not boards.boxes.is_pressed {
    catch_press(press, ".stacks > .sortable-row")
  }
}

// A board's row, and the point in it that she pressed.
data Grip { row: Element, x: F64, y: F64, pointer_id: Int }

fn catch_press(press: PointerEvent, rows: Str) {
  target = browser.event_of(press.handle)?.target?.as<Element>() else return
  row = target.closest(rows) else return
  area = row.get_bounding_client_rect()
  press.stop_propagation()
  @stand_in.begin(
    Grip { row, x: press.client_x - area.x, y: press.client_y - area.y, pointer_id: press.id },
    press.handle,
    on_handle: target.closest(".sortable-handle") is not none,
  )
}

// Step 2. The stand-in has a grip only once the press is a drag, so a click or a swipe ends here.
var grip: Grip? = none

live stand_in = dragging.drag<Grip>(
  on.lift: @grip = value,
  on.follow: {},
  on.drop: @grip = none,
  on.cancel: @grip = none,
)

// A drag in a side view, or on the board that has nothing lifted, starts with no stand-in.
live is_dragging = @grip is not none
  or carrying.drag.is_lifted
  or boards.box_hold == :dragged
  or boards.stack_hold == :dragged

task cancel_lift_and_repeat_press {
  run while @is_dragging

  if boards.box_hold == :lifted or boards.stack_hold == :lifted { await cancel_lift() }
  await repeat_press(copy (@grip else return))
}

// Step 3. A board cancels its lift at a click outside it, where Escape would end the drag as well.
// It then scrolls to the row that was lifted, which would take the page from under the drag.
fn cancel_lift() {
  top = window.scroll_y
  await document.body.click()
  await next_draw()
  window.scroll_to(top: top, behavior: :instant)
}

// Step 4. The press is sent to where the row now is. It's sent as a mouse's, so that a finger
// needn't rest a second time.
fn repeat_press(held: Grip) {
  area = held.row.get_bounding_client_rect()
  now = copy @stand_in.pointer
  await held.send("pointerdown", area.x + held.x, area.y + held.y)
  await held.send("pointermove", area.x + held.x + nudge, area.y + held.y)
  await held.send("pointermove", now.x, now.y)
}

// A mouse that moves this many pixels is dragging.
const nudge = 20.0

fn Grip.send(self, name: Str, x: F64, y: F64) {
  _ = await @row.dispatch_event(
    browser.PointerEvent(
      name,
      pointer_id: @pointer_id,
      pointer_type: "mouse",
      is_primary: true,
      buttons: 1,
      client_x: x,
      client_y: y,
      bubbles: true,
    )
  )
}
