import test_tabs { css, open_tab, wait }
import ./testing/gestures { card, floor_by_door, heading, hold }
import ./testing/opening { Screen, open_sample }
import ./testing/reading { count, job_counts, lifted_count, listed_moves, lit, refusals, row }

with test_tabs

const desk = Screen { width: 1280, height: 1200 }

test "the count and the lights change while a box is still in the air" {
  tab = open_sample(desk)
  hold(tab, card(8), card(10))
  expect count(tab) == "6" and not lit(tab, "in_the_way").has("Chair sashes")
  tab.pointer_up()
  expect count(tab) == "6" and row(tab, "Middle").starts_with("String lights, Send-off kit, ")
  expect tab.count(css(".box")) == 25
}

test "so does every job's count in the list" {
  tab = open_sample(desk)
  hold(tab, card(8), card(10))
  expect job_counts(tab) == "Garden wedding 6, Barn dance 14"
  tab.press("escape")
  tab.pointer_up()
  hold(tab, card(12), card(10))
  expect job_counts(tab) == "Garden wedding 13, Barn dance 12"
  tab.press("escape")
  tab.pointer_up()
  expect job_counts(tab) == "Garden wedding 13, Barn dance 14"
}

test "Escape puts a dragged box back" {
  tab = open_sample(desk)
  before = row(tab, "Left wall")
  hold(tab, card(8), card(10))
  tab.press("escape")
  tab.pointer_up()
  expect count(tab) == "13" and row(tab, "Left wall") == before
}

test "a box that's dropped on the floor starts a stack" {
  tab = open_sample(desk)
  hold(tab, card(22), floor_by_door("Middle"))
  tab.pointer_up()
  expect count(tab) == "9" and row(tab, "Middle").starts_with("Garlands | Send-off kit, ")
}

test "a whole stack is dragged by its heading" {
  tab = open_sample(desk)
  hold(tab, heading(8), heading(18))
  expect count(tab) == "8"
  tab.pointer_up()
  expect row(tab, "Right wall").starts_with("Brass lanterns, String lights, Arch bases | Coupes")
  expect count(tab) == "8" and tab.count(css(".box")) == 25
}

test "a drop that would crush something is warned of, and then refused" {
  tab = open_sample(desk)
  before = (row(tab, "Left wall"), row(tab, "Right wall"))
  hold(tab, card(3), card(18))
  expect tab.texts(css(".box.refused .name")) == ["Tablecloths", "Coupes"]
  expect tab.is_visible(
    "Not there. “Tablecloths” is heavy, so it can't be above “Coupes”, which is fragile."
  )
  tab.pointer_up()
  expect refusals(tab) == 1 and count(tab) == "13"
  expect (row(tab, "Left wall"), row(tab, "Right wall")) == before
}

test "the keys move a box by its handle" {
  tab = open_tab("/")
  tab.press_in("Move Garlands", "space")
  tab.press("up")
  expect count(tab) == "12"
  tab.press("space")
  expect row(tab, "Right wall").contains("| Garlands, Neon sign, Drapes |")
}

test "a finger lifts a box by resting on it, and not its stack" {
  tab = open_tab("/")
  tab.finger_down(css("#box-11"), 90.0, 12.0)
  wait(600ms)
  tab.finger_move(css("#box-10"), 90.0, 4.0)
  wait(400ms)
  tab.finger_up()
  expect row(tab, "Middle").starts_with("Table signs, Send-off kit, Easels | Cake table")
}

test "a stack is lifted by a click on its handle, and set down by a click on its new place" {
  tab = open_tab("/")
  tab.click("Move the Coupes stack")
  tab.click(css("#lid-1"))
  wait(400ms)
  expect row(tab, "Left wall").starts_with("Coupes, Aisle runners, Tool chest | Chair sashes")
  expect tab.is_visible("Trying 1 move")
}

test "a box that another tab removes in mid drag stays removed" {
  tab = open_sample(desk)
  other = open_tab("/")
  hold(tab, card(8), card(10))
  other.click("String lights")
  other.click("Remove box")
  other.click("Remove")
  tab.pointer_up()
  expect tab.count(css(".box")) == 24 and row(tab, "Middle").starts_with("Send-off kit")
}

test "a slip of the mouse in a box's menu doesn't drag the box" {
  tab = open_tab("/")
  tab.click("Chair sashes")
  tab.click("Move to…")
  tab.point_at(css("[role=menu]"), 60.0, 12.0)
  tab.pointer_down()
  tab.point_at(css("#box-1"), 90.0, 200.0)
  expect lifted_count(tab) == 0
}

test "nor does one in a stack's menu drag the stack" {
  tab = open_tab("/")
  tab.click("Move the Chair sashes stack to…")
  tab.point_at(css("[role=menu]"), 60.0, 12.0)
  tab.pointer_down()
  tab.point_at(css("#box-1"), 90.0, 200.0)
  expect lifted_count(tab) == 0
  tab.pointer_up()
  expect tab.is_disabled("Undo")
}

test "the click that sets a lifted box down does nothing else, even on a star" {
  tab = open_sample(desk)
  for label in ["Move Garlands", "Star Easels"] { tab.click(label) }
  wait(400ms)
  expect not lit(tab, "wanted").has("Easels") and count(tab) == "9"
  expect listed_moves(tab) == ["Put Garlands under Table signs (Middle)."]
}

test "a click away from the stacks leaves a lifted box where it was" {
  tab = open_sample(desk)
  tab.click("Move Garlands")
  expect lifted_count(tab) == 1
  tab.click(css("h1"))
  wait(400ms)
  expect lifted_count(tab) == 0 and listed_moves(tab).is_empty()
  expect count(tab) == "13" and tab.is_disabled("Undo")
}
