import test_tabs { open_tab }
import ../rules/sketches { unit_of }
import ../testing/opening { open_plan }
import ../testing/reading { count }

with test_tabs

test "moves and stars can be undone and redone" {
  tab = open_tab("/")
  tab.click("Move the Coupes stack back")
  tab.click("Star String lights")
  expect count(tab) == "3"
  tab.click("Undo")
  expect count(tab) == "10"
  tab.press("ctrl+z")
  expect count(tab) == "13" and tab.is_disabled("Undo")
  tab.press("ctrl+shift+z")
  tab.click("Redo")
  expect count(tab) == "3" and tab.is_disabled("Redo")
}

test "two tabs share the unit, and neither undoes the other's work" {
  first = open_tab("/")
  second = open_tab("/")
  first.click("Star String lights")
  second.click("Star Garlands")
  expect count(first) == "2" and count(second) == "2" and first.is_disabled("Undo")
}

test "an undo and a redo are saved, but there's nothing to undo after a reload" {
  tab = open_tab("/")
  tab.click("Star String lights")
  tab.click("Star Garlands")
  tab.click("Undo")
  redoes = each(false, true)
  if redoes { tab.click("Redo") }
  tab.reload()
  expect count(tab) == if redoes { "2" } else { "6" }
  expect tab.is_disabled("Undo") and tab.is_disabled("Redo")
}

test "undo reaches back 200 changes" {
  set_time_limit(120s)
  tab = open_plan(Plan(unit_of("a b")))
  for _ in 0..201 { tab.press_in("Star b", "enter") }
  for _ in 0..200 { tab.press("ctrl+z") }
  expect tab.is_disabled("Undo") and count(tab) == "1"
}
