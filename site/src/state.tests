import test_tabs { open_tab }
import ./reading { count }

with test_tabs

test "moves and stars can be undone and redone" {
  tab = open_tab("/")
  tab.click("Move the Coupes stack back")
  tab.click("Star String lights")
  expect count(tab) == "3"
  tab.click("Undo")
  expect count(tab) == "10"
  tab.press("ctrl+z")
  expect count(tab) == "13" and tab.is_disabled("Undo")
  tab.press("ctrl+shift+z")
  tab.click("Redo")
  expect count(tab) == "3" and tab.is_disabled("Redo")
}

test "a refused move saves nothing, and leaves nothing to undo" {
  tab = open_tab("/")
  tab.click("Gilt mirror")
  tab.click("Move up")
  expect tab.is_disabled("Undo") and tab.stored(:local, "plan") is none
}

test "a try outlasts a reload, and can still be put back" {
  tab = open_tab("/")
  tab.click("Move the Coupes stack back")
  tab.reload()
  expect count(tab) == "10"
  tab.click("Put it all back")
  expect count(tab) == "13"
}

test "two tabs share the unit, and neither undoes the other's work" {
  first = open_tab("/")
  second = open_tab("/")
  first.click("Star String lights")
  second.click("Star Garlands")
  expect count(first) == "2" and count(second) == "2" and first.is_disabled("Undo")
}

test "the page says so if what was saved can't be read" {
  tab = open_tab("/")
  tab.store(:local, "plan", "[1")
  tab.reload()
  expect tab.is_visible("Your saved unit couldn't be read, so this is the sample.")
}
