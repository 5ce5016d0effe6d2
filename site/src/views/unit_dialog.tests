import test_tabs { BrowserTab, css, open_tab }
import ../reading { count, row }

with test_tabs

fn start_empty(tab: BrowserTab) {
  tab.click("Start empty")
  tab.click("Replace")
}

test "an empty unit takes its first box" {
  tab = open_tab("/")
  tab.click("My unit")
  start_empty(tab)
  expect count(tab) == "0" and tab.is_visible("Nothing here yet. Add a box, or drag one in.")
  tab.click("Add box to Row 1")
  tab.type("Name", "Urns")
  tab.type("Things inside", "Large, Small,")
  tab.click("Save")
  expect row(tab, "Row 1") == "Urns"
  tab.click("My unit")
  expect tab.has_text(css("dialog"), "It holds 2 things in 1 box.")
}

test "a backup brings back the unit and its moves" {
  tab = open_tab("/")
  tab.click("Try it")
  tab.click("My unit")
  tab.click("Download a backup")
  start_empty(tab)
  tab.add_file("unit.json", "application/json", tab.downloads()[0].body)
  tab.click("My unit")
  tab.type("Open a backup", "unit.json")
  tab.click("Replace")
  expect count(tab) == "6" and tab.is_visible("Trying 1 move")
}

test "a wrong file, or a change of mind, leaves the unit alone" {
  tab = open_tab("/")
  tab.add_file("other.json", "application/json", "[1]".bytes)
  tab.click("My unit")
  tab.type("Open a backup", "other.json")
  expect tab.is_visible("That file isn't a backup of a unit.")
  tab.click("Start empty")
  tab.click("Cancel")
  tab.click("Done")
  expect count(tab) == "13" and tab.is_disabled("Undo")
}
