// What Escape and Cancel do to a box's form.
import test_tabs { BrowserTab, css, open_tab }
import ../reading { row }

with test_tabs

fn is_asking(tab: BrowserTab) -> Bool { tab.is_visible("Discard your changes?") }

fn is_closed(tab: BrowserTab) -> Bool { tab.count(css("dialog")) == 0 }

test "Escape drops a new box only once she has chosen Discard" {
  tab = open_tab("/")
  tab.click("Add box to Middle")
  tab.press("escape")
  expect is_closed(tab)
  tab.click("Add box to Middle")
  tab.type("Name", "Urns")
  tab.type("Things inside", "Stone urn")
  tab.press("enter")
  tab.press("escape")
  expect is_asking(tab) and tab.is_focused("Keep editing")
  tab.click("Keep editing")
  expect tab.value("Name") == "Urns" and tab.is_visible("Remove: Stone urn")
  for presses in 1..=6 {
    tab.press("escape")
    expect is_asking(tab) == (presses % 2 == 1)
  }

  expect tab.value("Name") == "Urns" and tab.is_visible("Remove: Stone urn")
  tab.press("escape")
  tab.click("Discard")
  expect is_closed(tab) and not row(tab, "Middle").contains("Urns")
}

test "Escape doesn't ask about a change that was taken back, and Cancel never asks" {
  tab = open_tab("/")
  for label in ["Easels", "Edit box", "Fragile", "Fragile"] { tab.click(label) }
  tab.press("escape")
  expect is_closed(tab)
  for label in ["Edit box", "Fragile", "Cancel"] { tab.click(label) }
  expect is_closed(tab) and tab.stored(:local, "plan") is none
  tab.click("Edit box")
  expect not tab.is_checked("Fragile")
}
