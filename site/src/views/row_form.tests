import test_tabs { css, open_tab, role }
import ../testing/reading { count, row }

with test_tabs

test "a new row can be named and filled, and removed only while it's empty" {
  tab = open_tab("/")
  tab.click("Add a row")
  tab.click("Edit Row 4")
  tab.type("Row name", " ")
  expect tab.is_disabled("Rename")
  tab.type("Row name", "Loft")
  tab.click("Rename")
  tab.click("Move the Coupes stack to…")
  tab.click(role(:menuitem, "Loft"))
  tab.click(css(".place", text: "by the door"))
  expect row(tab, "Loft") == "Coupes, Aisle runners, Tool chest" and count(tab) == "10"
  tab.click("Edit Loft")
  expect tab.is_disabled("Remove row")
  tab.press("escape")
  tab.click("Put it all back")
  tab.click("Edit Loft")
  tab.click("Remove row")
  expect tab.texts(css(".unit-row h2")) == ["Left wall", "Middle", "Right wall"]
}
