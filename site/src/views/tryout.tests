import test_tabs { BrowserTab, css, open_tab }
import ../reading { count, lit, row }

with test_tabs

fn try_two_moves(tab: BrowserTab) {
  tab.click("Move the Brass lanterns stack toward the door")
  tab.press("enter")
  tab.click("Garlands")
  tab.click("Move up")
}

test "the moves are listed, and the count is compared with the real unit's" {
  tab = open_tab("/")
  try_two_moves(tab)
  expect tab.texts(css(".tryout li")) == [
    "Put the Brass lanterns stack by the door (Left wall).",
    "Put Garlands on top of Neon sign (Right wall).",
  ]
  expect tab.is_visible("Trying 2 moves") and tab.is_visible("13 → 6 to haul")
  tab.click("Star Garlands")
  expect tab.is_visible("9 → 3 to haul")
}

test "putting it all back keeps the stars" {
  tab = open_tab("/")
  before = row(tab, "Left wall")
  try_two_moves(tab)
  tab.click("Star Coupes")
  tab.click("Put it all back")
  expect row(tab, "Left wall") == before and lit(tab, "wanted").has("Coupes")
  expect count(tab) == "12" and tab.count(css(".tryout")) == 0
}

test "a layout that's kept is what the next try is compared with" {
  tab = open_tab("/")
  try_two_moves(tab)
  tab.click("Keep this layout")
  expect count(tab) == "6" and tab.count(css(".tryout")) == 0
  tab.click("Move down")
  expect tab.is_visible("6 → 7 to haul")
}

test "adding a box doesn't make the page forget where the others really stand" {
  tab = open_tab("/")
  before = row(tab, "Left wall")
  tab.click("Try it")
  tab.click("Add box to Left wall")
  tab.type("Name", "Urns")
  tab.click("Save")
  tab.reload()
  expect tab.is_visible("Trying 1 move")
  tab.click("Put it all back")
  expect row(tab, "Left wall") == before
}
