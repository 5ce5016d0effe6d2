import test_tabs { BrowserTab, css, open_tab }
import ../rules/plans { Plan }
import ../rules/sketches { sketch_of, spot, unit_of }
import ../testing/opening { store_plan }
import ../testing/reading { count, listed_moves, lit, refusals, row, saved_plan }

with test_tabs

fn try_two_moves(tab: BrowserTab) {
  tab.click("Move the Brass lanterns stack toward the door")
  tab.press("enter")
  tab.click("Garlands")
  tab.click("Move up")
}

test "the moves are listed, and the count is compared with the real unit's" {
  tab = open_tab("/")
  try_two_moves(tab)
  expect listed_moves(tab) == [
    "Put the Brass lanterns stack by the door (Left wall).",
    "Put Garlands on top of Neon sign (Right wall).",
  ]
  expect tab.is_visible("Trying 2 moves") and tab.is_visible("13 → 6 to haul")
  tab.click("Star Garlands")
  expect tab.is_visible("9 → 3 to haul")
}

test "putting it all back keeps the stars" {
  tab = open_tab("/")
  before = row(tab, "Left wall")
  try_two_moves(tab)
  tab.click("Star Coupes")
  tab.click("Put it all back")
  expect row(tab, "Left wall") == before and lit(tab, "wanted").has("Coupes")
  expect count(tab) == "12" and tab.count(css(".tryout")) == 0
}

test "a layout that's kept is what the next try is compared with" {
  tab = open_tab("/")
  try_two_moves(tab)
  tab.click("Keep this layout")
  expect count(tab) == "6" and tab.count(css(".tryout")) == 0
  tab.click("Move down")
  expect tab.is_visible("6 → 7 to haul")
}

test "adding a box doesn't make the page forget where the others really stand" {
  tab = open_tab("/")
  before = row(tab, "Left wall")
  tab.click("Try it")
  tab.click("Add box to Left wall")
  tab.type("Name", "Urns")
  tab.click("Save")
  tab.reload()
  expect tab.is_visible("Trying 1 move")
  tab.click("Put it all back")
  expect row(tab, "Left wall") == before
}

// She's trying "| d c! a b", and has yet to lift anything.
fn open_mid_try() -> BrowserTab {
  var plan = Plan(unit_of("d | a b c!"))
  plan.make(:box(spot(1, 0, 2), :into(spot(1, 0, 0))))
  plan.make(:box(spot(0, 0, 0), :into(spot(1, 0, 0))))
  tab = open_tab("/")
  store_plan(tab, plan)
  tab
}

test "an edit that doesn't fit the moves is made only if she keeps the layout, and can be undone" {
  set_time_limit(120s)
  tab = open_mid_try()
  before = saved_plan(tab)
  (presses, after) = each(
    ("a,Remove box,Remove", "| d c! b"),
    ("a,Edit box,Heavy,Save", "| d c! a# b"),
    ("Edit Row 1,Remove row", "d c! a b"),
  )
  for label in presses.split(',') { tab.click(label) }
  if each(false, true) {
    tab.click("Keep it")
    expect saved_plan(tab).map(plan => (sketch_of(plan.start), plan.moves.is_empty()))
      == (after, true)
    tab.click("Undo")
  } else {
    tab.press("escape")
  }

  expect saved_plan(tab) == before and tab.is_visible("Trying 2 moves")
}

test "a new box's form outlasts a no, and a yes doesn't keep moves that another tab made meanwhile" {
  set_time_limit(120s)
  tab = open_mid_try()
  other = open_tab("/")
  tab.click("Add box to Row 2")
  tab.type("Name", "x")
  tab.click("Save")
  tab.press("escape")
  tab.click("Save")
  other.click("b")
  other.click("Move up")
  tab.click("Keep it")
  expect refusals(tab) == 1 and other.is_visible("Trying 3 moves")
  tab.click("Save")
  tab.click("Keep it")
  expect row(other, "Row 2") == "x, d, c, b, a" and tab.count(css("dialog, .tryout")) == 0
}

test "a second Enter after Save doesn't agree to keep the layout" {
  tab = open_mid_try()
  tab.click("Add box to Row 2")
  tab.type("Name", "x")
  tab.press("enter")
  expect tab.is_visible("Keep this layout?")
  tab.press("enter")
  expect tab.is_visible("Trying 2 moves") and not tab.is_visible("Keep this layout?")
}
