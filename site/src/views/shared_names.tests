// How the tip, the listed moves and the menus speak of boxes that share a name.
import test_tabs { BrowserTab, css, role }
import ../rules/plans { Plan }
import ../rules/sketches { box_of, renamed, unit_of }
import ../testing/opening { open_plan }
import ../testing/reading { count, listed_moves }

with test_tabs

fn open_linens() -> BrowserTab {
  names: List<Text> = ["Linens", "Easels", "Linens", "Drapes", "Candles", "Linens"]
  var unit = renamed(unit_of("a b, c d, e f*"), names)
  unit.rows[0].name = "Left wall"
  open_plan(Plan(unit))
}

test "the tip and the listed moves give a shared name its place just before the move" {
  tab = open_linens()
  first = "Put Linens (Left wall, stack 3, box 2) on top of Linens (Left wall, stack 1, box 1)."
  expect count(tab) == "5" and tab.is_visible("Get it down to 0")
  expect tab.texts(css(".tip p")) == [first]
  tab.click("Try it")
  expect listed_moves(tab) == [first]
  tab.click(css("#stack-forward-{box_of("d").id}"))
  both: List<Text> = [first, "Put the Linens stack (Left wall, stack 2) by the door (Left wall)."]
  expect count(tab) == "2" and listed_moves(tab) == both
  tab.click("Lifting order")
  expect tab.texts(css(".sheet ol:not(.lifts) li")) == both
}

test "a box's menu gives the places without the row" {
  tab = open_linens()
  tab.click("Candles")
  tab.click("Move to…")
  tab.click(role(:menuitem, "Left wall"))
  expect tab.texts(css(".place")) == [
    "on the floor by the door",
    "on top of Linens (stack 1, box 1)",
    "under Easels",
    "on top of Linens (stack 2, box 1)",
    "under Drapes",
    "under Linens (stack 3, box 2)",
    "on the floor behind the Linens stack (stack 3)",
  ]
  expect tab.texts(css("[role=menu] .badge")) == [5, 5, 5, 5, 5, 4, 4].map(n => "{n} to haul")
  tab.click(css(".place", text: "under Linens (stack 3, box 2)"))
  expect listed_moves(tab) == ["Put Candles under Linens (Left wall, stack 3, box 2)."]
}

test "so does a stack's, which still counts the stack that's to be moved" {
  tab = open_linens()
  tab.click(css("#stack-menu-{box_of("b").id}"))
  tab.click(role(:menuitem, "Left wall"))
  expect tab.texts(css(".place"))
    == ["behind the Linens stack (stack 2)", "behind the Candles stack"]
}

fn rename(tab: BrowserTab, letter: Str, name: Str) {
  tab.click(css("#lid-{box_of(letter).id}"))
  tab.click("Edit box")
  tab.type("Name", name)
  tab.click("Save")
}

test "a name loses its place once no other box has it" {
  tab = open_linens()
  rename(tab, "c", "linens")
  rename(tab, "a", "Napkins")
  expect tab.texts(css(".tip p"))
    == ["Put Linens (Left wall, stack 3, box 2) on top of Napkins (Left wall)."]
  rename(tab, "c", "Runners")
  expect tab.texts(css(".tip p")) == ["Put Linens on top of Napkins (Left wall)."]
}
