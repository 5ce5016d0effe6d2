import test_tabs { css, open_tab, role }
import ../testing/reading { count, refusals, row }

with test_tabs

test "the arrows move a box in its stack, and stop at the top" {
  tab = open_tab("/")
  tab.click("Garlands")
  tab.click("Move up")
  expect count(tab) == "12" and tab.is_focused("Move up")
  tab.press("enter")
  expect row(tab, "Right wall").contains("| Garlands, Neon sign, Drapes |")
  tab.click("Move down")
  tab.press("enter")
  expect row(tab, "Right wall").contains("| Neon sign, Drapes, Garlands |") and count(tab) == "14"
}

test "the menu says what each place would cost, and sends the box there with its things" {
  tab = open_tab("/")
  tab.click("String lights")
  tab.click("Move to…")
  tab.click(role(:menuitem, "Middle"))
  expect tab.texts(css(".place")) == [
    "on the floor by the door",
    "on top of Send-off kit",
    "under Easels",
    "on top of Cake table",
    "under Gold chargers",
    "on top of Winter wreaths",
    "under Sandbags",
    "on the floor behind the Winter wreaths stack",
  ]
  expect tab.texts(css("[role=menu] .badge")) == [6, 6, 6, 6, 8, 8, 10, 10].map(n => "{n} to haul")
  tab.click(css(".place", text: "under Gold chargers"))
  expect row(tab, "Middle").contains("| Cake table, Napkins, Gold chargers, String lights |")
  expect row(tab, "Left wall").ends_with("| Brass lanterns, Arch bases")
  expect count(tab) == "8" and tab.is_focused("String lights")
  expect tab.texts(css("#box-8 .thing")) == ["Fairy lights", "Festoon bulbs", "Extension cords"]
}

test "a whole stack moves along its row, or to another" {
  tab = open_tab("/")
  tab.click("Move the Brass lanterns stack toward the door")
  expect count(tab) == "10"
  tab.click("Move the Chair sashes stack back")
  expect count(tab) == "7"
  tab.click("Move the Coupes stack to…")
  tab.click(role(:menuitem, "Middle"))
  tab.click(css(".place", text: "behind the Cake table stack"))
  expect row(tab, "Middle").contains("Gold chargers | Coupes, Aisle runners, Tool chest | Winter")
  expect count(tab) == "4"
}

test "a move that would crush something is refused once, with the reason" {
  tab = open_tab("/")
  before = row(tab, "Right wall")
  tab.click("Gilt mirror")
  tab.click("Move up")
  tab.click("Move up")
  expect row(tab, "Right wall") == before and refusals(tab) == 1
  expect tab.has_text(
    css(".toast"),
    "“Gilt mirror” is heavy, so it can't be above “Disco balls”, which is fragile.",
  )
  tab.click("Move the Coupes stack back")
  expect refusals(tab) == 0
}

test "the menu marks the places where something would be crushed, and picking one is refused" {
  tab = open_tab("/")
  tab.click("Tablecloths")
  tab.click("Move to…")
  tab.click(role(:menuitem, "Middle"))
  expect tab.texts(css(".place:has(+ .danger)")) == ["on top of Cake table"]
  tab.click(css(".badge", text: "would crush"))
  expect refusals(tab) == 1 and not row(tab, "Middle").contains("Tablecloths")
}

test "Enter on an arrow goes on moving a box that began at the bottom of its stack" {
  tab = open_tab("/")
  tab.click("Drapes")
  tab.press_in("Move up", "enter")
  tab.press("enter")
  expect row(tab, "Right wall").contains("| Drapes, Neon sign, Garlands |")
}

test "each arrow keeps the focus all the way to the end of its travel, and back" {
  set_time_limit(120s)
  tab = open_tab("/")
  tab.click("Send-off kit")
  before = row(tab, "Middle")
  arrows = each(
    ["Move down", "Move up"],
    ["Move the Send-off kit stack back", "Move the Send-off kit stack toward the door"],
  )
  for arrow in arrows {
    tab.focus(arrow)
    for _ in 0..3 {
      tab.press("enter")
      expect tab.is_focused(arrow)
    }

    expect (row(tab, "Middle") == before) == (arrow == arrows[1])
  }
}
