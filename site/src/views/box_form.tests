import test_tabs { BrowserTab, css, open_tab }
import ../rules/edits { edited }
import ../rules/plans { Plan }
import ../rules/sketches { unit_of }
import ../testing/filling { open_form_of }
import ../testing/opening { open_plan }
import ../testing/reading { count, job_counts, refusals, row }

with test_tabs

test "a new box goes where it's told, with even the last thing that was typed" {
  tab = open_tab("/")
  tab.click("Add box to Middle")
  tab.type("Name", "  ")
  expect tab.is_disabled("Save")
  tab.type("Name", " Parasols ")
  tab.type("Where", "Stack 1, on top of Send-off kit")
  tab.click("Flowers")
  tab.type("Things inside", "Lace, Paper")
  tab.click("Save")
  expect row(tab, "Middle").starts_with("Parasols, Send-off kit, ") and count(tab) == "14"
  tab.click("Parasols")
  expect tab.texts(css("#box-26 :is(.emoji, .thing)")) == ["🌸", "Lace", "Paper"]
}

test "a heavy box can't be added on a fragile one, and the form stays filled in" {
  tab = open_tab("/")
  tab.click("Add box to Right wall")
  tab.type("Name", "Urns")
  tab.click("Heavy")
  tab.click("Save")
  expect tab.has_text(css(".toast"), "“Urns” is heavy, so it can't be above “Gilt mirror”")
  tab.type("Where", "A new stack at the back")
  tab.click("Save")
  expect row(tab, "Right wall").ends_with("Gilt mirror | Urns") and refusals(tab) == 0
}

test "a box under a heavy one can't be marked fragile, and Cancel forgets the attempt" {
  tab = open_tab("/")
  tab.click("Paper lanterns")
  tab.click("Move down")
  tab.click("Edit box")
  tab.click("Fragile")
  tab.click("Save")
  expect refusals(tab) == 1
  tab.click("Cancel")
  tab.click("Edit box")
  expect not tab.is_checked("Fragile")
}

test "an edited box keeps its stars" {
  tab = open_form_of("Garlands")
  tab.type("Name", "Greens")
  tab.type("Things inside", "Ferns,")
  tab.click("Save")
  expect tab.texts(css("#box-22 .thing")) == ["Eucalyptus", "Olive branches", "Ivy", "Ferns"]
  expect count(tab) == "13" and row(tab, "Right wall").contains("Neon sign, Greens, Drapes")
}

test "a box that's renamed keeps another job's star" {
  set_time_limit(120s)
  tab = open_tab("/")
  for label in ["Brass lanterns", "Edit box"] { tab.click(label) }
  tab.type("Name", "Lamps")
  tab.click("Save")
  expect job_counts(tab) == "Garden wedding 13, Barn dance 14"
}

test "a removed box comes back with Undo, and so do the moves that it ended" {
  tab = open_tab("/")
  tab.click("Garlands")
  tab.click("Move up")
  tab.click("Remove box")
  tab.click("Remove")
  expect count(tab) == "9" and tab.count(css(".box")) == 24
  expect not tab.is_visible("Trying 1 move")
  tab.click("Undo")
  expect count(tab) == "12" and tab.is_visible("Trying 1 move")
}

test "the form closes for good if another tab removes its box" {
  tab = open_tab("/")
  other = open_tab("/")
  tab.click("Drapes")
  tab.click("Edit box")
  other.click("Drapes")
  other.click("Remove box")
  other.click("Remove")
  other.click("Undo")
  expect tab.count(css("dialog")) == 0
}

test "so does a new box's form, with no message, if another tab removes its row" {
  set_time_limit(120s)
  tab = open_tab("/")
  for label in ["Add a row", "Add box to Row 4"] { tab.click(label) }
  tab.type("Name", "Urns")
  other = open_tab("/")
  for label in ["Edit Row 4", "Remove row"] { other.click(label) }
  expect tab.count(css("dialog, .toast, .alert")) == 0
  other.click("Undo")
  expect tab.texts(css(".unit-row h2")).last() == "Row 4"
  expect tab.count(css("dialog")) == 0 and tab.count(css(".box")) == 25
}

test "saving a form that wasn't touched changes nothing" {
  tab = open_form_of("Gilt mirror")
  tab.click("Save")
  expect tab.texts(css("#box-25 .mark")) == ["Heavy", "Fragile"] and tab.is_disabled("Undo")
}

test "Remove spares a new box that another tab has given the same id" {
  set_time_limit(120s)
  tab = open_tab("/")
  other = open_tab("/")
  for asking in [tab, other] {
    asking.click("Gilt mirror")
    asking.click("Remove box")
  }

  other.click("Remove")
  other.click("Add box to Middle")
  other.type("Name", "Urns")
  other.click("Save")
  tab.click("Remove")
  expect tab.texts(css("#box-25 .name")) == ["Urns"]
  expect tab.has_text(css(".toast"), "Another tab has altered or removed “Gilt mirror”.")
}

test "saving a form keeps the mark and the thing that another tab gave the box meanwhile" {
  set_time_limit(120s)
  (tab, other) = (open_form_of("Drapes"), open_form_of("Drapes"))
  other.click("Fragile")
  other.type("Things inside", "Hooks,")
  other.click("Save")
  tab.type("Name", "Curtains")
  tab.click("Save")
  expect tab.texts(css("#box-23 :is(.name, .mark, .thing)"))
    == ["Curtains", "Fragile", "White chiffon", "Tiebacks", "Hooks"]
}

test "two tabs can each add a box at the same time" {
  set_time_limit(120s)
  tabs = [open_tab("/"), open_tab("/")]
  for number, tab in tabs {
    tab.click("Add box to Middle")
    tab.type("Name", "Urn {number}")
  }

  for tab in tabs { tab.click("Save") }
  for tab in tabs {
    expect row(tab, "Middle").ends_with("| Urn 1, Urn 0, Winter wreaths, Sandbags")
  }
}

// She's renaming her only box, which has the id of the sample's Chair sashes.
fn begin_renaming_urns() -> BrowserTab {
  unit =
    edited(unit_of(""), :add_box(Box { id: 1, name: "Urns" }, :floor(Bay { row: 0, depth: 0 })))
  tab = open_plan(Plan(unit))
  tab.click("Urns")
  tab.click("Edit box")
  tab.type("Name", "Stone urns")
  tab
}

test "a form isn't saved onto a box of the unit that another tab has loaded" {
  set_time_limit(120s)
  tab = begin_renaming_urns()
  other = open_tab("/")
  for label in ["My unit", "Load the sample", "Replace"] { other.click(label) }
  tab.click("Save")
  expect row(other, "Left wall").starts_with("Chair sashes, ")
}

test "whatever gives a form's id to a box of another name, that box changes only on a yes" {
  set_time_limit(120s)
  tab = begin_renaming_urns()
  theirs = tab.stored(:local, "plan")?.replace("Urns", "Vases")
  is_heard = each(true, false)
  tab.store(:local, "plan", theirs, is_heard: is_heard)
  if not is_heard { tab.click("Save") }
  tab.click("Save")
  expect tab.stored(:local, "plan") == theirs
  if each(true, false) {
    tab.click("Save to it")
    expect row(tab, "Row 1") == "Stone urns"
  } else {
    tab.press("escape")
    expect tab.stored(:local, "plan") == theirs and tab.value("Name") == "Stone urns"
  }
}
