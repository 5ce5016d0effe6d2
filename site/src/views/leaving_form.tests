// What Escape and Cancel do to a box's form.
import test_tabs { BrowserTab, css, open_tab }
import ../rules/boxes { Thing }
import ../rules/plans { Plan }
import ../rules/sketches { unit_of, with_things }
import ../testing/filling { click_thing, enter }
import ../testing/opening { open_plan, store_plan }
import ../testing/reading { row }

with test_tabs

fn is_asking(tab: BrowserTab) -> Bool { tab.is_visible("Discard your changes?") }

fn is_closed(tab: BrowserTab) -> Bool { tab.count(css("dialog")) == 0 }

test "Escape drops a new box only once she has chosen Discard" {
  tab = open_tab("/")
  tab.click("Add box to Middle")
  tab.press("escape")
  expect is_closed(tab)
  tab.click("Add box to Middle")
  tab.type("Name", "Urns")
  enter(tab, "Stone urn")
  tab.press("escape")
  expect is_asking(tab) and tab.is_focused("Keep editing")
  tab.click("Keep editing")
  expect tab.value("Name") == "Urns" and tab.is_visible("Remove: Stone urn")
  for presses in 1..=6 {
    tab.press("escape")
    expect is_asking(tab) == (presses % 2 == 1)
  }

  expect tab.value("Name") == "Urns" and tab.is_visible("Remove: Stone urn")
  tab.press("escape")
  tab.click("Discard")
  expect is_closed(tab) and not row(tab, "Middle").contains("Urns")
}

test "Escape doesn't ask about a change that was taken back, and Cancel never asks" {
  tab = open_tab("/")
  for label in ["Easels", "Edit box", "Fragile", "Fragile"] { tab.click(label) }
  tab.press("escape")
  expect is_closed(tab)
  for label in ["Edit box", "Fragile", "Cancel"] { tab.click(label) }
  expect is_closed(tab) and tab.stored(:local, "plan") is none
  tab.click("Edit box")
  expect not tab.is_checked("Fragile")
}

// The form for a box that holds Ivy and Ferns, or for a new one.
fn open_form(is_new: Bool = false) -> BrowserTab {
  things = ["Ivy", "Ferns"].map(name => Thing { name })
  tab = open_plan(Plan(with_things(unit_of("x, y"), things)))
  tab.click("x")
  tab.click(if is_new { "Add box to Row 1" } else { "Edit box" })
  tab
}

type Change =
  | name
  | no_name
  | space
  | picture
  | heavy
  | fragile
  | place
  | entered
  | typed
  | removed
  | corrected
  | half_corrected
  | erased

fn make(tab: BrowserTab, change: Change) {
  if change is :corrected | :half_corrected | :erased { click_thing(tab, "Ivy") }
  match change {
    :name => tab.type("Name", "Urns")
    :no_name => tab.type("Name", "")
    :space => tab.type("Name", "x ")
    :picture => tab.click("Flowers")
    :heavy => tab.click("Heavy")
    :fragile => tab.click("Fragile")
    :place => tab.type("Where", "A new stack at the back")
    :entered | :corrected => tab.type("Things inside", "Moss,")
    :typed | :half_corrected => tab.type("Things inside", "Mo")
    :removed => tab.click("Remove: Ivy")
    :erased => tab.type("Things inside", "")
  }
}

// All that the form shows and holds, and where its focus is.
fn filling(tab: BrowserTab) -> List<Text> {
  var held = tab.texts(css("dialog :is(.contents, [aria-pressed=true])"))
  held += ["Heavy", "Fragile"].map(mark => "{tab.is_checked(mark)}")
  held += ["Name", "Things inside"].map(field => tab.value(field))
  if tab.count(css("dialog select")) > 0 { held.push(tab.value("Where")) }
  held + [tab.name_of(css(":focus"))]
}

test "whatever she has changed, Escape asks, and a no leaves the form as it was" {
  set_time_limit(120s)
  change = each(Change.all)
  tab = open_form(is_new: change == :place)
  make(tab, change)
  left = filling(tab)
  for uses_button in [false, false, true] {
    tab.press("escape")
    expect is_asking(tab) and tab.is_focused("Keep editing")
    if uses_button { tab.click("Keep editing") } else { tab.press("escape") }
    expect not is_asking(tab) and filling(tab) == left
  }

  tab.press("escape")
  tab.click("Discard")
  expect is_closed(tab) and tab.is_disabled("Undo")
  expect tab.is_focused(if change == :place { "Add box to Row 1" } else { "Edit box" })
}

test "a correction goes on after the question, and is saved in the old name's place" {
  tab = open_form()
  make(tab, :half_corrected)
  tab.press("escape")
  tab.click("Keep editing")
  expect tab.is_focused("Things inside")
  for key in ["s", "s", "enter"] { tab.press(key) }
  tab.click("Save")
  expect tab.texts(css("button.thing")) == ["Moss", "Ferns"]
}

test "a thing that's typed but not entered is still saved after the question" {
  tab = open_form()
  make(tab, :typed)
  for _ in 0..2 { tab.press("escape") }
  tab.click("Save")
  expect tab.texts(css("button.thing")) == ["Ivy", "Ferns", "Mo"]
}

test "typing that has come to nothing isn't asked about" {
  tab = open_form()
  tab.type("Things inside", "Mo")
  match each("erased", "removed", "listed already") {
    "erased" => tab.type("Things inside", "")
    "removed" => {
      tab.press("enter")
      tab.click("Remove: Mo")
    }
    else => { enter(tab, "Ivy") }
  }

  tab.press("escape")
  expect is_closed(tab)
}

test "Escape puts back a thing that was clicked but not yet corrected" {
  tab = open_form()
  click_thing(tab, "Ivy")
  tab.press("escape")
  expect not is_asking(tab) and tab.is_visible("Remove: Ivy")
  tab.press("escape")
  expect is_closed(tab)
}

test "what another tab does to the unit meanwhile isn't a change to the form" {
  tab = open_form(is_new: each(false, true))
  store_plan(tab, Plan(unit_of("x!, y, z")))
  tab.press("escape")
  expect is_closed(tab)
}

test "holding Escape down drops nothing" {
  set_time_limit(120s)
  tab = open_form()
  make(tab, each(Change.name, Change.half_corrected))
  left = filling(tab)
  tab.key_down("escape")
  for _ in 0..8 { tab.key_repeat("escape") }
  tab.key_up("escape")
  if is_asking(tab) { tab.click("Keep editing") }
  expect filling(tab) == left
}

test "the question goes with the form if another tab removes the box" {
  tab = open_form()
  make(tab, :typed)
  tab.press("escape")
  expect is_asking(tab)
  store_plan(tab, Plan(unit_of("y")))
  expect is_closed(tab)
  tab.click("Add box to Row 1")
  tab.press("escape")
  expect is_closed(tab)
}
