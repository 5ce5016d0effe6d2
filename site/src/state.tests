import json
import test_tabs { BrowserTab, css, open_tab }
import ./rules/sketches { unit_of }
import ./testing/opening { open_plan, open_saved }
import ./testing/reading { count, row }

with test_tabs

test "moves and stars can be undone and redone" {
  tab = open_tab("/")
  tab.click("Move the Coupes stack back")
  tab.click("Star String lights")
  expect count(tab) == "3"
  tab.click("Undo")
  expect count(tab) == "10"
  tab.press("ctrl+z")
  expect count(tab) == "13" and tab.is_disabled("Undo")
  tab.press("ctrl+shift+z")
  tab.click("Redo")
  expect count(tab) == "3" and tab.is_disabled("Redo")
}

test "a refused move saves nothing, and leaves nothing to undo" {
  tab = open_tab("/")
  tab.click("Gilt mirror")
  tab.click("Move up")
  expect tab.is_disabled("Undo") and tab.stored(:local, "plan") is none
}

test "a try outlasts a reload, and can still be put back" {
  tab = open_tab("/")
  tab.click("Move the Coupes stack back")
  tab.reload()
  expect count(tab) == "10"
  tab.click("Put it all back")
  expect count(tab) == "13"
}

test "two tabs share the unit, and neither undoes the other's work" {
  first = open_tab("/")
  second = open_tab("/")
  first.click("Star String lights")
  second.click("Star Garlands")
  expect count(first) == "2" and count(second) == "2" and first.is_disabled("Undo")
}

test "the page says so if what was saved can't be read" {
  tab = open_tab("/")
  tab.store(:local, "plan", "[1")
  tab.reload()
  expect tab.is_visible("Your saved unit couldn't be read, so this is the sample.")
}

test "a saved plan that breaks a rule isn't shown, and is set aside before it's saved over" {
  sound = Plan(sample.unit()).saved()
  broken = each(
    json.encode(sound).replace(`"id":25`, `"id":24`),
    json.encode(sound).replace(`"is_heavy":false`, `"is_heavy":true`),
    json.encode(SavedPlan { ..sound, start: sample.empty_unit() }),
  )
  tab = open_saved(broken)
  expect tab.is_visible("Your saved unit couldn't be read, so this is the sample.")
  tab.click("Star String lights")
  expect count(tab) == "6" and tab.stored(:local, "plan.unread") == broken
}

test "a box that's added after another was removed outlasts a reload" {
  tab = open_tab("/")
  tab.click("Napkins")
  tab.click("Remove box")
  tab.click("Remove")
  tab.click("Add box to Middle")
  tab.type("Name", "Urns")
  tab.click("Save")
  tab.reload()
  expect row(tab, "Middle")
    .ends_with("| Cake table, Gold chargers | Urns, Winter wreaths, Sandbags")
}

test "so does a row" {
  tab = open_tab("/")
  tab.click("Add a row")
  tab.click("Add a row")
  tab.click("Edit Row 4")
  tab.click("Remove row")
  tab.click("Add a row")
  tab.reload()
  expect tab.texts(css(".unit-row h2")) == ["Left wall", "Middle", "Right wall", "Row 5", "Row 6"]
}

test "an undo and a redo are saved, but there's nothing to undo after a reload" {
  tab = open_tab("/")
  tab.click("Star String lights")
  tab.click("Star Garlands")
  tab.click("Undo")
  redoes = each(false, true)
  if redoes { tab.click("Redo") }
  tab.reload()
  expect count(tab) == if redoes { "2" } else { "6" }
  expect tab.is_disabled("Undo") and tab.is_disabled("Redo")
}

test "undo reaches back 200 changes" {
  set_time_limit(120s)
  tab = open_plan(Plan(unit_of("a b")))
  for _ in 0..201 { tab.press_in("Star b", "enter") }
  for _ in 0..200 { tab.press("ctrl+z") }
  expect tab.is_disabled("Undo") and count(tab) == "1"
}

test "if the browser is full the page says so, and the next save has both changes" {
  tab = open_tab("/")
  tab.set_storage_full(true)
  tab.click("Star String lights")
  expect count(tab) == "6"
  expect tab.has_text(css("[role=alert]"), "Your changes couldn't be saved on this device.")
  tab.set_storage_full(false)
  tab.click("Star Garlands")
  tab.reload()
  expect count(tab) == "2"
}

// Another tab renames Drapes, and the browser hasn't yet told this one.
fn rename_unheard(tab: BrowserTab) {
  text = tab.stored(:local, "plan") else panic("nothing is saved")
  tab.store(:local, "plan", text.replace("Drapes", "Swags"), is_heard: false)
}

test "a star doesn't save over what another tab did, even before this one has heard of it" {
  tab = open_tab("/")
  tab.click("Star Napkins")
  rename_unheard(tab)
  tab.click("Star Easels")
  tab.reload()
  expect row(tab, "Right wall").contains("Swags")
}

test "nor does any other kind of change, which is refused and can then be made again" {
  set_time_limit(120s)
  tab = open_tab("/")
  for label in ["Try it", "Star Napkins", "Undo"] { tab.click(label) }
  rename_unheard(tab)
  theirs = tab.stored(:local, "plan")
  tab.click(each("Try it", "Add a row", "Keep this layout", "Put it all back", "Undo", "Redo"))
  expect tab.stored(:local, "plan") == theirs and row(tab, "Right wall").contains("Swags")
  expect tab.has_text(css(".toast"), "Another tab has changed the unit.")
  tab.click("Put it all back")
  expect count(tab) == "13" and row(tab, "Right wall").contains("Swags")
}

test "an older save that a full browser still holds isn't taken for another tab's" {
  tab = open_tab("/")
  tab.click("Star Cake table")
  tab.set_storage_full(true)
  tab.click("Star String lights")
  tab.click("Star Garlands")
  expect count(tab) == "1"
}
