import json
import test_tabs { css, open_tab }
import ../testing/opening { open_saved }
import ../testing/reading { count, row }

with test_tabs

test "a try outlasts a reload, and can still be put back" {
  tab = open_tab("/")
  tab.click("Move the Coupes stack back")
  tab.reload()
  expect count(tab) == "10"
  tab.click("Put it all back")
  expect count(tab) == "13"
}

test "the page says so if what was saved can't be read" {
  tab = open_tab("/")
  tab.store(:local, "plan", "[1")
  tab.reload()
  expect tab.is_visible("Your saved unit couldn't be read, so this is the sample.")
}

test "a saved plan that breaks a rule isn't shown, and is set aside before it's saved over" {
  sound = Plan(sample.unit()).saved()
  broken = each(
    json.encode(sound).replace(`"id":25`, `"id":24`),
    json.encode(sound).replace(`"is_heavy":false`, `"is_heavy":true`),
    json.encode(SavedPlan { ..sound, start: sample.empty_unit() }),
  )
  tab = open_saved(broken)
  expect tab.is_visible("Your saved unit couldn't be read, so this is the sample.")
  tab.click("Star String lights")
  expect count(tab) == "6" and tab.stored(:local, "plan.unread") == broken
}

test "a box that's added after another was removed outlasts a reload" {
  tab = open_tab("/")
  tab.click("Napkins")
  tab.click("Remove box")
  tab.click("Remove")
  tab.click("Add box to Middle")
  tab.type("Name", "Urns")
  tab.click("Save")
  tab.reload()
  expect row(tab, "Middle")
    .ends_with("| Cake table, Gold chargers | Urns, Winter wreaths, Sandbags")
}

test "so does a row" {
  tab = open_tab("/")
  tab.click("Add a row")
  tab.click("Add a row")
  tab.click("Edit Row 4")
  tab.click("Remove row")
  tab.click("Add a row")
  tab.reload()
  expect tab.texts(css(".unit-row h2")) == ["Left wall", "Middle", "Right wall", "Row 5", "Row 6"]
}

test "if the browser is full the page says so, and the next save has both changes" {
  tab = open_tab("/")
  tab.set_storage_full(true)
  tab.click("Star String lights")
  expect count(tab) == "6"
  expect tab.has_text(css("[role=alert]"), "Your changes couldn't be saved on this device.")
  tab.set_storage_full(false)
  tab.click("Star Garlands")
  tab.reload()
  expect count(tab) == "2"
}
