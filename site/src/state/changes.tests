import test_tabs { BrowserTab, css, open_tab }
import ../testing/reading { count, row }

with test_tabs

test "a refused move saves nothing, and leaves nothing to undo" {
  tab = open_tab("/")
  tab.click("Gilt mirror")
  tab.click("Move up")
  expect tab.is_disabled("Undo") and tab.stored(:local, "plan") is none
}

// Another tab renames Drapes, and the browser hasn't yet told this one.
fn rename_unheard(tab: BrowserTab) {
  text = tab.stored(:local, "plan") else panic("nothing is saved")
  tab.store(:local, "plan", text.replace("Drapes", "Swags"), is_heard: false)
}

test "a star doesn't save over what another tab did, even before this one has heard of it" {
  tab = open_tab("/")
  tab.click("Star Napkins")
  rename_unheard(tab)
  tab.click("Star Easels")
  tab.reload()
  expect row(tab, "Right wall").contains("Swags")
}

test "nor does any other kind of change, which is refused and can then be made again" {
  set_time_limit(120s)
  tab = open_tab("/")
  for label in ["Try it", "Star Napkins", "Undo"] { tab.click(label) }
  rename_unheard(tab)
  theirs = tab.stored(:local, "plan")
  tab.click(each("Try it", "Add a row", "Keep this layout", "Put it all back", "Undo", "Redo"))
  expect tab.stored(:local, "plan") == theirs and row(tab, "Right wall").contains("Swags")
  expect tab.has_text(css(".toast"), "Another tab has changed the unit.")
  tab.click("Put it all back")
  expect count(tab) == "13" and row(tab, "Right wall").contains("Swags")
}

test "an older save that a full browser still holds isn't taken for another tab's" {
  tab = open_tab("/")
  tab.click("Star Cake table")
  tab.set_storage_full(true)
  tab.click("Star String lights")
  tab.click("Star Garlands")
  expect count(tab) == "1"
}
