import test_tabs { BrowserTab, css, open_tab, wait }
import ../testing/opening { open_saved }
import ../testing/reading { chosen_job, count, job_counts, row }

with test_tabs

fn start_empty(tab: BrowserTab) {
  tab.click("Start empty")
  tab.click("Replace")
}

test "an empty unit takes its first box" {
  tab = open_tab("/")
  tab.click("My unit")
  start_empty(tab)
  expect count(tab) == "0" and tab.is_visible("Nothing here yet. Add a box, or drag one in.")
  expect job_counts(tab) == "Next job 0"
  tab.click("Add box to Row 1")
  tab.type("Name", "Urns")
  tab.type("Things inside", "Large, Small,")
  tab.click("Save")
  expect row(tab, "Row 1") == "Urns"
  tab.click("My unit")
  expect tab.has_text(css("dialog"), "It holds 2 things in 1 box.")
}

test "a backup brings back the unit, its jobs and its moves" {
  tab = open_tab("/")
  tab.click("Try it")
  tab.click("Barn dance")
  tab.click("My unit")
  tab.click("Download a backup")
  start_empty(tab)
  tab.add_file("unit.json", "application/json", tab.downloads()[0].body)
  tab.click("My unit")
  tab.type("Open a backup", "unit.json")
  tab.click("Replace")
  expect count(tab) == "6" and tab.is_visible("Trying 1 move")
  expect job_counts(tab) == "Garden wedding 6, Barn dance 14"
    and chosen_job(tab) == "Garden wedding"
}

test "a wrong file, or a change of mind, leaves the unit alone" {
  tab = open_tab("/")
  tab.add_file("other.json", "application/json", "[1]".bytes)
  tab.click("My unit")
  tab.type("Open a backup", "other.json")
  expect tab.is_visible("That file isn't a backup of a unit.")
  tab.click("Start empty")
  tab.click("Cancel")
  tab.click("Done")
  expect count(tab) == "13" and tab.is_disabled("Undo")
}

const download = "Download the unreadable save"
const cut_short = `{"start":{"rows":[{"name":"Left wa`

fn downloaded(tab: BrowserTab, button: Str = download) -> Text? {
  for label in ["My unit", button, "Done"] { tab.click(label) }
  tab.downloads().last()?.text()
}

test "an unreadable save is given as it was, before and after it's saved over" {
  set_time_limit(120s)
  text = each(cut_short, "", "\u{feff} “Décor” 🎀\r\n\n")
  tab = open_saved(text)
  expect count(tab) == "13" and tab.has_text(css(".alert"), "“My unit” and choose “{download}”")
  expect downloaded(tab) == text
  tab.click("Star Easels")
  expect downloaded(tab) == text
  tab.reload()
  expect downloaded(tab) == text and tab.downloads().size == 3
}

test "so is one that a full browser had no room to set aside" {
  tab = open_saved(cut_short)
  tab.set_storage_full(true)
  tab.click("Star Easels")
  expect downloaded(tab) == cut_short
}

test "there's no such button until there's such a text" {
  tab = open_tab("/")
  if each(false, true) { tab.click("Star Easels") }
  tab.click("My unit")
  expect not tab.is_visible(download)
  tab.store(:local, "plan", cut_short)
  expect tab.is_visible(download)
}

test "the button gives the latest unreadable save, and the earlier ones can still be had" {
  set_time_limit(120s)
  tab = open_tab("/")
  for number in 1..=11 {
    tab.store(:local, "plan", "broken {number}")
    expect downloaded(tab) == "broken {number}"
    tab.click("Star Easels")
    expect downloaded(tab) == "broken {number}"
    wait(1s)  // A browser starts only so many downloads a second.
  }

  expect downloaded(tab, button: "Download earlier unreadable save 1") == "broken 10"
  expect downloaded(tab, button: "Download earlier unreadable save 10") == "broken 1"
}

test "the question says how long Undo can bring the unit back" {
  tab = open_tab("/")
  for label in ["My unit", each("Start empty", "Load the sample")] { tab.click(label) }
  expect tab.has_text(css("dialog"), "until you leave the page or change it in another tab.")
}
