// Adding, renaming, moving and removing jobs.
import test_tabs { BrowserTab, css, open_tab }
import ../testing/filling { add_job }
import ../testing/reading { chosen_job, count, job_counts, refusals }

with test_tabs

const both = "Garden wedding 13, Barn dance 14"

fn pick(tab: BrowserTab, job: Str, item: Str) {
  tab.click("Edit the job {job}")
  tab.click(item)
}

test "a new job goes last, is chosen and has no stars, and Undo takes back all of that" {
  set_time_limit(120s)
  tab = open_tab("/")
  tab.click("Barn dance")
  add_job(tab, " Gala ")
  expect job_counts(tab) == "{both}, Gala 0" and chosen_job(tab) == "Gala" and count(tab) == "0"
  tab.click("Undo")
  expect job_counts(tab) == both and chosen_job(tab) == "Barn dance"
  tab.click("Redo")
  tab.reload()
  expect job_counts(tab) == "{both}, Gala 0" and chosen_job(tab) == "Gala"
}

test "a blank or shared name is refused with the reason, and the form stays" {
  set_time_limit(120s)
  tab = open_tab("/")
  (name, reason) = each(
    ("barn  DANCE", "There's already a job called “Barn dance”."),
    ("  ", "A job needs a name."),
  )
  add_job(tab, name)
  expect tab.has_text(css(".toast"), reason) and tab.value("Job name") == name
  tab.click("Cancel")
  expect job_counts(tab) == both and tab.is_disabled("Undo")
}

test "a job keeps its stars when it's renamed or moved, and the choice stays" {
  set_time_limit(120s)
  tab = open_tab("/")
  pick(tab, "Barn dance", "Rename…")
  expect tab.value("Job name") == "Barn dance"
  tab.type("Job name", "Ceilidh")
  tab.press("enter")
  pick(tab, "Ceilidh", "Move earlier")
  expect tab.is_focused("Edit the job Ceilidh")
  tab.reload()
  expect job_counts(tab) == "Ceilidh 14, Garden wedding 13" and chosen_job(tab) == "Garden wedding"
  pick(tab, "Ceilidh", "Move later")
  expect job_counts(tab) == "Garden wedding 13, Ceilidh 14"
    and tab.is_focused("Edit the job Ceilidh")
}

test "a job is removed only on a yes, and the only one can't be" {
  set_time_limit(120s)
  tab = open_tab("/")
  pick(tab, "Barn dance", "Remove…")
  expect tab.is_visible("Remove Barn dance?")
  tab.click("Cancel")
  expect job_counts(tab) == both
  pick(tab, "Barn dance", "Remove…")
  tab.click("Remove")
  tab.click("Edit the job Garden wedding")
  expect ["Move earlier", "Move later", "Remove…"].all(item => tab.is_disabled(item))
  tab.press("escape")
  add_job(tab, "Barn dance")
  expect job_counts(tab) == "Garden wedding 13, Barn dance 0"
}

test "removing the chosen job chooses the first, and Undo brings it back with its stars" {
  set_time_limit(120s)
  tab = open_tab("/")
  add_job(tab, "Gala")
  tab.click("Barn dance")
  pick(tab, "Barn dance", "Remove…")
  tab.click("Remove")
  pick(tab, "Gala", "Move earlier")
  expect job_counts(tab) == "Gala 0, Garden wedding 13" and chosen_job(tab) == "Garden wedding"
  for _ in 0..2 { tab.click("Undo") }
  expect job_counts(tab) == "{both}, Gala 0" and chosen_job(tab) == "Barn dance"
}

test "undoing a star leaves the choice alone" {
  set_time_limit(120s)
  tab = open_tab("/")
  for label in ["Star String lights", "Barn dance", "Undo"] { tab.click(label) }
  expect job_counts(tab) == both and chosen_job(tab) == "Barn dance"
}

test "two tabs can each add a job at the same time, but not of one name" {
  set_time_limit(120s)
  tabs = [open_tab("/"), open_tab("/")]
  for tab in tabs {
    tab.click("Add a job")
    tab.type("Job name", "Gala")
  }

  for tab in tabs { tab.click("Save") }
  expect refusals(tabs[1]) == 1
  tabs[1].type("Job name", "Fair")
  tabs[1].click("Save")
  for tab in tabs { expect job_counts(tab) == "{both}, Gala 0, Fair 0" }
  expect tabs.map(tab => chosen_job(tab)) == ["Gala", "Fair"]
}

test "a question or a form spares a new job that another tab has given the same id" {
  set_time_limit(120s)
  tab = open_tab("/")
  other = open_tab("/")
  (item, answer) = each(("Remove…", "Remove"), ("Rename…", "Save"))
  tab.click("Barn dance")
  pick(tab, "Barn dance", item)
  pick(other, "Barn dance", "Remove…")
  other.click("Remove")
  add_job(other, "Gala")
  tab.click(answer)
  expect refusals(tab) == 1 and job_counts(other) == "Garden wedding 13, Gala 0"
  expect chosen_job(tab) == "Garden wedding"
}

test "a yes doesn't remove stars that another tab gave the job meanwhile" {
  set_time_limit(120s)
  tab = open_tab("/")
  other = open_tab("/")
  pick(tab, "Garden wedding", "Remove…")
  other.click("Star Easels")
  tab.click("Remove")
  expect refusals(tab) == 1 and job_counts(other) == "Garden wedding 12, Barn dance 14"
}
