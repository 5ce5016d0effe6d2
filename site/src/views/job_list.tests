import test_tabs { css, open_tab }
import ../rules/sample
import ../testing/opening { Screen, blank_tab, store_plan }
import ../testing/reading { chosen_job, count, job_counts, lit, starred_things }

with test_tabs

test "the sample has two jobs, each with its own stars, and the choice outlasts a reload" {
  set_time_limit(120s)
  tab = open_tab("/")
  expect job_counts(tab) == "Garden wedding 13, Barn dance 14"
    and chosen_job(tab) == "Garden wedding"
  tab.click("Barn dance")
  expect count(tab) == "14"
    and starred_things(tab) == ["Festoon bulbs", "Chalkboard", "Mirror balls"]
  expect lit(tab, "wanted") == ["Brass lanterns", "String lights", "Easels", "Disco balls"]
  expect tab.texts(css("#box-8 .thing")) == ["Festoon bulbs"]
  expect lit(tab, "in_the_way").has("Table signs") and tab.is_disabled("Undo")
  tab.reload()
  expect chosen_job(tab) == "Barn dance"
  tab.click("Clear the stars")
  expect job_counts(tab) == "Garden wedding 13, Barn dance 0"
}

test "the search, the tip, the listed moves and the lifting order are the chosen job's" {
  set_time_limit(120s)
  tab = open_tab("/")
  tab.click("Barn dance")
  tab.click("Lifting order")
  expect tab.texts(css(".lifts[aria-label=Middle] .what"))
    == ["Send-off kit", "Table signs", "Easels for Chalkboard"]
  expect tab.texts(css(".lifts[aria-label=Middle] .where")) == ["Corridor", "Corridor", "Van"]
  tab.click("Close")
  expect tab.is_visible("Get it down to 8")
  tab.click("Try it")
  expect count(tab) == "8" and tab.is_visible("14 → 8 to haul")
  tab.click("Put it all back")
  tab.type("Find a thing to star", "table numbers")
  expect tab.texts(css(".hit b")) == ["Table numbers"]
  tab.press("enter")
  expect job_counts(tab) == "Garden wedding 13, Barn dance 13"
}

test "taking a star from a box that two jobs want leaves the other job's" {
  set_time_limit(120s)
  tab = open_tab("/")
  tab.click("Star String lights")
  expect job_counts(tab) == "Garden wedding 6, Barn dance 14"
  tab.click("Barn dance")
  expect tab.texts(css("#box-8 .thing")) == ["Festoon bulbs"]
}

test "each tab has its own choice, and a new one starts with the latest" {
  set_time_limit(120s)
  tabs = [open_tab("/"), open_tab("/")]
  tabs[1].click("Barn dance")
  expect chosen_job(open_tab("/")) == "Barn dance"
  for tab in tabs { tab.click("Star Send-off kit") }
  for tab in tabs {
    tab.reload()
    expect job_counts(tab) == "Garden wedding 12, Barn dance 13"
  }

  expect tabs.map(tab => chosen_job(tab)) == ["Garden wedding", "Barn dance"]
}

test "on a phone, many jobs with long names leave the outline on the first screen" {
  set_time_limit(120s)
  var plan = sample.plan()
  for number in 1..=12 { plan.edit_jobs(:add("{number} {"W".repeat(60)}")) }
  width = each(320, 390)
  tab = blank_tab(Screen { width, height: 700, is_touch: true })
  store_plan(tab, plan)
  tab.store(:local, "job", "14")
  tab.visit("/")
  expect tab.bounding_box(css(".jobs")).height < 70.0 and tab.bounding_box(css(".rows")).y < 400.0
  chosen = tab.bounding_box(css(".jobs .chosen"))
  expect chosen_job(tab).starts_with("12 ") and 0.0 < chosen.x < F64(width) - chosen.width
  tab.tap("Garden wedding")
  expect count(tab) == "13" and not tab.overflows_horizontally(css("html"))
  expect tab.bounding_box("Load back").y == tab.bounding_box("Lifting order").y
  tab.tap("Load back")
  expect not tab.overflows_horizontally(css("dialog"))
}
