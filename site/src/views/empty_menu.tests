import json
import test_tabs { BrowserTab, css, open_blank_tab, open_tab, role }
import ../reading { job_counts, lit, refusals, row, starred_things }
import ../rules/boxes { Thing }
import ../rules/edits { edited }
import ../rules/jobs { Jobs, first_job }
import ../rules/plans { Plan }
import ../rules/sample
import ../rules/sketches { box_of, renamed, second_job, unit_of }

with test_tabs

// These three begin with a box that's open.
fn offered(tab: BrowserTab, row_name: Str) -> List<Text> {
  tab.click("Empty into…")
  tab.click(role(:menuitem, row_name))
  names = tab.texts(css(".other-box"))
  for _ in 0..2 { tab.press("escape") }
  names
}

fn pick(tab: BrowserTab, row_name: Str, into: Str) {
  tab.click("Empty into…")
  tab.click(role(:menuitem, row_name))
  tab.click(role(:menuitem, into))
}

fn opened(tab: BrowserTab, parts: Str) -> List<Text> {
  tab.texts(css(".box:has(.lid[aria-expanded=true]) :is({parts})"))
}

fn empty(tab: BrowserTab, name: Str, row_name: Str, into: Str) {
  tab.click(name)
  pick(tab, row_name, into)
  tab.click("Empty it")
}

fn saved_plan(tab: BrowserTab) -> Plan? { Plan.from_text(try tab.stored(:local, "plan")) }

test "the other boxes are offered by row, in the outline's order" {
  set_time_limit(120s)
  tab = open_tab("/")
  tab.click("Paper lanterns")
  rows = ["Left wall", "Middle", "Right wall"].map(name => offered(tab, name))
  expect rows.map(names => names.size) == [8, 8, 8]
  expect rows.flatten() == tab.texts(css(".box .name")).filter(name => name != "Paper lanterns")
}

test "a box is emptied only after a yes, as one step of Undo" {
  set_time_limit(120s)
  tab = open_tab("/")
  tab.click("Paper lanterns")
  pick(tab, "Middle", "Send-off kit")
  expect tab.is_visible("Empty Paper lanterns into Send-off kit?")
  if each(true, false) { tab.click("Cancel") } else { tab.press("escape") }
  expect tab.stored(:local, "plan") is none and opened(tab, ".name") == ["Paper lanterns"]
  expect tab.is_focused("Empty into…")
  pick(tab, "Middle", "Send-off kit")
  tab.click("Empty it")
  expect opened(tab, ".name, .thing")
    == ["Send-off kit", "Confetti cones", "Bubble wands", "White globes", "Honeycomb bells"]
  expect tab.is_focused("Send-off kit")
  expect row(tab, "Left wall").starts_with("Chair sashes, Tablecloths | ")
  expect job_counts(tab) == "Garden wedding 12, Barn dance 13"
  tab.click("Undo")
  expect saved_plan(tab) == sample.plan() and tab.is_disabled("Undo")
  expect job_counts(tab) == "Garden wedding 13, Barn dance 14"
}

test "a star on the box itself passes to the other box, and not to its things" {
  set_time_limit(120s)
  tab = open_tab("/")
  empty(tab, "Brass lanterns", "Left wall", "Chair sashes")
  if each(false, true) {
    tab.reload()
    tab.click("Chair sashes")
  }

  expect job_counts(tab) == "Garden wedding 12, Barn dance 13"
  expect opened(tab, ".emoji") == ["🎀"] and lit(tab, "in_the_way").has("Chair sashes")
  tab.click("Barn dance")
  expect lit(tab, "wanted").has("Chair sashes") and opened(tab, ".thing").size == 4
  expect opened(tab, ".thing[aria-pressed=true]").is_empty()
}

test "each thing keeps every job's stars" {
  set_time_limit(120s)
  tab = open_tab("/")
  empty(tab, "String lights", "Middle", "Send-off kit")
  expect job_counts(tab) == "Garden wedding 5, Barn dance 13"
  expect opened(tab, ".thing[aria-pressed=true]") == ["Fairy lights", "Extension cords"]
  tab.click("Barn dance")
  expect opened(tab, ".thing[aria-pressed=true]") == ["Festoon bulbs"]
}

test "the marks go with the contents" {
  set_time_limit(120s)
  tab = open_tab("/")
  empty(tab, "Sandbags", "Middle", "Winter wreaths")
  expect row(tab, "Middle").ends_with("Gold chargers | Winter wreaths")
  expect opened(tab, ".name, .mark") == ["Winter wreaths", "Heavy"]
  empty(tab, "Coupes", "Left wall", "Chair sashes")
  expect opened(tab, ".name, .mark") == ["Chair sashes", "Fragile"] and tab.count(css(".box")) == 23
  expect job_counts(tab) == "Garden wedding 12, Barn dance 13"
}

test "if that would crush something it's refused with the reason, and neither box changes" {
  set_time_limit(120s)
  tab = open_tab("/")
  empty(tab, "Sandbags", "Right wall", "Disco balls")
  expect refusals(tab) == 1
    and tab.has_text(
      css(".toast"),
      "“Disco balls” is heavy, so it can't be above “Gilt mirror”, which is fragile.",
    )
  expect tab.stored(:local, "plan") is none and opened(tab, ".name") == ["Sandbags"]
}

fn open_linens() -> BrowserTab {
  var unit = unit_of("a, b, c |")
  contents: List<List<Thing>> = [
    [Thing { name: "Napkins", stars: [first_job] }, Thing { name: "Runners" }],
    [Thing { name: "Cloths" }, Thing { name: "Napkins", stars: [second_job] }],
  ]
  for at, things in contents {
    unit = edited(unit, :update_box(Box { ..unit.boxes()[at], things }))
  }

  plan = Plan(renamed(unit, ["Linens", "Linens", "Urns"]), jobs: Jobs().edited(:add("Gala")))
  tab = open_blank_tab()
  tab.store(:local, "plan", json.encode(plan.saved()))
  tab.visit("/")
  tab.click(css("#lid-{box_of("a").id}"))
  tab
}

test "a shared name gives its place, and a thing that both boxes held has the stars of both" {
  set_time_limit(120s)
  tab = open_linens()
  expect offered(tab, "Row 1") == ["Linens (stack 2, box 1)", "Urns"]
  pick(tab, "Row 1", "Linens (stack 2, box 1)")
  tab.click("Empty it")
  expect row(tab, "Row 1") == "Linens | Urns"
  expect opened(tab, ".thing") == ["Cloths", "Napkins", "Runners"]
  expect starred_things(tab) == ["Napkins"] and job_counts(tab) == "Next job 0, Gala 0"
  tab.click("Gala")
  expect starred_things(tab) == ["Napkins"] and not tab.is_disabled("Empty into…")
  empty(tab, "Urns", "Row 1", "Linens")
  expect opened(tab, ".thing") == ["Cloths", "Napkins", "Runners"]
  expect row(tab, "Row 1") == "Linens" and tab.is_disabled("Empty into…")
}

test "a row with no other box isn't offered" {
  tab = open_linens()
  tab.click("Empty into…")
  expect tab.texts(css("[role=menuitem]")) == ["Row 1"]
}
