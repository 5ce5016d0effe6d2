import test_tabs { BrowserTab, css, open_tab, role, wait }
import ../rules/boxes { Thing }
import ../rules/edits { edited }
import ../rules/jobs { Jobs, first_job }
import ../rules/plans { Plan }
import ../rules/sample
import ../rules/sketches { box_of, renamed, second_job, stars_of, unit_of }
import ../rules/stacks { Stack }
import ../rules/units { Unit }
import ../testing/opening { Screen, open_plan, open_saved, text_of }
import ../testing/reading {
  job_counts, listed_moves, lit, opened, refusals, row, saved_plan, starred_inside, starred_things,
  things_inside,
}

with test_tabs

// These three begin with a box that's open.
fn offered(tab: BrowserTab, row_name: Str) -> List<Text> {
  tab.click("Empty into…")
  tab.click(role(:menuitem, row_name))
  names = tab.texts(css(".other-box"))
  for _ in 0..2 { tab.press("escape") }
  names
}

fn pick(tab: BrowserTab, row_name: Str, into: Str) {
  tab.click("Empty into…")
  tab.click(role(:menuitem, row_name))
  tab.click(role(:menuitem, into))
}

fn empty(tab: BrowserTab, name: Str, row_name: Str, into: Str) {
  tab.click(name)
  pick(tab, row_name, into)
  tab.click("Empty it")
}

test "the other boxes are offered by row, in the outline's order" {
  set_time_limit(120s)
  tab = open_tab("/")
  tab.click("Paper lanterns")
  rows = ["Left wall", "Middle", "Right wall"].map(name => offered(tab, name))
  expect rows.map(names => names.size) == [8, 8, 8]
  expect rows.flatten() == tab.texts(css(".box .name")).filter(name => name != "Paper lanterns")
}

test "a box is emptied only after a yes, as one step of Undo" {
  set_time_limit(120s)
  tab = open_tab("/")
  tab.click("Paper lanterns")
  pick(tab, "Middle", "Send-off kit")
  expect tab.is_visible("Empty Paper lanterns into Send-off kit?")
  if each(true, false) { tab.click("Cancel") } else { tab.press("escape") }
  expect tab.stored(:local, "plan") is none and opened(tab, ".name") == ["Paper lanterns"]
  expect tab.is_focused("Empty into…")
  pick(tab, "Middle", "Send-off kit")
  tab.click("Empty it")
  expect opened(tab, ".name, .thing")
    == ["Send-off kit", "Confetti cones", "Bubble wands", "White globes", "Honeycomb bells"]
  expect tab.is_focused("Send-off kit")
  expect row(tab, "Left wall").starts_with("Chair sashes, Tablecloths | ")
  expect job_counts(tab) == "Garden wedding 12, Barn dance 13"
  tab.click("Undo")
  expect saved_plan(tab) == sample.plan() and tab.is_disabled("Undo")
  expect job_counts(tab) == "Garden wedding 13, Barn dance 14"
}

test "a star on the box itself passes to the other box, and not to its things" {
  set_time_limit(120s)
  tab = open_tab("/")
  empty(tab, "Brass lanterns", "Left wall", "Chair sashes")
  if each(false, true) {
    tab.reload()
    tab.click("Chair sashes")
  }

  expect job_counts(tab) == "Garden wedding 12, Barn dance 13"
  expect opened(tab, ".emoji") == ["🎀"] and lit(tab, "in_the_way").has("Chair sashes")
  tab.click("Barn dance")
  expect lit(tab, "wanted").has("Chair sashes") and things_inside(tab).size == 4
  expect starred_inside(tab).is_empty()
}

test "each thing keeps every job's stars" {
  set_time_limit(120s)
  tab = open_tab("/")
  empty(tab, "String lights", "Middle", "Send-off kit")
  expect job_counts(tab) == "Garden wedding 5, Barn dance 13"
  expect starred_inside(tab) == ["Fairy lights", "Extension cords"]
  tab.click("Barn dance")
  expect starred_inside(tab) == ["Festoon bulbs"]
}

test "the marks go with the contents" {
  set_time_limit(120s)
  tab = open_tab("/")
  empty(tab, "Sandbags", "Middle", "Winter wreaths")
  expect row(tab, "Middle").ends_with("Gold chargers | Winter wreaths")
  expect opened(tab, ".name, .mark") == ["Winter wreaths", "Heavy"]
  empty(tab, "Coupes", "Left wall", "Chair sashes")
  expect opened(tab, ".name, .mark") == ["Chair sashes", "Fragile"] and tab.count(css(".box")) == 23
  expect job_counts(tab) == "Garden wedding 12, Barn dance 13"
}

test "if that would crush something it's refused with the reason, and neither box changes" {
  set_time_limit(120s)
  tab = open_tab("/")
  empty(tab, "Sandbags", "Right wall", "Disco balls")
  expect refusals(tab) == 1
    and tab.has_text(
      css(".toast"),
      "With “Sandbags” in it, “Disco balls” would be heavy, so it can't be above “Gilt mirror”, which is fragile.",
    )
  expect tab.stored(:local, "plan") is none and opened(tab, ".name") == ["Sandbags"]
}

test "so is making a box fragile that a tried move has put under a heavy one" {
  set_time_limit(120s)
  tab = open_tab("/")
  for label in ["Paper lanterns", "Move down"] { tab.click(label) }
  empty(tab, "Coupes", "Left wall", "Paper lanterns")
  expect tab.has_text(
    css(".toast"),
    "With “Coupes” in it, “Paper lanterns” would be fragile, so it can't be under “Tablecloths”, which is heavy.",
  )
  expect tab.count(css(".box")) == 25 and tab.is_visible("Trying 1 move")
}

test "whatever their marks, a refusal to empty e into t says only what's true of each box" {
  set_time_limit(120s)
  (marks, stack) = (each("#", "!", "#!"), each("t a b!", "t! b!", "a# b t", "a# t#", "a! t b#"))
  unit = unit_of("e{marks}, {stack}")
  tab = open_plan(Plan(unit))
  empty(tab, "e", "Row 1", "t")
  (above, some(below)) = stack.cut('t') else panic("each stack has a t")
  reasons = if marks.has('#') and below.contains("b!") {
    ["With “e” in it, “t” would be heavy, so it can't be above “b”, which is fragile."]
  } else if marks.has('!') and above.contains("a#") {
    ["With “e” in it, “t” would be fragile, so it can't be under “a”, which is heavy."]
  } else {
    []
  }

  expect tab.texts(css(".toast")).map(text => text.cut_text(" Nothing has changed.").0) == reasons
}

fn open_linens() -> BrowserTab {
  var unit = unit_of("a, b, c |")
  contents: List<List<Thing>> = [
    [Thing { name: "Napkins", stars: [first_job] }, Thing { name: "Runners" }],
    [Thing { name: "Cloths" }, Thing { name: "Napkins", stars: [second_job] }],
  ]
  for at, things in contents {
    unit = edited(unit, :update_box(Box { ..unit.boxes()[at], things }))
  }

  plan = Plan(renamed(unit, ["Linens", "Linens", "Urns"]), jobs: Jobs().edited(:add("Gala")))
  tab = open_plan(plan)
  tab.click(css("#lid-{box_of("a").id}"))
  tab
}

test "a shared name gives its place, and a thing that both boxes held has the stars of both" {
  set_time_limit(120s)
  tab = open_linens()
  expect offered(tab, "Row 1") == ["Linens (stack 2, box 1)", "Urns"]
  pick(tab, "Row 1", "Linens (stack 2, box 1)")
  tab.click("Empty it")
  expect row(tab, "Row 1") == "Linens | Urns"
  expect things_inside(tab) == ["Cloths", "Napkins", "Runners"]
  expect starred_things(tab) == ["Napkins"] and job_counts(tab) == "Next job 0, Gala 0"
  tab.click("Gala")
  expect starred_things(tab) == ["Napkins"] and not tab.is_disabled("Empty into…")
  empty(tab, "Urns", "Row 1", "Linens")
  expect things_inside(tab) == ["Cloths", "Napkins", "Runners"]
  expect row(tab, "Row 1") == "Linens" and tab.is_disabled("Empty into…")
}

test "a row with no other box isn't offered" {
  tab = open_linens()
  tab.click("Empty into…")
  expect tab.texts(css("[role=menuitem]")) == ["Row 1"]
}

test "it's made beside the moves that she's trying, and outlasts putting them back" {
  set_time_limit(120s)
  tab = open_tab("/")
  tab.click("Try it")
  expect job_counts(tab) == "Garden wedding 6, Barn dance 14"
  empty(tab, "Drapes", "Middle", "Napkins")
  expect tab.count(css("dialog")) == 0 and job_counts(tab) == "Garden wedding 6, Barn dance 13"
  expect listed_moves(tab) == ["Put String lights on top of Chair sashes (Left wall)."]
  tab.click("Put it all back")
  expect job_counts(tab) == "Garden wedding 13, Barn dance 13"
  expect not row(tab, "Right wall").contains("Drapes")
  expect opened(tab, ".name, .thing")
    == ["Napkins", "Dusty blue linen", "Napkin rings", "White chiffon", "Tiebacks"]
}

test "if it doesn't fit the moves it asks to keep the layout, and one Undo brings them back" {
  set_time_limit(120s)
  tab = open_tab("/")
  tab.click("Try it")
  before = saved_plan(tab)
  empty(tab, "Brass lanterns", "Middle", "Send-off kit")
  expect tab.is_visible("Keep this layout?")
  tab.click("Cancel")
  expect saved_plan(tab) == before and opened(tab, ".name") == ["Brass lanterns"]
  pick(tab, "Middle", "Send-off kit")
  for label in ["Empty it", "Keep it"] { tab.click(label) }
  expect tab.count(css(".tryout")) == 0 and job_counts(tab) == "Garden wedding 6, Barn dance 7"
  expect opened(tab, ".name") == ["Send-off kit"] and tab.is_focused("Send-off kit")
  tab.click("Undo")
  expect job_counts(tab) == "Garden wedding 6, Barn dance 14" and tab.is_visible("Trying 1 move")
  expect saved_plan(tab) == before and row(tab, "Left wall").contains("Brass lanterns")
}

fn ask_about_drapes(tab: BrowserTab) {
  tab.click("Drapes")
  pick(tab, "Middle", "Napkins")
  expect tab.is_visible("Empty Drapes into Napkins?")
}

type Meddling = add_pins | star | remove

test "nothing changes if another tab alters or removes either box while she's being asked" {
  set_time_limit(120s)
  tab = open_tab("/")
  other = open_tab("/")
  ask_about_drapes(tab)
  name = each("Drapes", "Napkins")
  other.click(name)
  meddling = each(Meddling.add_pins, Meddling.star, Meddling.remove)
  match meddling {
    :add_pins => {
      other.click("Edit box")
      other.type("Things inside", "Pins,")
      other.click("Save")
    }
    :star => other.click("Star {name}")
    :remove => for label in ["Remove box", "Remove"] { other.click(label) }
  }

  theirs = saved_plan(other)
  tab.click("Empty it")
  expect saved_plan(tab) == theirs and refusals(tab) == 1
  expect tab.has_text(css(".toast"), "Another tab has altered or removed “{name}”.")
  if meddling == :add_pins { expect things_inside(other).last() == "Pins" }
}

test "nor if this tab hasn't yet heard of that" {
  set_time_limit(120s)
  tab = open_tab("/")
  ask_about_drapes(tab)
  theirs = text_of(sample.plan()).replace(each("Tiebacks", "Napkin rings"), "Pins")
  tab.store(:local, "plan", theirs, is_heard: false)
  tab.click("Empty it")
  expect tab.stored(:local, "plan") == theirs
  expect tab.has_text(css(".toast"), "Another tab has changed the unit.")
}

test "nor if it happens while she's being asked to keep the layout" {
  set_time_limit(120s)
  tab = open_tab("/")
  other = open_tab("/")
  tab.click("Try it")
  empty(tab, "Brass lanterns", "Middle", "Send-off kit")
  other.click(each("Star Brass lanterns", "Star Send-off kit"))
  theirs = saved_plan(other)
  tab.click("Keep it")
  expect saved_plan(tab) == theirs and refusals(tab) == 1 and tab.is_visible("Trying 1 move")
}

test "it goes ahead if another tab only moves one of them, or alters a third box" {
  set_time_limit(120s)
  tab = open_tab("/")
  other = open_tab("/")
  ask_about_drapes(tab)
  for label in ["Move the Neon sign stack back", "Star Coupes"] { other.click(label) }
  tab.click("Empty it")
  expect row(other, "Right wall").ends_with("Gilt mirror | Neon sign, Garlands")
  expect things_inside(tab).size == 4 and lit(tab, "wanted").has("Coupes")
}

test "a form that's open in another tab doesn't save over what was emptied into its box" {
  set_time_limit(120s)
  tab = open_tab("/")
  other = open_tab("/")
  for label in ["Send-off kit", "Edit box"] { other.click(label) }
  other.type("Things inside", "Pins,")
  empty(tab, "Cake table", "Middle", "Send-off kit")
  other.click("Save")
  expect opened(tab, ".mark, .thing")
    == ["Fragile", "Confetti cones", "Bubble wands", "Pins", "Glass cake stand", "Cake knife"]
  expect starred_inside(tab) == ["Glass cake stand"]
}

test "a phone fits the menu and the question, even for a long name" {
  set_time_limit(120s)
  long = "W".repeat(60)
  phone = Screen { width: 360, height: 700 }
  tab = open_saved(text_of(sample.plan()).replace("Drapes", long), screen: phone)
  for label in ["Coupes", "Empty into…"] { tab.click(label) }
  expect tab.bounding_box("Edit box").y == tab.bounding_box("Remove box").y
  tab.click(role(:menuitem, "Right wall"))
  wait(500ms)
  expect not tab.overflows_horizontally(css("html, .floating-panel"))
  tab.click(role(:menuitem, long))
  expect not tab.overflows_horizontally(css("html, dialog"))
}

test "the last of 200 boxes in one row can be picked, though they all share a name" {
  set_time_limit(120s)
  stock = List.filled_by(200, id => Box {
    id,
    name: "Linens",
    stars: stars_of(id % 10 == 0),
    things: List.filled_by(5, n => Thing { name: "Thing {id + n}" }),
  })

  stacks = List.filled_by(50, n => Stack(stock.chunk(n, 4)))
  plan = Plan(Unit { rows: [Row { id: 0, name: "Row 1", stacks }] })
  tab = open_plan(plan, screen: Screen { width: 1280, height: 900 })
  expect tab.bounding_box(css("#count")).width > 0.0  // This size is too slow outside Chromium.
  expect job_counts(tab) == "Next job 171"
  tab.click(css("#lid-0"))
  pick(tab, "Row 1", "Linens (stack 50, box 4)")
  tab.click("Empty it")
  expect job_counts(tab) == "Next job 179" and tab.count(css("#box-199 .thing")) == 10
}
