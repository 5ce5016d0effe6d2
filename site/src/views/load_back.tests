import test_tabs { BrowserTab, css, open_tab }
import ../rules/boxes { Box }
import ../rules/jobs { Jobs }
import ../rules/plans { Plan }
import ../rules/sketches { Layout, laid_out, renamed, stars_of, unit_of }
import ../rules/stacks { Stack }
import ../rules/units { Row, Unit }
import ../testing/filling { add_job }
import ../testing/opening { open_plan }
import ../testing/reading { job_counts, refusals, row }

with test_tabs

const agree = "I've loaded it this way"

// With `has_next`, the second job is Barn dance.
fn open_with(unit: Unit, has_next: Bool = true) -> BrowserTab {
  listed = if has_next { Jobs().edited(:add("Barn dance")) } else { Jobs() }
  open_plan(Plan(unit, jobs: listed))
}

fn open_sheet(sketch: Str, names: Str, has_next: Bool = true) -> BrowserTab {
  unit = renamed(unit_of(sketch), names.words().list().map(name => "{name}"))
  tab = open_with(unit, has_next: has_next)
  tab.click("Load back")
  tab
}

fn promises(tab: BrowserTab) -> List<Text> { tab.texts(css(".promises p")) }

fn lines(tab: BrowserTab) -> List<Text> {
  tab.texts(css(".lift :is(.what, .where)")).chunks(2).map(line => "{line[0]} ({line[1]})")
}

fn open_three_stacks() -> BrowserTab {
  open_sheet("s d+, l*+ u, w", "Sashes Drapes Lights Urns Wreaths")
}

test "the sheet gives both counts, and each box's place in carrying order" {
  tab = open_three_stacks()
  expect promises(tab) == ["When the van returns: 2 → 0", "Barn dance: 1 → 0"]
  expect lines(tab) == [
    "Sashes to stack 2, box 1 (Corridor)",
    "Drapes to stack 1, box 2 (Corridor)",
    "Lights to stack 1, box 1 (Van)",
  ]
  saved = tab.stored(:local, "plan")
  tab.click("Close")
  expect tab.stored(:local, "plan") == saved and tab.is_disabled("Undo")
}

test "loading it that way makes it the real layout, as one step of Undo" {
  set_time_limit(120s)
  tab = open_three_stacks()
  expect tab.is_visible(agree) and not tab.is_visible("Put everything back as it was.")
  tab.click(agree)
  expect row(tab, "Row 1") == "Lights, Drapes | Sashes, Urns | Wreaths"
  expect job_counts(tab) == "Next job 0, Barn dance 0" and tab.count(css("dialog, .tryout")) == 0
  tab.click("Undo")
  expect row(tab, "Row 1") == "Sashes, Drapes | Lights, Urns | Wreaths" and tab.is_disabled("Undo")
}

test "its side view is of the result" {
  tab = open_three_stacks()
  [lights, drapes, sashes] = ["Lights", "Drapes", "Sashes"].map(
    name => tab.bounding_box(css("dialog .block[title={name}]"))
  ) else panic("three boxes")
  expect lights.x == drapes.x
    and lights.y < drapes.y
    and sashes.x > lights.x
    and sashes.y == lights.y
  expect tab.count(css("dialog .block")) == 5
  expect ["wanted", "in_the_way"].map(it => tab.count(css("dialog .block[data-status={it}]")))
    == [1, 0]
}

test "it keeps a heavy box off a fragile one, and gives the marks" {
  tab = open_sheet("w# s+, l*+ v!", "Weights Sashes Lights Vases")
  expect promises(tab) == ["When the van returns: 2 → 0", "Barn dance: 1 → 1"]
  expect lines(tab) == [
    "Sashes to stack 2, box 1 (Corridor)",
    "Weights to stack 1, box 2 (Corridor)",
    "Lights to stack 1, box 1 (Van)",
  ]
  expect tab.texts(css(".lifts li:nth-child(2) .mark")) == ["Heavy"]
  tab.click(agree)
  expect row(tab, "Row 1") == "Lights, Weights | Sashes, Vases"
}

test "if nothing would change it says so, and one job has one count" {
  tab = open_sheet("v! w#*", "Vases Weights", has_next: false)
  expect promises(tab) == ["When the van returns: 1 → 1"]
  expect lines(tab) == ["Weights to stack 1, box 2 (Van)", "Vases to stack 1, box 1 (Corridor)"]
  expect tab.is_visible("Put everything back as it was.") and not tab.is_visible(agree)
}

test "a box with a shared name says where it came from" {
  tab = open_sheet("a, b*", "Linens Linens", has_next: false)
  expect promises(tab) == ["When the van returns: 1 → 0"]
  expect lines(tab) == [
    "Linens (from stack 1, box 1) to stack 2, box 1 (Corridor)",
    "Linens (from stack 2, box 1) to stack 1, box 1 (Van)",
  ]
}

test "so does one whose namesake stays in another row, which isn't on the sheet" {
  tab = open_sheet("a* | b", "Linens linens", has_next: false)
  expect lines(tab) == ["Linens (from stack 1, box 1) to stack 1, box 1 (Van)"]
  expect tab.texts(css("dialog h3")) == ["Row 1"]
}

test "the sample's sheet starts from the layout that's shown, and lists the moves first" {
  set_time_limit(120s)
  tab = open_tab("/")
  tab.click("Load back")
  expect lines(tab).size == 17 and tab.is_visible("For Garden wedding")
  expect promises(tab) == ["When the van returns: 13 → 1", "Barn dance: 14 → 6"]
  for label in ["Close", "Try it", "Load back"] { tab.click(label) }
  expect tab.texts(css(".sheet li"))[0] == "Put String lights on top of Chair sashes (Left wall)."
  expect lines(tab).size == 10
  expect promises(tab) == ["When the van returns: 6 → 1", "Barn dance: 14 → 12"]
}

test "while moves are being tried it asks first, and one Undo brings them back" {
  set_time_limit(120s)
  tab = open_tab("/")
  for label in ["Try it", "Load back"] { tab.click(label) }
  saved = tab.stored(:local, "plan")
  tab.click(agree)
  expect tab.is_visible("Keep this layout?")
  if each(true, false) { tab.click("Cancel") } else { tab.press("escape") }
  expect tab.stored(:local, "plan") == saved
  for label in [agree, "Keep it"] { tab.click(label) }
  expect job_counts(tab) == "Garden wedding 1, Barn dance 12"
    and tab.count(css("dialog, .tryout")) == 0
  tab.click("Undo")
  expect job_counts(tab) == "Garden wedding 6, Barn dance 14" and tab.is_visible("Trying 1 move")
}

test "a yes doesn't load a layout that another tab has changed since she was asked" {
  set_time_limit(120s)
  tab = open_tab("/")
  other = open_tab("/")
  for label in ["Try it", "Load back", agree] { tab.click(label) }
  other.click("Star Sandbags")
  theirs = other.stored(:local, "plan")
  tab.click("Keep it")
  expect refusals(tab) == 1 and tab.stored(:local, "plan") == theirs
}

test "nor does the button, even before this tab has heard of the change" {
  tab = open_three_stacks()
  theirs = tab.stored(:local, "plan")?.replace("Urns", "Vases")
  tab.store(:local, "plan", theirs, is_heard: false)
  tab.click(agree)
  expect refusals(tab) == 1 and tab.stored(:local, "plan") == theirs
}

test "an open sheet follows another tab's change, and its button records what it then shows" {
  set_time_limit(120s)
  tab = open_tab("/")
  tab.click("Load back")
  expect lines(tab).size == 17
  expect promises(tab) == ["When the van returns: 13 → 1", "Barn dance: 14 → 6"]
  open_tab("/").click("Star Arch bases")
  expect lines(tab).size == 18
  expect promises(tab) == ["When the van returns: 13 → 1", "Barn dance: 14 → 7"]
  tab.click(agree)
  expect job_counts(tab) == "Garden wedding 1, Barn dance 7"
}

test "the next job is the first of the others, wherever the chosen one is" {
  set_time_limit(120s)
  tab = open_tab("/")
  add_job(tab, "Gala")
  for label in ["Barn dance", "Load back"] { tab.click(label) }

  // The wedding still hauls two to reach Cake table, which stays in, and Disco balls for Garlands.
  expect promises(tab) == ["When the van returns: 14 → 0", "Garden wedding: 13 → 3"]
}

test "it's printed without the page behind it" {
  set_time_limit(120s)
  tab = open_tab("/")
  tab.click("Load back")
  tab.set_printing(true)
  parts = [".page > header", ".page > main", ".tally", ".jobs", ".tip"].map(part => css(part))
  expect parts.filter(part => tab.is_visible(part)) == [] and not tab.is_visible("Print")
  expect tab.count(css(".lift")) == 17 and tab.count(css("dialog .room")) == 3
  expect not tab.is_visible(agree)
}

// She carries each box to the place on its line, and then has the layout and the counts it gave.
fn expect_sheet_comes_true(tab: BrowserTab, unit: Unit) {
  before = tab.texts(css(".job-count b"))
  tab.click("Load back")
  promised = promises(tab)
  var carried = List<Text>()
  for shelf in unit.rows {
    var piles = shelf.stacks.map(stack => stack.boxes.map(box => box.name))
    for line in tab.texts(css(".lifts[aria-label='{shelf.name}'] .what")) {
      [name, "to", "stack", depth, "box", level] =
        line.replace(",", "").words().list() else panic("{line}")
      piles[(depth.to_int() else 0) - 1][(level.to_int() else 0) - 1] = name
    }

    carried.push(piles.map(pile => pile.join(", ")).join(" | "))
  }

  tab.click(if tab.is_visible(agree) { agree } else { "Close" })
  expect unit.rows.map(shelf => row(tab, shelf.name)) == carried
  after = tab.texts(css(".job-count b"))
  expect promised
    == ["When the van returns: {before[0]} → {after[0]}", "Barn dance: {before[1]} → {after[1]}"]
}

test "following the sheet gives the layout and the counts that the page then has" (layout: Layout) {
  set_time_limit(120s)
  unit = laid_out(layout)
  tab = open_with(unit)
  if not tab.is_disabled("Load back") { expect_sheet_comes_true(tab, unit) }
}

test "so it does for one row of 200 boxes, with 20 in each job" {
  set_time_limit(120s)
  stock = List.filled_by(200, id => Box {
    id,
    name: "{id}",
    is_heavy: id % 4 >= 2 and id % 3 == 0,
    is_fragile: id % 4 <= 2 and id % 7 == 0,
    stars: stars_of(id % 10 == 9, for_second: id % 10 == 4),
  })

  stacks = List.filled_by(50, n => Stack(stock.chunk(n, 4)))
  unit = Unit { rows: [Row { id: 0, name: "Row 1", stacks }] }
  tab = open_with(unit)
  tab.resize(1280, 900)
  expect tab.bounding_box(css("#count")).width > 0.0  // This size is too slow outside Chromium.
  expect job_counts(tab) == "Next job 180, Barn dance 175"
  expect_sheet_comes_true(tab, unit)
  expect job_counts(tab) == "Next job 0, Barn dance 20"
}
