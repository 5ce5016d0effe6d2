import test_tabs { BrowserTab, css, open_tab, role, wait }
import ./rules/boxes { Box, Thing }
import ./rules/jobs { first_job }
import ./rules/plans { Plan }
import ./rules/sketches { Layout, laid_out, stars_of }
import ./rules/stacks { Stack }
import ./rules/units { Row, Unit }
import ./testing/filling { open_form_of, paste_over }
import ./testing/gestures { card, hold, let_go }
import ./testing/opening { Screen, open_plan, open_sample }
import ./testing/reading { chosen_job, count, listed_moves, lit, opened }

with test_tabs

test "the sample opens with what's in the way lit up and counted" {
  tab = open_tab("/")
  expect tab.texts(css("#count")) == ["13"]
  expect tab.count(css(".corridor span")) == 13
  expect tab.is_visible("3 are heavy. With the 4 boxes for the job, that's 17 to lift.")
  expect tab.texts(css(".box[data-status=wanted] .name"))
    == ["String lights", "Table signs", "Cake table", "Garlands"]
  expect tab.texts(css(".box[data-status=in_the_way] .name")) == [
    "Chair sashes", "Paper lanterns", "Tablecloths", "Bud vases", "Silk flowers", "Pillar candles",
    "Brass lanterns", "Send-off kit", "Easels", "Coupes", "Aisle runners", "Tool chest",
    "Neon sign",
  ]
}

test "the example in README.md runs as it's shown" {
  set_time_limit(120s)
  tab = open_sample(Screen { width: 1280, height: 1400 })
  before = lit(tab, "in_the_way")
  expect chosen_job(tab) == "Garden wedding" and count(tab) == "13"
  tab.click("Star Sandbags")
  expect lit(tab, "wanted").has("Sandbags")
  expect lit(tab, "in_the_way").filter(name => not before.has(name))
    == ["Napkins", "Gold chargers", "Winter wreaths"]
  expect tab.texts(css(".headline")) == ["16 boxes to haul into the corridor"]
  hold(tab, card(8), card(1))
  expect count(tab) == "9"
  let_go(tab)
  expect listed_moves(tab) == ["Put String lights on top of Chair sashes (Left wall)."]
  expect tab.is_visible("16 → 9 to haul")
  tab.click("Keep this layout")
  expect listed_moves(tab).is_empty() and count(tab) == "9"
}

// What comes out if she unloads each row from the door, until nothing in it has a star.
fn unloaded(unit: Unit) -> List<Box> {
  var lifted = List<Box>()
  for row in unit.rows {
    var left = row.stacks.flat_map(stack => stack.boxes)
    while left.any(box => box.stars.has(first_job)) { lifted.push(left.remove(0)) }
  }

  lifted
}

test "the count, the lights and the lifting order match unloading by hand" (layout: Layout) {
  set_time_limit(120s)
  unit = laid_out(layout)
  tab = open_plan(Plan(unit))
  lifted = unloaded(unit)
  hauled = lifted.filter(box => not box.stars.has(first_job)).map(box => box.name)
  expect count(tab) == "{hauled.size}" and lit(tab, "in_the_way") == hauled
  expect lit(tab, "wanted") == lifted.filter(box => box.stars.has(first_job)).map(box => box.name)
  expect tab.count(css(".block[data-status=in_the_way]")) == hauled.size
  expect tab.is_disabled("Lifting order") == lifted.is_empty()
  expect tab.is_disabled("Load back") == lifted.is_empty()
  if lifted.is_empty() { return }
  tab.click("Lifting order")
  expect tab.texts(css(".lift .what")) == lifted.map(box => box.name)
  expect tab.texts(css(".lift[data-status=in_the_way] .what")) == hauled
  expect tab.texts(css(".lift .where")).map(place => place == "Van")
    == lifted.map(box => box.stars.has(first_job))
}

// Five rows of ten stacks of four boxes, of which every thirteenth is starred.
fn open_full_unit() -> BrowserTab {
  things = List.filled_by(5, n => Thing { name: "Thing {n}" })
  boxes =
    List.filled_by(200, id => Box { id, name: "Box {id}", stars: stars_of(id % 13 == 0), things })
  stacks = List.filled_by(50, n => Stack(boxes.chunk(n, 4)))
  rows = List.filled_by(5, id => Row { id, name: "Row {id}", stacks: stacks.chunk(id, 10) })
  open_plan(Plan(Unit { rows }), screen: Screen { width: 1280, height: 3000 })
}

test "a unit of 200 boxes is counted and rearranged" {
  set_time_limit(120s)
  tab = open_full_unit()

  // The rows' last stars are on their 40th, 39th, 38th, 37th and 36th boxes, and 16 have stars.
  expect count(tab) == "174"
  expect tab.count(css(".corridor span")) == 28 and tab.is_visible("and 146 more")
  tab.click("Move the Box 36 stack toward the door")
  expect count(tab) == "170"
  tab.point_at(css(".block[title='Box 39']"), 8.0, 10.0)
  tab.pointer_down()
  for x in 10..16 { tab.point_at(css("#side-view-0"), F64(x), 10.0) }
  expect count(tab) == "162"
}

test "a phone fits even long names, and keeps the count in sight" {
  tab = open_sample(Screen { width: 360, height: 700, is_touch: true })
  tab.click("String lights")
  tab.click("Edit box")
  tab.type("Name", "W".repeat(60))
  tab.click("Save")
  tab.click("Try it")
  tab.click("Gilt mirror")
  tab.click("Move to…")
  tab.click(role(:menuitem, "Left wall"))
  wait(500ms)
  expect not tab.overflows_horizontally(css("html, .floating-panel"))
  expect 0.0 <= tab.bounding_box(css("#count")).y < 100.0
}

test "clicking about at random breaks nothing" {
  set_time_limit(120s)
  open_tab("/").run_random_steps(120)
}

test "a box's name is cut at 60 letters and a row's at 40, but not a thing's or a job's" {
  set_time_limit(120s)
  long = "w".repeat(70)
  tab = open_form_of("Sandbags")
  paste_over(tab, "Name", long)
  tab.paste("Things inside", long)
  tab.click("Save")
  expect opened(tab, ".name, .thing") == [long[..60], "Tent weights", long]
  expect tab.count(css(".toast, .alert")) == 0
  tab.click("Edit Middle")
  paste_over(tab, "Row name", long)
  tab.click("Rename")
  expect tab.texts(css(".unit-row h2")) == ["Left wall", long[..40], "Right wall"]
  expect tab.count(css(".toast, .alert")) == 0
  tab.click("Add a job")
  tab.paste("Job name", long)
  tab.click("Save")
  expect chosen_job(tab) == long and tab.count(css(".toast, .alert")) == 0
}
