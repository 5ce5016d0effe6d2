import test_tabs { BoundingBox, BrowserTab, css, open_tab, wait }
import ../rules/jobs { first_job }
import ../rules/plans { Plan }
import ../rules/sketches { box_of }
import ../rules/stacks { Stack }
import ../rules/units { Unit }
import ../testing/gestures { Point, above_first_stack, block, hold }
import ../testing/opening { Screen, open_sample, store_plan }
import ../testing/reading { count, refusals, row }

with test_tabs

test "the side view draws stacks from the door, and boxes from the floor" {
  tab = open_tab("/")
  [top, bottom, behind] = ["Cake table", "Gold chargers", "Sandbags"].map(
    name => tab.bounding_box(block(name).target)
  ) else panic("three boxes")
  expect top.x == bottom.x and bottom.y - top.y == 56.0
  expect behind.y == bottom.y and behind.x > bottom.x + bottom.width
  expect [0, 1, 2].map(n => tab.count(css("#side-view-{n} [data-status=in_the_way]"))) == [7, 2, 4]
  tab.click(block("Sandbags").target)
  expect tab.is_visible("Star Tent weights")
}

test "a box is carried from one side view to another" {
  tab = open_tab("/")
  hold(tab, block("String lights"), above_first_stack(2), rest: 100ms)
  expect count(tab) == "6" and tab.is_visible("💡 String lights")
  expect [0, 2].map(n => tab.count(css("#side-view-{n} .block:not(.away)"))) == [8, 9]
  tab.pointer_up()
  expect count(tab) == "6" and row(tab, "Right wall").starts_with("String lights, Coupes, ")
  expect tab.count(css(".block")) == 25
}

test "carrying a box along its own row doesn't open it" {
  tab = open_tab("/")
  tab.set_reduced_motion(true)
  hold(tab, block("String lights"), above_first_stack(0), rest: 100ms)
  tab.pointer_up()
  expect count(tab) == "6" and tab.attribute(css("#lid-8"), "aria-expanded") == "false"
}

test "letting go outside, or over something fragile, moves nothing" {
  tab = open_tab("/")
  before = row(tab, "Left wall")
  hold(tab, block("Tablecloths"), Point { target: css("#count"), x: 10.0, y: 10.0 }, rest: 100ms)
  tab.pointer_up()
  expect row(tab, "Left wall") == before and refusals(tab) == 0
  hold(tab, block("Tablecloths"), above_first_stack(2), rest: 100ms)
  expect tab.count(css(".block.refused")) == 2
  tab.pointer_up()
  expect row(tab, "Left wall") == before and refusals(tab) == 1
}

test "a finger carries a box, and an interrupted touch puts it back" {
  tab = open_tab("/")
  before = row(tab, "Left wall")
  tab.finger_down(block("String lights").target, 20.0, 10.0)
  wait(600ms)
  tab.finger_move(css("#side-view-1"), 30.0, 10.0)
  expect count(tab) == "6"
  tab.cancel_touch()
  expect count(tab) == "13" and row(tab, "Left wall") == before
}

test "a box that's let go on the spot where it's drawn stays there, even if held by its edge" {
  tab = open_tab("/")
  tab.point_at(block("Silk flowers").target, 4.0, 8.0)
  tab.pointer_down()
  tab.point_at(block("Silk flowers").target, 5.0, 16.0)
  expect tab.is_visible("🌸 Silk flowers")
  tab.pointer_up()
  expect row(tab, "Left wall").contains("| Bud vases, Silk flowers, Pillar candles |")
}

fn open_at_width(width: Int) -> BrowserTab {
  open_sample(Screen { width, height: 900, is_still: true })
}

// One row, each of whose stacks has a box for each of these signs from a sketch.
fn show_row(tab: BrowserTab, length: Size, signs: [Str]) {
  stacks = List.filled_by(length, depth => Stack(List.filled_by(signs.size, level => Box {
    ..box_of("a{signs[level]}"),
    id: depth * signs.size + level,
  })))

  unit = Unit { rows: [Row { id: 0, name: "Long", stacks }] }
  store_plan(tab, Plan(unit))
}

test "at twelve stacks, each box shows both of its marks, with nothing on them" {
  tab = open_at_width(each(1280, 390))
  show_row(tab, 12, ["*#!"])
  expect tab.count(css(".block .marks svg")) == 24
  drawn = tab.bounding_boxes(css(".block svg"))
  for at, icon in drawn { expect not drawn[..at].any(other => other.overlaps(icon)) }
  expect tab.texts(css(".block")).all(picture => picture.is_empty())
}

fn areas(tab: BrowserTab, selector: Str) -> List<BoundingBox> {
  if tab.is_visible(css(selector)) { tab.bounding_boxes(css(selector)) } else { [] }
}

fn inside(outer: BoundingBox, parts: [BoundingBox]) -> List<BoundingBox> {
  parts.filter(
    part => outer.x <= part.x <= outer.x + outer.width - part.width
      and outer.y <= part.y <= outer.y + outer.height - part.height
  )
}

test "in a row of any length up to twelve, a box shows all that fits, and none of it overlaps" {
  set_time_limit(120s)

  // A row is at its narrowest in a window of 940 pixels.
  tab = open_at_width(each(320, 390, 700, 940, 1280, 1920))
  signs = ["", "*", "!", "*!", "*#!", "#", "*#"]
  for length in 1..=12 {
    show_row(tab, length, signs)
    drawn = [".block .picture", ".block .star svg", ".block .marks svg"].map(it => areas(tab, it))
    blocks = areas(tab, ".block")
    expect blocks.size == length * signs.size
    for id, outline in blocks {
      box = box_of("a{signs[id % signs.size]}")
      [picture, star, marks] = drawn.map(parts => inside(outline, parts)) else panic("three kinds")
      parts = picture + star + marks
      for at, part in parts { expect not parts[..at].any(other => other.overlaps(part)) }
      expect marks.size == Int(box.is_heavy) + Int(box.is_fragile)

      // The picture goes first. It needs 20 pixels, a star or the marks 14, and the border 3.
      lacks_star = box.is_wanted(first_job) and star.is_empty()
      spare = outline.width - F64(14 * (Int(box.is_wanted(first_job)) + Int(marks.size > 0)) + 3)
      if picture.is_empty() { expect spare < 20.0 }
      if lacks_star { expect picture.is_empty() and spare < 0.0 }
    }
  }
}
