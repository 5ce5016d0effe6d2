// A corrected thing's stars end on what it was corrected to, and on nothing else.
import test_tabs { BrowserTab, css, open_tab }
import ../rules/boxes { Thing }
import ../rules/plans { Plan }
import ../rules/sketches { unit_of, with_things }
import ../testing/opening { open_plan }
import ../testing/reading { count, job_counts, saved_plan }

with test_tabs

fn things(tab: BrowserTab) -> List<Text> { tab.texts(css(".box:has(.tools) .thing")) }

fn starred(tab: BrowserTab) -> List<Text> {
  tab.texts(css(".box:has(.tools) .thing[aria-pressed=true]"))
}

fn enter(tab: BrowserTab, text: Str) {
  tab.type("Things inside", text)
  tab.press("enter")
}

// Its name is then in the field, and selected.
fn begin_correcting(tab: BrowserTab, name: Str) {
  tab.click("Edit box")
  tab.click(css("dialog *", text: name))
  tab.press("ctrl+a")
}

fn add_to_sandbags(names: [Str]) -> BrowserTab {
  tab = open_tab("/")
  for label in ["Sandbags", "Edit box"] { tab.click(label) }
  for name in names { enter(tab, name) }
  tab.click("Save")
  tab
}

test "a correction with an inch mark and a comma doesn't star the thing that it begins with" {
  set_time_limit(120s)
  tab = add_to_sandbags([`90" rounds`, `90" rounds, ivroy`])
  tab.click(`Star 90" rounds, ivroy`)
  expect count(tab) == "16"
  begin_correcting(tab, `90" rounds, ivroy`)
  enter(tab, `90" rounds, ivory`)
  tab.click("Save")
  expect things(tab) == ["Tent weights", `90" rounds`, `90" rounds, ivory`]
  expect starred(tab) == [`90" rounds, ivory`]
  tab.click("Lifting order")
  expect tab.has_text(css(".lift"), `for 90" rounds, ivory`)
}

test "such a correction to a name that's listed gives that one another job's star" {
  set_time_limit(120s)
  tab = add_to_sandbags([`90" rounds, ivory`, `90" rounds, ivroy`])
  for label in ["Barn dance", `Star 90" rounds, ivroy`, "Garden wedding"] { tab.click(label) }
  expect job_counts(tab) == "Garden wedding 13, Barn dance 18"
  begin_correcting(tab, `90" rounds, ivroy`)
  enter(tab, `90" rounds, ivory`)
  for label in ["Save", "Barn dance"] { tab.click(label) }
  expect things(tab) == ["Tent weights", `90" rounds, ivory`]
  expect starred(tab) == [`90" rounds, ivory`]
  expect job_counts(tab) == "Garden wedding 13, Barn dance 18"
}

test "the first line that's pasted is the correction, and the rest are new" {
  set_time_limit(120s)
  tab = open_tab("/")
  tab.click("Garlands")
  begin_correcting(tab, "Eucalyptus")
  adds_ferns = each(false, true)
  tab.paste("Things inside", if adds_ferns { "Ivy\nFerns" } else { "Ivy\n" })
  tab.click("Save")
  expect things(tab)
    == if adds_ferns { ["Olive branches", "Ivy", "Ferns"] } else { ["Olive branches", "Ivy"] }
  expect starred(tab) == ["Ivy"] and count(tab) == "13"
}

type Stroke = keys(Text) | paste(Text) | home

// Each has a star of its own, so that one that strays is seen.
const neighbors: List<Thing> = [
  Thing { name: "a", stars: [3] },
  Thing { name: `a"`, stars: [4] },
  Thing { name: `a",a`, stars: [5] },
]

fn strike_and_save(tab: BrowserTab, strokes: [Stroke]) {
  for stroke in strokes {
    match stroke {
      :keys(text) => for key in text.chars {
        tab.press(if key == ' ' { "space" } else { "{key}" })
      }
      :paste(text) => tab.paste("Things inside", text)
      // In an empty field, Home would go to the list.
      :home => if not tab.value("Things inside").is_empty() { tab.press("home") }
    }
  }

  tab.click("Save")
}

// The same strokes in an empty box say which things they come to, with no help from our own code.
fn expect_stars_on_first_thing(strokes: [Stroke]) {
  held = neighbors[..1] + [Thing { name: "z", stars: [1, 2] }] + neighbors[1..]
  tab = open_plan(Plan(with_things(unit_of("x y"), held)))
  for label in ["y", "Edit box", "Things inside"] { tab.click(label) }
  strike_and_save(tab, strokes)
  tab.click("x")
  begin_correcting(tab, "z")
  tab.press("backspace")
  strike_and_save(tab, strokes)

  saved = saved_plan(tab) else panic("a plan is saved")
  [corrected, entered] = saved.unit.boxes().map(box => box.things) else panic("two boxes")
  added = entered.filter(thing => not neighbors.any(other => other.name == thing.name))
  expected = (neighbors + added).map(thing => Thing {
    ..thing,
    stars: if thing.name == entered.first()?.name { [1, 2] + thing.stars } else { thing.stars },
  })

  expect corrected
      .map(thing => Thing { ..thing, stars: thing.stars.sorted() })
      .sorted_by(thing => thing.name)
    == expected.sorted_by(thing => thing.name)
}

table Piece | text: Str {
  listed    | "a"
  old       | "z"
  fresh     | "b"
  quote     | `"`
  comma     | ","
  semicolon | ";"
  space     | " "
  wide      | "\u{a0}"
  tab       | "\t"
  line      | "\n"
  carriage  | "\r"
}

data Run { pieces: List<Piece>, is_pasted: Bool, is_at_start: Bool } where 1 <= pieces.size <= 6
type Runs = List<Run> where it.size <= 3

test "whatever she types or pastes, the stars end on the first thing that it comes to" (
  runs: Runs,
) {
  set_time_limit(120s)
  var strokes = List<Stroke>()
  for run in runs {
    text = run.pieces.map(piece => piece.text).join("")
    has_no_key = run.pieces.any(piece => piece is :wide | :tab | :line | :carriage)
    if run.is_at_start { strokes.push(:home) }
    strokes.push(if run.is_pasted or has_no_key { :paste(text) } else { :keys(text) })
  }

  expect_stars_on_first_thing(strokes)
}

const odd_corrections: List<List<Stroke>> = [
  [:paste("a\nz")],  // The list's names are as they were.
  [:paste("b\nz")],
  [:paste("z\nb")],
  [:paste("\r\n a\"\r\nb\r\n")],
  [:paste("a\",a\tb\na")],
  [:paste("\"a\",a")],
  [:paste("a\u{a0}\n")],
  [:keys("b"), :home, :paste("\u{a0}\r")],
  [:keys("a"), :paste("\",a\nb")],
  [:paste("é😀"), :paste("b;a")],
  [:keys("b"), :home, :paste("a;")],
  [:keys(", b")],
  [:keys("a"), :home, :keys(",")],
  [:keys("b"), :home, :keys("a,")],
]

test "they do for these odd corrections too" {
  set_time_limit(120s)
  expect_stars_on_first_thing(each(odd_corrections))
}

test "a correction that has come to nothing gives its star to no later thing" {
  set_time_limit(120s)
  tab = open_tab("/")
  tab.click("Garlands")
  begin_correcting(tab, "Eucalyptus")
  tab.type("Things inside", each("", " ", ","))
  if each(true, false) { tab.click("Name") } else { tab.click("Remove: Ivy") }
  enter(tab, "Ferns")
  tab.click("Save")
  expect things(tab).last() == "Ferns"
    and not things(tab).has("Eucalyptus")
    and starred(tab).is_empty()
}
