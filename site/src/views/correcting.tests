// Correcting a thing in a box's form. Its stars end on what it was corrected to, and on nothing
// else. What Escape does to a correction is in leaving_form.tests.
import test_tabs { BrowserTab, css, open_tab }
import ../rules/boxes { Thing }
import ../rules/jobs { first_job }
import ../rules/plans { Plan }
import ../rules/sketches { stars_of, unit_of, with_things }
import ../testing/filling { click_thing, correct, enter, open_form_of }
import ../testing/opening { open_plan, store_plan }
import ../testing/reading {
  count, form_things, job_counts, saved_plan, starred_inside, starred_things, things_inside,
}

with test_tabs

// Its name is then in the field, and selected.
fn begin_correcting(tab: BrowserTab, name: Str) {
  tab.click("Edit box")
  click_thing(tab, name)
  tab.press("ctrl+a")
}

// First, plain corrections, alone and among other changes.

test "a thing keeps its star when its name is corrected" {
  tab = open_form_of("Garlands")
  correct(tab, "Eucalyptus", "Silver eucalyptus")
  tab.click("Save")
  expect tab.texts(css("#box-22 .thing[aria-pressed=true]")) == ["Silver eucalyptus"]
  expect count(tab) == "13"
}

test "another job's stars follow a correction, go with a box, and don't pass to its namesake" {
  set_time_limit(120s)
  tab = open_form_of("Easels")
  correct(tab, "Chalkboard", "Slate")
  for label in ["Save", "Barn dance"] { tab.click(label) }
  expect starred_things(tab) == ["Festoon bulbs", "Slate", "Mirror balls"]
  expect job_counts(tab) == "Garden wedding 13, Barn dance 14"
  for label in ["Garden wedding", "Disco balls", "Remove box", "Remove"] { tab.click(label) }
  expect job_counts(tab) == "Garden wedding 13, Barn dance 8"
  tab.click("Add box to Right wall")
  tab.type("Name", "Disco balls")
  tab.type("Things inside", "Mirror balls,")
  tab.type("Where", "Stack 3, on top of Gilt mirror")
  tab.click("Save")
  expect job_counts(tab) == "Garden wedding 13, Barn dance 8" and tab.count(css(".box")) == 25
  for _ in 0..2 { tab.click("Undo") }
  expect job_counts(tab) == "Garden wedding 13, Barn dance 14"
}

test "a thing that's corrected to the name of another gives that one its stars" {
  set_time_limit(120s)
  tab = open_form_of("Easels")
  (name, to) = each(("Chalkboard", "Gold easel"), ("Gold easel", "Chalkboard"))
  click_thing(tab, name)
  tab.type("Things inside", each(to, " {to},"))
  for label in ["Save", "Barn dance"] { tab.click(label) }
  expect tab.texts(css("#box-12 .thing")) == [to]
  expect tab.texts(css("#box-12 .thing[aria-pressed=true]")) == [to]
}

test "a new thing has no star, even under the name that a starred one had" {
  set_time_limit(120s)
  tab = open_form_of("Easels")
  is_corrected = each(true, false)
  if is_corrected { correct(tab, "Chalkboard", "Slate") } else { tab.click("Remove: Chalkboard") }
  tab.type("Things inside", "Chalkboard,")
  for label in ["Save", "Barn dance"] { tab.click(label) }
  expect tab.texts(css("#box-12 .thing")).has("Chalkboard")
  expect tab.texts(css("#box-12 .thing[aria-pressed=true]"))
    == if is_corrected { ["Slate"] } else { [] }
}

type Deed = add | correct | remove

test "however she adds, corrects and removes things, each that's left has the star that it had" {
  set_time_limit(120s)
  var things = ["a", "b", "c"].map(name => Thing { name, stars: stars_of(name == "b") })
  tab = open_plan(Plan(with_things(unit_of("x"), things)))
  tab.click("x")
  tab.click("Edit box")
  at = each(0, 1)
  for name in ["First", "Second"] {
    match each(Deed.add, Deed.correct, Deed.remove) {
      :add => {
        tab.type("Things inside", "{name},")
        things.push(Thing { name })
      }
      :correct => {
        correct(tab, things[at].name, name)
        things[at].name = name
      }
      :remove => tab.click("Remove: {things.remove(at).name}")
    }
  }

  tab.click("Save")
  expect tab.texts(css("button.thing")) == things.map(thing => thing.name)
  expect tab.texts(css(".thing[aria-pressed=true]"))
    == things.filter(thing => thing.is_starred(first_job)).map(thing => thing.name)
}

test "a correction that has come to nothing gives its star to no later thing" {
  set_time_limit(120s)
  tab = open_tab("/")
  tab.click("Garlands")
  begin_correcting(tab, "Eucalyptus")
  tab.type("Things inside", each("", " ", ","))
  if each(true, false) { tab.click("Name") } else { tab.click("Remove: Ivy") }
  enter(tab, "Ferns")
  tab.click("Save")
  expect things_inside(tab).last() == "Ferns"
    and not things_inside(tab).has("Eucalyptus")
    and starred_inside(tab).is_empty()
}

// Next, corrections with odd characters, and those that are pasted.

fn add_to_sandbags(names: [Str]) -> BrowserTab {
  tab = open_form_of("Sandbags")
  for name in names { enter(tab, name) }
  tab.click("Save")
  tab
}

test "a correction with an inch mark and a comma doesn't star the thing that it begins with" {
  set_time_limit(120s)
  tab = add_to_sandbags([`90" rounds`, `90" rounds, ivroy`])
  tab.click(`Star 90" rounds, ivroy`)
  expect count(tab) == "16"
  begin_correcting(tab, `90" rounds, ivroy`)
  enter(tab, `90" rounds, ivory`)
  tab.click("Save")
  expect things_inside(tab) == ["Tent weights", `90" rounds`, `90" rounds, ivory`]
  expect starred_inside(tab) == [`90" rounds, ivory`]
  tab.click("Lifting order")
  expect tab.has_text(css(".lift"), `for 90" rounds, ivory`)
}

test "such a correction to a name that's listed gives that one another job's star" {
  set_time_limit(120s)
  tab = add_to_sandbags([`90" rounds, ivory`, `90" rounds, ivroy`])
  for label in ["Barn dance", `Star 90" rounds, ivroy`, "Garden wedding"] { tab.click(label) }
  expect job_counts(tab) == "Garden wedding 13, Barn dance 18"
  begin_correcting(tab, `90" rounds, ivroy`)
  enter(tab, `90" rounds, ivory`)
  for label in ["Save", "Barn dance"] { tab.click(label) }
  expect things_inside(tab) == ["Tent weights", `90" rounds, ivory`]
  expect starred_inside(tab) == [`90" rounds, ivory`]
  expect job_counts(tab) == "Garden wedding 13, Barn dance 18"
}

test "the first line that's pasted is the correction, and the rest are new" {
  set_time_limit(120s)
  tab = open_tab("/")
  tab.click("Garlands")
  begin_correcting(tab, "Eucalyptus")
  adds_ferns = each(false, true)
  tab.paste("Things inside", if adds_ferns { "Ivy\nFerns" } else { "Ivy\n" })
  tab.click("Save")
  expect things_inside(tab)
    == if adds_ferns { ["Olive branches", "Ivy", "Ferns"] } else { ["Olive branches", "Ivy"] }
  expect starred_inside(tab) == ["Ivy"] and count(tab) == "13"
}

type Stroke = keys(Text) | paste(Text) | home

// Each has a star of its own, so that one that strays is seen.
const neighbors: List<Thing> = [
  Thing { name: "a", stars: [3] },
  Thing { name: `a"`, stars: [4] },
  Thing { name: `a",a`, stars: [5] },
]

fn strike_and_save(tab: BrowserTab, strokes: [Stroke]) {
  for stroke in strokes {
    match stroke {
      :keys(text) => for key in text.chars {
        tab.press(if key == ' ' { "space" } else { "{key}" })
      }
      :paste(text) => tab.paste("Things inside", text)
      // In an empty field, Home would go to the list.
      :home => if not tab.value("Things inside").is_empty() { tab.press("home") }
    }
  }

  tab.click("Save")
}

// The same strokes in an empty box say which things they come to, with no help from our own code.
fn expect_stars_on_first_thing(strokes: [Stroke]) {
  held = neighbors[..1] + [Thing { name: "z", stars: [1, 2] }] + neighbors[1..]
  tab = open_plan(Plan(with_things(unit_of("x y"), held)))
  for label in ["y", "Edit box", "Things inside"] { tab.click(label) }
  strike_and_save(tab, strokes)
  tab.click("x")
  begin_correcting(tab, "z")
  tab.press("backspace")
  strike_and_save(tab, strokes)

  saved = saved_plan(tab) else panic("a plan is saved")
  [corrected, entered] = saved.unit.boxes().map(box => box.things) else panic("two boxes")
  added = entered.filter(thing => not neighbors.any(other => other.name == thing.name))
  expected = (neighbors + added).map(thing => Thing {
    ..thing,
    stars: if thing.name == entered.first()?.name { [1, 2] + thing.stars } else { thing.stars },
  })

  expect corrected
      .map(thing => Thing { ..thing, stars: thing.stars.sorted() })
      .sorted_by(thing => thing.name)
    == expected.sorted_by(thing => thing.name)
}

table Piece | text: Str {
  listed    | "a"
  old       | "z"
  fresh     | "b"
  quote     | `"`
  comma     | ","
  semicolon | ";"
  space     | " "
  wide      | "\u{a0}"
  tab       | "\t"
  line      | "\n"
  carriage  | "\r"
}

data Run { pieces: List<Piece>, is_pasted: Bool, is_at_start: Bool } where 1 <= pieces.size <= 6
type Runs = List<Run> where it.size <= 3

test "whatever she types or pastes, the stars end on the first thing that it comes to" (
  runs: Runs,
) {
  set_time_limit(120s)
  var strokes = List<Stroke>()
  for run in runs {
    text = run.pieces.map(piece => piece.text).join("")
    has_no_key = run.pieces.any(piece => piece is :wide | :tab | :line | :carriage)
    if run.is_at_start { strokes.push(:home) }
    strokes.push(if run.is_pasted or has_no_key { :paste(text) } else { :keys(text) })
  }

  expect_stars_on_first_thing(strokes)
}

const odd_corrections: List<List<Stroke>> = [
  [:paste("a\nz")],  // The list's names are as they were.
  [:paste("b\nz")],
  [:paste("z\nb")],
  [:paste("\r\n a\"\r\nb\r\n")],
  [:paste("a\",a\tb\na")],
  [:paste("\"a\",a")],
  [:paste("a\u{a0}\n")],
  [:keys("b"), :home, :paste("\u{a0}\r")],
  [:keys("a"), :paste("\",a\nb")],
  [:paste("é😀"), :paste("b;a")],
  [:keys("b"), :home, :paste("a;")],
  [:keys(", b")],
  [:keys("a"), :home, :keys(",")],
  [:keys("b"), :home, :keys("a,")],
]

test "they do for these odd corrections too" {
  set_time_limit(120s)
  expect_stars_on_first_thing(each(odd_corrections))
}

// Last, corrections while another tab changes the box.

type Change = correct_to_ivy | retype_ivy | add_ferns

test "Save keeps a thing that she has entered, though another tab has removed one of that name" {
  set_time_limit(120s)
  (tab, other) = (open_form_of("Garlands"), open_form_of("Garlands"))
  for label in ["Remove: Ivy", "Save"] { other.click(label) }
  (things, starred) = match each(Change.all) {
    :correct_to_ivy => {
      correct(tab, "Eucalyptus", "Ivy")
      ("Olive branches, Ivy", "Ivy")
    }
    :retype_ivy => {
      tab.click("Remove: Ivy")
      tab.type("Things inside", "Ivy,")
      ("Eucalyptus, Olive branches, Ivy", "Eucalyptus")
    }
    :add_ferns => {
      tab.type("Things inside", "Ferns,")
      ("Eucalyptus, Olive branches, Ferns", "Eucalyptus")
    }
  }

  tab.click("Save")
  expect tab.texts(css("#box-22 .thing")).join(", ") == things
  expect tab.texts(css("#box-22 .thing[aria-pressed=true]")) == [starred] and count(tab) == "13"
}

type Touch = type_a | paste_a | remove_first | correct_first | correct_last | click_and_escape

test "if another tab takes every thing out, Save keeps just those that she entered or corrected" {
  set_time_limit(120s)
  things = ["a", "b", "c"].map(name => Thing { name })
  tab = open_plan(Plan(with_things(unit_of("x"), things)))
  for label in ["x", "Edit box"] { tab.click(label) }
  store_plan(tab, Plan(unit_of("x")))
  var hers = Set<Text>()
  for _ in 0..2 {
    shown = form_things(tab)
    first = shown[0]
    match each(Touch.all) {
      :type_a => {
        tab.type("Things inside", "a,")
        hers.add("a")
      }
      :paste_a => {
        tab.paste("Things inside", "d\na")
        for name in ["d", "a"] { hers.add(name) }
      }
      :remove_first => tab.click("Remove: {first}")
      :correct_first => {
        name = if first == "a" { "e" } else { "a" }
        correct(tab, first, name)
        hers.add(name)
      }
      :correct_last => {
        correct(tab, shown[shown.size - 1], first)
        hers.add(first)
      }
      :click_and_escape => {
        click_thing(tab, first)
        tab.press("escape")
      }
    }
  }

  expected = form_things(tab).filter(name => hers.has(name))
  tab.click("Save")
  expect tab.texts(css("button.thing")) == expected and tab.count(css("dialog")) == 0
}

test "if two tabs correct one thing differently, both names stay, and the first saved has the star" {
  set_time_limit(120s)
  tabs = [open_form_of("Garlands"), open_form_of("Garlands")]
  for at, name in ["Silver eucalyptus", "Gum"] { correct(tabs[at], "Eucalyptus", name) }
  for tab in tabs { tab.click("Save") }
  for tab in tabs {
    expect things_inside(tab) == ["Gum", "Olive branches", "Ivy", "Silver eucalyptus"]
    expect starred_inside(tab) == ["Silver eucalyptus"] and count(tab) == "13"
  }
}

test "a thing that she clicks and enters unaltered is kept, though another tab has removed it" {
  set_time_limit(120s)
  (tab, other) = (open_form_of("Garlands"), open_form_of("Garlands"))
  for label in ["Remove: Ivy", "Save"] { other.click(label) }
  expect things_inside(other) == ["Eucalyptus", "Olive branches"]
  click_thing(tab, "Ivy")
  if each(true, false) { tab.press("enter") } else { tab.click("Name") }
  tab.click("Save")
  expect things_inside(tab) == ["Eucalyptus", "Olive branches", "Ivy"]
}
