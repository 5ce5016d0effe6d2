import test_tabs { BrowserTab, css, open_tab }
import ../rules/boxes { Thing }
import ../rules/edits { edited }
import ../rules/jobs { first_job }
import ../rules/plans { Plan }
import ../rules/sketches { stars_of, unit_of, with_things }
import ../testing/opening { open_plan, store_plan }
import ../testing/reading { count, refusals, row }

with test_tabs

test "a new box goes where it's told, with even the last thing that was typed" {
  tab = open_tab("/")
  tab.click("Add box to Middle")
  tab.type("Name", "  ")
  expect tab.is_disabled("Save")
  tab.type("Name", " Parasols ")
  tab.type("Where", "Stack 1, on top of Send-off kit")
  tab.click("Flowers")
  tab.type("Things inside", "Lace, Paper")
  tab.click("Save")
  expect row(tab, "Middle").starts_with("Parasols, Send-off kit, ") and count(tab) == "14"
  tab.click("Parasols")
  expect tab.texts(css("#box-26 :is(.emoji, .thing)")) == ["🌸", "Lace", "Paper"]
}

test "a heavy box can't be added on a fragile one, and the form stays filled in" {
  tab = open_tab("/")
  tab.click("Add box to Right wall")
  tab.type("Name", "Urns")
  tab.click("Heavy")
  tab.click("Save")
  expect tab.has_text(css(".toast"), "“Urns” is heavy, so it can't be above “Gilt mirror”")
  tab.type("Where", "A new stack at the back")
  tab.click("Save")
  expect row(tab, "Right wall").ends_with("Gilt mirror | Urns") and refusals(tab) == 0
}

test "a box under a heavy one can't be marked fragile, and Cancel forgets the attempt" {
  tab = open_tab("/")
  tab.click("Paper lanterns")
  tab.click("Move down")
  tab.click("Edit box")
  tab.click("Fragile")
  tab.click("Save")
  expect refusals(tab) == 1
  tab.click("Cancel")
  tab.click("Edit box")
  expect not tab.is_checked("Fragile")
}

test "an edited box keeps its stars" {
  tab = open_tab("/")
  tab.click("Garlands")
  tab.click("Edit box")
  tab.type("Name", "Greens")
  tab.type("Things inside", "Ferns,")
  tab.click("Save")
  expect tab.texts(css("#box-22 .thing")) == ["Eucalyptus", "Olive branches", "Ivy", "Ferns"]
  expect count(tab) == "13" and row(tab, "Right wall").contains("Neon sign, Greens, Drapes")
}

test "a removed box comes back with Undo, and so do the moves that it ended" {
  tab = open_tab("/")
  tab.click("Garlands")
  tab.click("Move up")
  tab.click("Remove box")
  tab.click("Remove")
  expect count(tab) == "9" and tab.count(css(".box")) == 24
  expect not tab.is_visible("Trying 1 move")
  tab.click("Undo")
  expect count(tab) == "12" and tab.is_visible("Trying 1 move")
}

test "the form closes for good if another tab removes its box" {
  tab = open_tab("/")
  other = open_tab("/")
  tab.click("Drapes")
  tab.click("Edit box")
  other.click("Drapes")
  other.click("Remove box")
  other.click("Remove")
  other.click("Undo")
  expect tab.count(css("dialog")) == 0
}

test "saving a form that wasn't touched changes nothing" {
  tab = open_tab("/")
  tab.click("Gilt mirror")
  tab.click("Edit box")
  tab.click("Save")
  expect tab.texts(css("#box-25 .mark")) == ["Heavy", "Fragile"] and tab.is_disabled("Undo")
}

test "Remove spares a new box that another tab has given the same id" {
  set_time_limit(120s)
  tab = open_tab("/")
  other = open_tab("/")
  for asking in [tab, other] {
    asking.click("Gilt mirror")
    asking.click("Remove box")
  }

  other.click("Remove")
  other.click("Add box to Middle")
  other.type("Name", "Urns")
  other.click("Save")
  tab.click("Remove")
  expect tab.texts(css("#box-25 .name")) == ["Urns"]
  expect tab.has_text(css(".toast"), "Another tab has altered or removed “Gilt mirror”.")
}

test "saving a form keeps the mark and the thing that another tab gave the box meanwhile" {
  set_time_limit(120s)
  tab = open_tab("/")
  other = open_tab("/")
  for editing in [tab, other] {
    editing.click("Drapes")
    editing.click("Edit box")
  }

  other.click("Fragile")
  other.type("Things inside", "Hooks,")
  other.click("Save")
  tab.type("Name", "Curtains")
  tab.click("Save")
  expect tab.texts(css("#box-23 :is(.name, .mark, .thing)"))
    == ["Curtains", "Fragile", "White chiffon", "Tiebacks", "Hooks"]
}

test "two tabs can each add a box at the same time" {
  set_time_limit(120s)
  tabs = [open_tab("/"), open_tab("/")]
  for number, tab in tabs {
    tab.click("Add box to Middle")
    tab.type("Name", "Urn {number}")
  }

  for tab in tabs { tab.click("Save") }
  for tab in tabs {
    expect row(tab, "Middle").ends_with("| Urn 1, Urn 0, Winter wreaths, Sandbags")
  }
}

fn correct(tab: BrowserTab, name: Str, to: Str) {
  tab.click(css("dialog *", text: name))
  tab.type("Things inside", to)
  tab.press("enter")
}

test "a thing keeps its star when its name is corrected" {
  tab = open_tab("/")
  tab.click("Garlands")
  tab.click("Edit box")
  correct(tab, "Eucalyptus", "Silver eucalyptus")
  tab.click("Save")
  expect tab.texts(css("#box-22 .thing[aria-pressed=true]")) == ["Silver eucalyptus"]
  expect count(tab) == "13"
}

type Deed = add | correct | remove

test "however she adds, corrects and removes things, each that's left has the star that it had" {
  set_time_limit(120s)
  var things = ["a", "b", "c"].map(name => Thing { name, stars: stars_of(name == "b") })
  tab = open_plan(Plan(with_things(unit_of("x"), things)))
  tab.click("x")
  tab.click("Edit box")
  at = each(0, 1)
  for name in ["First", "Second"] {
    match each(Deed.add, Deed.correct, Deed.remove) {
      :add => {
        tab.type("Things inside", "{name},")
        things.push(Thing { name })
      }
      :correct => {
        correct(tab, things[at].name, name)
        things[at].name = name
      }
      :remove => tab.click("Remove: {things.remove(at).name}")
    }
  }

  tab.click("Save")
  expect tab.texts(css("button.thing")) == things.map(thing => thing.name)
  expect tab.texts(css(".thing[aria-pressed=true]"))
    == things.filter(thing => thing.is_starred(first_job)).map(thing => thing.name)
}

// She's renaming her only box, which has the id of the sample's Chair sashes.
fn begin_renaming_urns() -> BrowserTab {
  unit =
    edited(unit_of(""), :add_box(Box { id: 1, name: "Urns" }, :floor(Bay { row: 0, depth: 0 })))
  tab = open_plan(Plan(unit))
  tab.click("Urns")
  tab.click("Edit box")
  tab.type("Name", "Stone urns")
  tab
}

test "a form isn't saved onto a box of the unit that another tab has loaded" {
  set_time_limit(120s)
  tab = begin_renaming_urns()
  other = open_tab("/")
  for label in ["My unit", "Load the sample", "Replace"] { other.click(label) }
  tab.click("Save")
  expect row(other, "Left wall").starts_with("Chair sashes, ")
}

test "whatever gives a form's id to a box of another name, that box changes only on a yes" {
  set_time_limit(120s)
  tab = begin_renaming_urns()
  theirs = tab.stored(:local, "plan")?.replace("Urns", "Vases")
  is_heard = each(true, false)
  tab.store(:local, "plan", theirs, is_heard: is_heard)
  if not is_heard { tab.click("Save") }
  tab.click("Save")
  expect tab.stored(:local, "plan") == theirs
  if each(true, false) {
    tab.click("Save to it")
    expect row(tab, "Row 1") == "Stone urns"
  } else {
    tab.press("escape")
    expect tab.stored(:local, "plan") == theirs and tab.value("Name") == "Stone urns"
  }
}

test "things with inch marks stay apart when they're entered as the form says" {
  tab = open_tab("/")
  tab.click("Drapes")
  tab.click("Edit box")
  tab.type("Things inside", `12" plates`)
  tab.press("enter")
  tab.paste("Things inside", "90\" rounds\n120\" rounds")
  tab.click("Save")
  expect tab.texts(css("#box-23 .thing"))[2..] == [`12" plates`, `90" rounds`, `120" rounds`]
}

type Change = correct_to_ivy | retype_ivy | add_ferns

test "Save keeps a thing that she has entered, though another tab has removed one of that name" {
  set_time_limit(120s)
  tab = open_tab("/")
  other = open_tab("/")
  for editing in [tab, other] {
    for label in ["Garlands", "Edit box"] { editing.click(label) }
  }

  for label in ["Remove: Ivy", "Save"] { other.click(label) }
  (things, starred) = match each(Change.all) {
    :correct_to_ivy => {
      correct(tab, "Eucalyptus", "Ivy")
      ("Olive branches, Ivy", "Ivy")
    }
    :retype_ivy => {
      tab.click("Remove: Ivy")
      tab.type("Things inside", "Ivy,")
      ("Eucalyptus, Olive branches, Ivy", "Eucalyptus")
    }
    :add_ferns => {
      tab.type("Things inside", "Ferns,")
      ("Eucalyptus, Olive branches, Ferns", "Eucalyptus")
    }
  }

  tab.click("Save")
  expect tab.texts(css("#box-22 .thing")).join(", ") == things
  expect tab.texts(css("#box-22 .thing[aria-pressed=true]")) == [starred] and count(tab) == "13"
}

type Touch = type_a | paste_a | remove_first | correct_first | correct_last | click_and_escape

test "if another tab takes every thing out, Save keeps just those that she entered or corrected" {
  set_time_limit(120s)
  things = ["a", "b", "c"].map(name => Thing { name })
  tab = open_plan(Plan(with_things(unit_of("x"), things)))
  for label in ["x", "Edit box"] { tab.click(label) }
  store_plan(tab, Plan(unit_of("x")))
  var hers = Set<Text>()
  for _ in 0..2 {
    shown = listed(tab)
    first = shown[0]
    match each(Touch.all) {
      :type_a => {
        tab.type("Things inside", "a,")
        hers.add("a")
      }
      :paste_a => {
        tab.paste("Things inside", "d\na")
        for name in ["d", "a"] { hers.add(name) }
      }
      :remove_first => tab.click("Remove: {first}")
      :correct_first => {
        name = if first == "a" { "e" } else { "a" }
        correct(tab, first, name)
        hers.add(name)
      }
      :correct_last => {
        correct(tab, shown[shown.size - 1], first)
        hers.add(first)
      }
      :click_and_escape => {
        tab.click(css("dialog *", text: first))
        tab.press("escape")
      }
    }
  }

  expected = listed(tab).filter(name => hers.has(name))
  tab.click("Save")
  expect tab.texts(css("button.thing")) == expected and tab.count(css("dialog")) == 0
}

fn listed(tab: BrowserTab) -> List<Text> {
  tab.texts(css(".chip")).map(chip => chip.replace("×", "").trim())
}

test "the form says that a comma ends a thing, and it does" {
  tab = open_tab("/")
  tab.click("Add box to Middle")
  expect tab.has_text(css("dialog small"), "A comma also ends one.")
  tab.paste("Things inside", "Napkins, blue; 90\" rounds, ivory\nRunners\tred")
  expect listed(tab) == ["Napkins", "blue", `90" rounds, ivory`, "Runners", "red"]
}
