// Every job's stars follow what's corrected, leave with what's removed, and skip what's added.
import test_tabs { BrowserTab, css, open_tab }
import ../testing/reading { job_counts, starred_things }

with test_tabs

fn open_easels() -> BrowserTab {
  tab = open_tab("/")
  for label in ["Easels", "Edit box"] { tab.click(label) }
  tab
}

fn correct(tab: BrowserTab, name: Str, to: Str) {
  tab.click(css("dialog *", text: name))
  tab.type("Things inside", to)
  tab.press("enter")
}

test "another job's stars follow a correction, go with a box, and don't pass to its namesake" {
  set_time_limit(120s)
  tab = open_easels()
  correct(tab, "Chalkboard", "Slate")
  for label in ["Save", "Barn dance"] { tab.click(label) }
  expect starred_things(tab) == ["Festoon bulbs", "Slate", "Mirror balls"]
  expect job_counts(tab) == "Garden wedding 13, Barn dance 14"
  for label in ["Garden wedding", "Disco balls", "Remove box", "Remove"] { tab.click(label) }
  expect job_counts(tab) == "Garden wedding 13, Barn dance 8"
  tab.click("Add box to Right wall")
  tab.type("Name", "Disco balls")
  tab.type("Things inside", "Mirror balls,")
  tab.type("Where", "Stack 3, on top of Gilt mirror")
  tab.click("Save")
  expect job_counts(tab) == "Garden wedding 13, Barn dance 8" and tab.count(css(".box")) == 25
  for _ in 0..2 { tab.click("Undo") }
  expect job_counts(tab) == "Garden wedding 13, Barn dance 14"
}

test "a box that's renamed keeps another job's star" {
  set_time_limit(120s)
  tab = open_tab("/")
  for label in ["Brass lanterns", "Edit box"] { tab.click(label) }
  tab.type("Name", "Lamps")
  tab.click("Save")
  expect job_counts(tab) == "Garden wedding 13, Barn dance 14"
}

test "a new thing has no star, even under the name that a starred one had" {
  set_time_limit(120s)
  tab = open_easels()
  is_corrected = each(true, false)
  if is_corrected { correct(tab, "Chalkboard", "Slate") } else { tab.click("Remove: Chalkboard") }
  tab.type("Things inside", "Chalkboard,")
  for label in ["Save", "Barn dance"] { tab.click(label) }
  expect tab.texts(css("#box-12 .thing")).has("Chalkboard")
  expect tab.texts(css("#box-12 .thing[aria-pressed=true]"))
    == if is_corrected { ["Slate"] } else { [] }
}

test "a thing that two tabs both add keeps the star that the other has given it" {
  set_time_limit(120s)
  tab = open_easels()
  other = open_easels()
  for adding in [tab, other] { adding.type("Things inside", "Chalk,") }
  for label in ["Save", "Star Chalk"] { other.click(label) }
  tab.click("Save")
  expect tab.texts(css("#box-12 .thing[aria-pressed=true]")) == ["Chalk"]
}

test "a thing that's corrected to the name of another gives that one its stars" {
  set_time_limit(120s)
  tab = open_easels()
  (name, to) = each(("Chalkboard", "Gold easel"), ("Gold easel", "Chalkboard"))
  tab.click(css("dialog *", text: name))
  tab.type("Things inside", each(to, " {to},"))
  for label in ["Save", "Barn dance"] { tab.click(label) }
  expect tab.texts(css("#box-12 .thing")) == [to]
  expect tab.texts(css("#box-12 .thing[aria-pressed=true]")) == [to]
}

test "a thing that's removed doesn't give its stars to one whose name was typed before" {
  set_time_limit(120s)
  tab = open_easels()
  tab.type("Things inside", "Gold easel")
  for label in ["Remove: Chalkboard", "Save"] { tab.click(label) }
  expect job_counts(tab) == "Garden wedding 13, Barn dance 12"
}
