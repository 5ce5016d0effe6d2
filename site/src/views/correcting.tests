// A corrected thing's stars end on what it was corrected to, and on nothing else.
import test_tabs { BrowserTab, css, open_tab }
import ../reading { count, job_counts }

with test_tabs

fn things(tab: BrowserTab) -> List<Text> { tab.texts(css(".box:has(.tools) .thing")) }

fn starred(tab: BrowserTab) -> List<Text> {
  tab.texts(css(".box:has(.tools) .thing[aria-pressed=true]"))
}

fn enter(tab: BrowserTab, text: Str) {
  tab.type("Things inside", text)
  tab.press("enter")
}

// Its name is then in the field, and selected.
fn begin_correcting(tab: BrowserTab, name: Str) {
  tab.click("Edit box")
  tab.click(css("dialog *", text: name))
  tab.press("ctrl+a")
}

fn add_to_sandbags(names: [Str]) -> BrowserTab {
  tab = open_tab("/")
  for label in ["Sandbags", "Edit box"] { tab.click(label) }
  for name in names { enter(tab, name) }
  tab.click("Save")
  tab
}

test "a correction with an inch mark and a comma doesn't star the thing that it begins with" {
  set_time_limit(120s)
  tab = add_to_sandbags([`90" rounds`, `90" rounds, ivroy`])
  tab.click(`Star 90" rounds, ivroy`)
  expect count(tab) == "16"
  begin_correcting(tab, `90" rounds, ivroy`)
  enter(tab, `90" rounds, ivory`)
  tab.click("Save")
  expect things(tab) == ["Tent weights", `90" rounds`, `90" rounds, ivory`]
  expect starred(tab) == [`90" rounds, ivory`]
  tab.click("Lifting order")
  expect tab.has_text(css(".lift"), `for 90" rounds, ivory`)
}

test "such a correction to a name that's listed gives that one another job's star" {
  set_time_limit(120s)
  tab = add_to_sandbags([`90" rounds, ivory`, `90" rounds, ivroy`])
  for label in ["Barn dance", `Star 90" rounds, ivroy`, "Garden wedding"] { tab.click(label) }
  expect job_counts(tab) == "Garden wedding 13, Barn dance 18"
  begin_correcting(tab, `90" rounds, ivroy`)
  enter(tab, `90" rounds, ivory`)
  for label in ["Save", "Barn dance"] { tab.click(label) }
  expect things(tab) == ["Tent weights", `90" rounds, ivory`]
  expect starred(tab) == [`90" rounds, ivory`]
  expect job_counts(tab) == "Garden wedding 13, Barn dance 18"
}

test "the first line that's pasted is the correction, and the rest are new" {
  set_time_limit(120s)
  tab = open_tab("/")
  tab.click("Garlands")
  begin_correcting(tab, "Eucalyptus")
  adds_ferns = each(false, true)
  tab.paste("Things inside", if adds_ferns { "Ivy\nFerns" } else { "Ivy\n" })
  tab.click("Save")
  expect things(tab)
    == if adds_ferns { ["Olive branches", "Ivy", "Ferns"] } else { ["Olive branches", "Ivy"] }
  expect starred(tab) == ["Ivy"] and count(tab) == "13"
}
