// Entering and removing things in a box's form. Correcting them is in correcting.tests.
import test_tabs { css, open_tab }
import ../testing/filling { enter, open_form_of }
import ../testing/reading { form_things, job_counts }

with test_tabs

test "the form says that a comma ends a thing, and it does" {
  tab = open_tab("/")
  tab.click("Add box to Middle")
  expect tab.has_text(css("dialog small"), "A comma also ends one.")
  tab.paste("Things inside", "Napkins, blue; 90\" rounds, ivory\nRunners\tred")
  expect form_things(tab) == ["Napkins", "blue", `90" rounds, ivory`, "Runners", "red"]
}

test "things with inch marks stay apart when they're entered as the form says" {
  tab = open_form_of("Drapes")
  enter(tab, `12" plates`)
  tab.paste("Things inside", "90\" rounds\n120\" rounds")
  tab.click("Save")
  expect tab.texts(css("#box-23 .thing"))[2..] == [`12" plates`, `90" rounds`, `120" rounds`]
}

test "a thing that's removed doesn't give its stars to one whose name was typed before" {
  set_time_limit(120s)
  tab = open_form_of("Easels")
  tab.type("Things inside", "Gold easel")
  for label in ["Remove: Chalkboard", "Save"] { tab.click(label) }
  expect job_counts(tab) == "Garden wedding 13, Barn dance 12"
}

test "a thing that two tabs both add keeps the star that the other has given it" {
  set_time_limit(120s)
  tab = open_form_of("Easels")
  other = open_form_of("Easels")
  for adding in [tab, other] { adding.type("Things inside", "Chalk,") }
  for label in ["Save", "Star Chalk"] { other.click(label) }
  tab.click("Save")
  expect tab.texts(css("#box-12 .thing[aria-pressed=true]")) == ["Chalk"]
}
