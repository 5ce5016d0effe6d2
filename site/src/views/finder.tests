import test_tabs { css, open_tab }
import ../testing/filling { add_job, enter, open_form_of }
import ../testing/reading { count, job_counts, starred_inside }

with test_tabs

const field = "Find a thing to star"

test "a search says where things are, and Enter stars the first" {
  tab = open_tab("/")
  tab.type(field, "GOLD")
  expect tab.texts(css(".hit b")) == ["Gold easel", "Gold chargers", "Gold cutlery"]
  tab.type(field, "cutlery gold")
  expect tab.texts(css(".hit small")) == ["In Gold chargers · Middle, stack 2"]
  tab.press("enter")
  expect count(tab) == "14" and tab.texts(css("#box-15 .thing")) == ["Gold cutlery"]
  expect tab.value(field) == ""
}

test "a starred thing is offered for unstarring, and a miss is explained" {
  tab = open_tab("/")
  tab.type(field, "eucal")
  tab.click(css(".hit b", text: "Unstar Eucalyptus"))
  expect count(tab) == "9"
  tab.type(field, "piano")
  expect tab.is_visible("Nothing in the unit has that name.")
}

test "a thing is found with the curly apostrophe that a phone types" {
  tab = open_tab("/")
  tab.type(field, "shepherd’s")
  expect tab.texts(css(".hit b")) == ["Shepherd's hooks"]
}

test "a search tells feet from inches, though two jobs' names don't" {
  set_time_limit(120s)
  tab = open_form_of("Sandbags")
  for name in ["6' runners", `6" candles`] { enter(tab, name) }
  tab.click("Save")
  for query in ["6'", "6’", `6"`, "6”"] {
    tab.type(field, query)
    expect tab.texts(css(".hit b"))
      == [if query is "6'" | "6’" { "6' runners" } else { `6" candles` }]
  }

  tab.type(field, "")
  for name in ["6' arch", `6" arch`] { add_job(tab, name) }
  expect tab.has_text(css(".toast"), "There's already a job called “6' arch”.")
  expect job_counts(tab) == "Garden wedding 13, Barn dance 14, 6' arch 0"
}

test "a search lists the first 50 matches, and a closer one finds the rest" {
  set_time_limit(120s)
  pegs = List.filled_by(55, n => "Peg {n + 1}")
  tab = open_form_of("Sandbags")
  tab.paste("Things inside", pegs.join("\n"))
  tab.click("Save")
  tab.type(field, "peg")
  expect tab.texts(css(".hit b")) == pegs[..50]
  tab.type(field, "peg 55")
  expect tab.texts(css(".hit b")) == ["Peg 55"]
  tab.press("enter")
  expect count(tab) == "16" and starred_inside(tab) == ["Peg 55"]
}
