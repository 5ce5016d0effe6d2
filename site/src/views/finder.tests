import test_tabs { css, open_tab }
import ../testing/reading { count }

with test_tabs

const field = "Find a thing to star"

test "a search says where things are, and Enter stars the first" {
  tab = open_tab("/")
  tab.type(field, "GOLD")
  expect tab.texts(css(".hit b")) == ["Gold easel", "Gold chargers", "Gold cutlery"]
  tab.type(field, "cutlery gold")
  expect tab.texts(css(".hit small")) == ["In Gold chargers · Middle, stack 2"]
  tab.press("enter")
  expect count(tab) == "14" and tab.texts(css("#box-15 .thing")) == ["Gold cutlery"]
  expect tab.value(field) == ""
}

test "a starred thing is offered for unstarring, and a miss is explained" {
  tab = open_tab("/")
  tab.type(field, "eucal")
  tab.click(css(".hit b", text: "Unstar Eucalyptus"))
  expect count(tab) == "9"
  tab.type(field, "piano")
  expect tab.is_visible("Nothing in the unit has that name.")
}

test "a thing is found with the curly apostrophe that a phone types" {
  tab = open_tab("/")
  tab.type(field, "shepherd’s")
  expect tab.texts(css(".hit b")) == ["Shepherd's hooks"]
}
