import test_tabs { css, open_tab }
import ../testing/reading { count, lit }

with test_tabs

test "starring a box lights up what's above it and in front of it" {
  tab = open_tab("/")
  tab.click("Clear the stars")
  expect count(tab) == "0" and lit(tab, "in_the_way").is_empty() and lit(tab, "wanted").is_empty()
  expect tab.is_visible("Star a box, or a thing inside one, to see what's in its way.")
  tab.click("Star Napkins")
  expect lit(tab, "in_the_way") == ["Send-off kit", "Table signs", "Easels", "Cake table"]
  expect tab.is_visible("Nothing heavy. With the 1 box for the job, that's 5 to lift.")

  // Those four block this one too, and still count once.
  tab.click("Star Winter wreaths")
  expect count(tab) == "5"
  expect tab.is_visible("1 is heavy. With the 2 boxes for the job, that's 7 to lift.")
}

test "a box is wanted for as long as a thing in it is starred" {
  tab = open_tab("/")
  expect tab.texts(css("#box-8 .thing")) == ["Fairy lights", "Extension cords"]
  tab.click("String lights")
  expect tab.texts(css("#box-8 .thing")) == ["Fairy lights", "Festoon bulbs", "Extension cords"]
  tab.click("Star Fairy lights")
  expect count(tab) == "13"
  tab.click("Star Extension cords")
  expect count(tab) == "6"
  tab.click("Star Festoon bulbs")
  expect count(tab) == "13"
}

test "taking a box's star away takes its things' stars too" {
  tab = open_tab("/")
  tab.click("Star String lights")
  expect count(tab) == "6" and tab.count(css("#box-8 .thing")) == 0
}

test "a box that loses its star keeps its things and its marks" {
  tab = open_tab("/")
  tab.click(each("Star Cake table", "Clear the stars"))
  tab.click("Cake table")
  expect not lit(tab, "wanted").has("Cake table")
  expect tab.texts(css("#box-13 :is(.emoji, .mark, .thing)"))
    == ["🍰", "Fragile", "Glass cake stand", "Cake knife"]
}
