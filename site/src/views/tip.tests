import test_tabs { css, open_tab }
import ../testing/reading { count }

test "each tip gives the count that it promises" with test_tabs {
  tab = open_tab("/")
  expect tab.is_visible("Put String lights on top of Chair sashes (Left wall).")
  expect tab.is_visible("Get it down to 6")
  while tab.is_visible("Try it") {
    promise = tab.texts(css(".tip h2"))
    tab.click("Try it")
    expect promise == ["Get it down to {count(tab)}"]
  }

  expect count(tab) == "0" and tab.is_visible("Nothing blocks the 4 boxes for the job.")
}
