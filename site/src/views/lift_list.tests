import test_tabs { css, open_tab }

with test_tabs

test "the lifting order stops at each row's last wanted box" {
  tab = open_tab("/")
  tab.click("Lifting order")
  expect tab.count(css(".lift")) == 17
  expect tab.texts(css(".lifts[aria-label=Middle] .what")) == [
    "Send-off kit",
    "Table signs for Table numbers",
    "Easels",
    "Cake table for Glass cake stand",
  ]
  expect tab.texts(css(".lifts[aria-label=Middle] .where"))
    == ["Corridor", "Van", "Corridor", "Van"]
}

test "it begins with any moves that it takes for granted" {
  tab = open_tab("/")
  tab.click("Move the Coupes stack back")
  tab.click("Lifting order")
  expect tab.has_text(
    css("dialog"),
    "Put the Coupes stack behind the Neon sign stack (Right wall).",
  )
  expect tab.count(css(".lift")) == 14
}

test "it's printed without the page behind it, which prints once it's closed" {
  tab = open_tab("/")
  tab.click("Lifting order")
  tab.set_printing(true)
  parts = [".page > header", ".page > main", ".tally", ".tip"].map(part => css(part))
  expect parts.filter(part => tab.is_visible(part)) == [] and tab.count(css(".lift")) == 17
  tab.press("escape")
  expect parts.all(part => tab.is_visible(part))
}

test "each sheet has Close, which records nothing" {
  set_time_limit(120s)
  tab = open_tab("/")
  tab.click(each("Lifting order", "Load back"))
  expect tab.texts(css("dialog header button")) == ["Print", "Close"]
  tab.click("Close")
  expect tab.count(css("dialog")) == 0 and tab.stored(:local, "plan") is none
}
