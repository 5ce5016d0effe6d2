import test_tabs { css, open_tab }

with test_tabs

test "the lifting order stops at each row's last wanted box" {
  tab = open_tab("/")
  tab.click("Lifting order")
  expect tab.count(css(".lift")) == 17
  expect tab.texts(css(".lifts[aria-label=Middle] .what")) == [
    "Send-off kit",
    "Table signs for Table numbers",
    "Easels",
    "Cake table for Glass cake stand",
  ]
  expect tab.texts(css(".lifts[aria-label=Middle] .where"))
    == ["Corridor", "Van", "Corridor", "Van"]
}

test "it begins with any moves that it takes for granted" {
  tab = open_tab("/")
  tab.click("Move the Coupes stack back")
  tab.click("Lifting order")
  expect tab.has_text(
    css("dialog"),
    "Put the Coupes stack behind the Neon sign stack (Right wall).",
  )
  expect tab.count(css(".lift")) == 14
}
