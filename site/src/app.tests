import test_tabs { css, open_tab }

with test_tabs

test "the sample opens with what's in the way lit up and counted" {
  tab = open_tab("/")
  expect tab.texts(css("#count")) == ["13"]
  expect tab.count(css(".corridor span")) == 13
  expect tab.is_visible("3 are heavy. With the 4 boxes for the job, that's 17 to lift.")
  expect tab.texts(css(".box[data-status=wanted] .name"))
    == ["String lights", "Table signs", "Cake table", "Garlands"]
  expect tab.texts(css(".box[data-status=in_the_way] .name")) == [
    "Chair sashes", "Paper lanterns", "Tablecloths", "Bud vases", "Silk flowers", "Pillar candles",
    "Brass lanterns", "Send-off kit", "Easels", "Coupes", "Aisle runners", "Tool chest",
    "Neon sign",
  ]
}
