import ./edits { edited }
import ./jobs { first_job }
import ./sketches { box_of, unit_of }

test "a name is found whichever keyboard typed it, and whichever types the search" {
  spellings: List<Text> = each(
    ["bride's", "bride’s", "BRIDE‘S"],
    [`12" "love"`, "12” “love”", `12” "Love"`],
    ["décor", "de\u{301}cor", "DÉCOR"],
    ["tea lights", "tea\u{a0}lights", "lights\u{3000}tea"],
  )
  for name in spellings {
    unit = edited(unit_of("a b"), :update_box(Box { ..box_of("a"), name }))
    for query in spellings {
      expect find(unit, first_job, query).map(hit => hit.name) == [name]
    }
  }
}

test "a blank search finds nothing" {
  expect find(unit_of("a b"), first_job, each("", " ", "\u{a0}")).is_empty()
}
