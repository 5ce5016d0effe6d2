const anvil = Box { id: 1, name: "Anvil", is_heavy: true }
const towels = Box { id: 2, name: "Towels" }
const flutes = Box { id: 3, name: "Flutes", is_fragile: true }
const mirror = Box { id: 4, name: "Mirror", is_heavy: true, is_fragile: true }

test "a fragile box may sit on a heavy one" {
  stack = Stack([flutes, towels, anvil])
  expect stack.top() == flutes and stack.bottom() == anvil
}

test "a heavy box may not be anywhere above a fragile one" {
  expect Stack([anvil, flutes]) fails Crush { .. }
  expect find_crush([anvil, towels, flutes]) == Crush { heavy: anvil, fragile: flutes }
}

test "a box that's both heavy and fragile doesn't crush itself" {
  expect Stack([flutes, mirror, anvil]).boxes.size == 3
  expect Stack([mirror, Box { ..mirror, id: 5 }]) fails Crush { .. }
}

test "a saved stack that breaks the rule can't be read" {
  expect json.try_decode<Stack>(`{"boxes":` + json.encode([flutes, anvil].list()) + "}") is not none
  expect json.try_decode<Stack>(`{"boxes":` + json.encode([anvil, flutes].list()) + "}") is none
}
