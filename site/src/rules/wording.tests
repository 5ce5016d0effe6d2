import ./sketches { bay, spot, unit_of }

test "an instruction names the new neighbor and the new row" {
  unit = unit_of("a, b | c d e")
  expect instruction(unit, :box(spot(0, 0, 0), :into(spot(1, 0, 2)))) == "Put a under d (Row 2)."
  expect instruction(unit, :box(spot(1, 0, 0), :into(spot(1, 0, 1)))) == "Put c under d (Row 2)."
  expect instruction(unit, :stack(bay(1, 0), bay(0, 1)))
    == "Put the c stack behind the a stack (Row 1)."
}
