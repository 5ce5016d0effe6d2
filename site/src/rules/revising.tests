import ./sketches { holding }

test "a form adds and removes just the things that she did, whatever another tab has done" {
  expect revised(holding("a c x z"), holding("a b c"), holding("a b y z"), ["y", "z"])
    == holding("a y z x")
  expect revised(holding("x"), holding("a b"), holding("a b"), ["b", "y"]) == holding("b x")
}

test "a field that she left alone keeps the other tab's value, and one that she changed is hers" {
  opened = holding("")
  theirs = Box { ..opened, name: "Swags", kind: :fabric, is_heavy: true }
  expect revised(theirs, opened, opened, []) == theirs
  expect revised(theirs, opened, Box { ..opened, name: "Voile" }, [])
    == Box { ..theirs, name: "Voile" }
}
