fn holding(names: Str) -> Box {
  Box { id: 1, name: "Drapes", things: names.words().list().map(name => Thing { name }) }
}

test "a form adds and removes just the things that she did, whatever another tab has done" {
  expect holding("a c x z").revised(holding("a b c"), holding("a b y z"), ["y", "z"])
    == holding("a y z x")
  expect holding("x").revised(holding("a b"), holding("a b"), ["b", "y"]) == holding("b x")
}

test "a field that she left alone keeps the other tab's value, and one that she changed is hers" {
  opened = holding("")
  theirs = Box { ..opened, name: "Swags", kind: :fabric, is_heavy: true }
  expect theirs.revised(opened, opened, []) == theirs
  expect theirs.revised(opened, Box { ..opened, name: "Voile" }, [])
    == Box { ..theirs, name: "Voile" }
}

test "a box takes another's things after its own, and only one that's spelled alike is merged" {
  expect holding("a b c").with_contents_of(holding("x c B a y")) == holding("a b c x B y")
  expect holding("").with_contents_of(holding("b a")) == holding("b a")
  expect holding("b a").with_contents_of(holding("")) == holding("b a")

  // Only a backup that was written by hand lists a thing twice.
  expect holding("a b a").with_contents_of(holding("c a c")) == holding("a b c")
}

test names_in {
  " a, b c;d\te\r\nf\n\n,"           => ["a", "b c", "d", "e", "f"]
  `"a, b", c`                        => [`"a, b"`, "c"]
  "90\" rounds, ivory; ironed\nx, y" => [`90" rounds, ivory; ironed`, "x", "y"]
  `90" rounds, 120" rounds, runners` => [`90" rounds, 120" rounds`, "runners"]
  "“a, b”"                           => ["“a", "b”"]
}
