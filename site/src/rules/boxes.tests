import ./sketches { holding }

test "a box takes another's things after its own, and only one that's spelled alike is merged" {
  expect holding("a b c").with_contents_of(holding("x c B a y")) == holding("a b c x B y")
  expect holding("").with_contents_of(holding("b a")) == holding("b a")
  expect holding("b a").with_contents_of(holding("")) == holding("b a")

  // Only a backup that was written by hand lists a thing twice.
  expect holding("a b a").with_contents_of(holding("c a c")) == holding("a b c")
}
