import ./sketches { holding }

test "the field's new text says whether she typed, entered things or began a correction" {
  var things = Listing(holding("a b"))
  expect things.change_to("a", none) == :refilled("a")
  expect things.change_to("x", "x") == :typed("x")
  expect things.change_to(" z", "x, b; z") == :entered(["x", "b"], " z")
  expect things.change_to("", ",") == :typed("")

  // Enter empties the field, with no typing.
  things.follow(:typed("x"))
  expect things.change_to("", none) == :entered(["x"], "")
}

test "a correction stands for what was corrected, once it's entered and then listed" {
  var things = Listing(holding("a b"))
  things.follow(:refilled("a"))
  expect not things.has_unentered_text()
  things.follow(:typed("x"))
  expect things.has_unentered_text()
  things.follow(:entered(["x", "y"], ""))
  things.follow(:relisted(["x", "y", "b"]))
  expect things.entries.map(entry => (entry.name, entry.first_names.join(" ")))
    == [("x", "a"), ("y", ""), ("b", "b")]
  expect things.entered == ["x", "y"] and not things.has_unentered_text()
}

test names_in {
  " a, b c;d\te\r\nf\n\n,"           => ["a", "b c", "d", "e", "f"]
  `"a, b", c`                        => [`"a, b"`, "c"]
  "90\" rounds, ivory; ironed\nx, y" => [`90" rounds, ivory; ironed`, "x", "y"]
  `90" rounds, 120" rounds, runners` => [`90" rounds, 120" rounds`, "runners"]
  "“a, b”"                           => ["“a", "b”"]
}
