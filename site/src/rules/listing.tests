test names_in {
  " a, b c;d\te\r\nf\n\n,"           => ["a", "b c", "d", "e", "f"]
  `"a, b", c`                        => [`"a, b"`, "c"]
  "90\" rounds, ivory; ironed\nx, y" => [`90" rounds, ivory; ironed`, "x", "y"]
  `90" rounds, 120" rounds, runners` => [`90" rounds, 120" rounds`, "runners"]
  "“a, b”"                           => ["“a", "b”"]
}
