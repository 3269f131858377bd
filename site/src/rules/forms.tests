expect tidy("\u{feff} 9\u{a0} Dune\tEnd\n") == "9 Dune End"

test "a name that's been tidied is still a name, and is tidy" (name: Name) {
  expect Name.of(tidy(name)) is not none and tidy(tidy(name)) == tidy(name)
}
