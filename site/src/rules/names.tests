test "one letter that's changed, added or dropped is a misspelling" {
  expect compare_spelling("leask", each("lesk", "leaske", "eask", "leåsk", "leasc")) == :spelling
}

test "two letters make a different name" {
  expect compare_spelling("leask", each("las", "leaskey", "peace", "")) == :different
}
