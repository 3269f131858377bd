import ../rules/forms { District }

test "an island has a few thousand rows, in every district" {
  forms = returns(first_seed).forms
  expect 2500 <= forms.size <= 3500
  expect District.all.all(district => forms.count(form => form.district == district) > 200)
}

test "a seed always gives the same island" {
  expect returns(7) == returns(7) and returns(7) != returns(8)
}
