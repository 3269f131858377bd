import ./samples { census_of, form }

fn three_rows() -> Census {
  census_of(["Ann", "Bea", "Cat"].map(name => form(name, "1990-01-02", "Home")))
}

fn notes(desk: Desk) -> List<Text> { desk.census.forms.map(each => each.note) }

test "a bulk edit changes the given rows, and is one step to undo and redo" {
  var desk = Desk(three_rows())
  desk.edit_all([2, 0], :note("Check"))
  expect notes(desk) == ["Check", "", "Check"]
  desk.undo()
  expect desk.census == three_rows() and not desk.history.can_undo()
  desk.redo()
  expect notes(desk) == ["Check", "", "Check"]
}

test "an edit that is made twice is undone at once" {
  var desk = Desk(three_rows())
  desk.edit_all([1], :note("Check"))
  desk.edit_all([1], :note("Check"))
  desk.undo()
  expect desk.census == three_rows()
}

test "undo goes back a hundred steps, and redo comes forward through them all" {
  var desk = Desk(three_rows())
  for step in 0..=100 { desk.edit_all([0], :note("{step}")) }
  for step in reverse 0..100 {
    desk.undo()
    expect notes(desk)[0] == "{step}"
  }

  expect not desk.history.can_undo()
  for step in 1..=100 {
    desk.redo()
    expect notes(desk)[0] == "{step}"
  }
}

test "corrections and verdicts are undone in order" {
  var desk = Desk(three_rows())
  _ = desk.correct([(1, form("Beatrice", "", "Away"))], Set.of([0, 1, 2]))
  desk.decide([(Pair { a: 0, b: 1 }, :counts_at(:b))])
  expect not desk.census.people.counts(0)
  desk.undo()
  expect desk.census.people.counts(0) and desk.census.forms[1].name == "Beatrice"
  desk.undo()
  expect desk.census == three_rows()
}

test "a correction keeps the verdicts, and the last one for a row wins" {
  var desk = Desk(three_rows())
  desk.decide([(Pair { a: 0, b: 1 }, :counts_at(:b)), (Pair { a: 1, b: 2 }, :two_people)])
  _ = desk.correct(
    [(0, form("Anna", "", "Away")), (2, form("Kit", "", "Home")), (0, form("Anne", "", "Away"))],
    Set.of([0, 1, 2]),
  )
  expect desk.census.forms.map(each => each.name) == ["Anne", "Bea", "Kit"]
  expect desk.census.people.persons.leaders == [1, 1, 2]
  expect desk.census.people.verdict(Pair { a: 1, b: 2 }) == :two_people
}
