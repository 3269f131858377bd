fn counted(people: People) -> List<Size> {
  List.filled_by(people.size(), row => Size(row)).filter(row => people.counts(row))
}

test "a person counts at the row that was picked, and a verdict can be changed" {
  var people = People(3)
  pair = Pair { a: 0, b: 2 }
  people.decide(pair, :counts_at(:b))
  expect counted(people) == [1, 2]
  people.decide(pair, :counts_at(:a))
  expect counted(people) == [0, 1]
  people.decide(pair, :two_people)
  expect counted(people) == [0, 1, 2] and people.verdict(pair) == :two_people
  people.decide(pair, :undecided)
  expect people == People(3)
}

test "someone on three forms counts once" {
  var people = People(3)
  people.decide(Pair { a: 0, b: 1 }, :counts_at(:a))
  third = people.restate(Pair { a: 1, b: 2 })
  expect third == Pair { a: 0, b: 2 }
  people.decide(third, :counts_at(:b))
  expect counted(people) == [2]
  expect people.home(1) == 2
}

test "a row that counts again takes back the visitors that it came with" {
  var people = People(3)
  people.decide(Pair { a: 0, b: 1 }, :counts_at(:a))
  people.decide(Pair { a: 0, b: 2 }, :counts_at(:b))
  people.decide(Pair { a: 0, b: 2 }, each(Verdict.undecided, :two_people))
  expect people.persons.leaders == [0, 0, 2]
}

test "a visitor who has since been settled by themselves doesn't go back with the others" {
  var people = People(3)
  people.decide(Pair { a: 0, b: 1 }, :counts_at(:a))
  people.decide(Pair { a: 0, b: 2 }, :counts_at(:b))
  people.decide(Pair { a: 1, b: 2 }, :undecided)
  expect people.persons.leaders == [2, 1, 2]
  people.decide(Pair { a: 1, b: 2 }, :counts_at(:b))
  people.decide(Pair { a: 0, b: 2 }, :undecided)
  expect people.persons.leaders == [0, 2, 2]
}

test "a chain of verdicts can be taken back from its middle" {
  var people = People(4)
  for row in 0..3 { people.decide(Pair { a: row, b: row + 1 }, :counts_at(:b)) }
  people.decide(Pair { a: 1, b: 3 }, :undecided)
  expect people.persons.leaders == [1, 1, 3, 3]
  people.decide(Pair { a: 2, b: 3 }, :undecided)
  expect people.persons.leaders == [1, 1, 2, 3]
}

test "a stranger to one of a person's rows is a stranger to them all" {
  var people = People(3)
  people.decide(Pair { a: 1, b: 2 }, :two_people)
  people.decide(Pair { a: 0, b: 1 }, :counts_at(:a))
  expect people.verdict(Pair { a: 0, b: 2 }) == :two_people
}

test "saved decisions that would count someone nowhere are refused" {
  saved = `{"persons":{"leaders":LEADERS},"strangers":[]}`
  expect json.try_decode<People>(saved.replace("LEADERS", "[1,1]")) is not none
  expect json.try_decode<People>(saved.replace("LEADERS", "[1,0]")) is none
}

test "saved decisions in which a row follows somebody else are refused" {
  saved = `{"persons":{"leaders":LEADERS},"strangers":[],"followers":[{"row":1,"visitor":0}]}`
  expect json.try_decode<People>(saved.replace("LEADERS", "[2,2,2]")) is not none
  expect json.try_decode<People>(saved.replace("LEADERS", "[2,1,2]")) is none
}

type Row = Int where 0 <= it < 5

// In the model, a visitor names the row that it lost to, and counts wherever that one does.
fn last_winner(lost_to: [Size?], row: Size) -> Size {
  last_winner(lost_to, lost_to[row] else return row)
}

test "verdicts that are given, changed and taken back agree with a tree of who lost to whom" (
  steps: List<(Row, Row, Verdict)>,
) {
  var people = People(5)
  var lost_to: List<Size?> = [none, none, none, none, none]
  for (one, other, verdict) in steps {
    if one == other { continue }
    pair = people.restate(Pair.between(one, other))
    if people.verdict(pair) != verdict {
      lost_to[pair.a] = if verdict == :counts_at(:b) { pair.b } else { none }
      lost_to[pair.b] = if verdict == :counts_at(:a) { pair.a } else { none }
    }

    people.decide(pair, verdict)
    expect people.persons.leaders == List.filled_by(5, row => last_winner(lost_to, row))
  }
}
