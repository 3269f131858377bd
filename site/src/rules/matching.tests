import ./samples { form }

fn score_against_margaret(name: Str, born: Str) -> Int {
  score(form("Margaret Flett", "2006-03-11", "Home"), form(name, born, "Away"))
}

expect score_against_margaret("margaret  Ann FLETT", "2006-03-11") == 10
expect score_against_margaret("Peggy Flett", "2006-03-11") == 9
expect score_against_margaret("Margret Flett", "2006-03-11") == 9
expect score_against_margaret("Margaret Flet", "2006-03-11") == 9
expect score_against_margaret("Margaret Flett", "2006-11-03") == 9
expect score_against_margaret("Margaret Flett", "2007-03-11") == 8
expect score_against_margaret("M.Flett", "2006-03-11") == 8
expect score_against_margaret("Margaret Rendall", "2006-03-11") == 7
expect score_against_margaret("Margaret Flett", "") == 6
expect score_against_margaret("Morag Flett", "2006-03-11") == 4
expect score_against_margaret("Margaret Flett", "2008-03-11") == 2
expect score_against_margaret("...", "2006-03-11") == 1

test "a different sex counts against a match" {
  her = form("Robin Flett", "2006-03-11", "Home")
  expect score(her, Form { ..her, sex: :male }) == 8
}

test "two rows of one household are never suggested" {
  twin = form("Anna Flett", "2006-03-11", "Home")
  expect likely_pairs([twin, twin]) == []
  expect likely_pairs([twin, Form { ..twin, household: "Away" }]) == [Pair { a: 0, b: 1 }]
}

type Pick = Int where 0 <= it < 5
type Picks = List<(Pick, Pick, Pick)> where it.size <= 12

test "it finds the same pairs as comparing every row with every other" (picks: Picks) {
  called = ["Margaret Flett", "Peggy Flett", "M. Flett", "Margaret Flet", "Morag Flett"]
  born = ["2006-03-11", "2006-11-03", "2007-03-11", "2008-03-11", ""]
  forms = picks.map(pick => form(called[pick.0], born[pick.1], "House {pick.2}"))
  var expected = List<Pair>()
  for a in 0..forms.size {
    for b in a + 1..forms.size {
      if is_likely(forms[a], forms[b]) { expected.push(Pair { a, b }) }
    }
  }

  expect likely_pairs(forms) == expected
}

test "hundreds of identical rows make only a few pairs each" {
  forms = List.filled_by(300, row => form("Anna Flett", "2006-03-11", "House {row}"))
  expect 299 <= likely_pairs(forms).size <= 300 * 12
}

test "a leap-day birthday that's written a year out is still a likely double" {
  forms = [form("Grace Manson", "2000-02-29", "Home"), form("Grace Manson", "1999-02-28", "Away")]
  expect likely_pairs(forms) == [Pair { a: 0, b: 1 }]
}
