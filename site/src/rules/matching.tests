import ./samples { form }

fn score_against_margaret(name: Str, born: Str) -> Int {
  score(form("Margaret Flett", "2006-03-11", "Home"), form(name, born, "Away"))
}

expect score_against_margaret("margaret  Ann FLETT", "2006-03-11") == 10
expect score_against_margaret("Peggy Flett", "2006-03-11") == 9
expect score_against_margaret("Margret Flett", "2006-03-11") == 9
expect score_against_margaret("Margaret Flet", "2006-03-11") == 9
expect score_against_margaret("Margaret Flett", "2006-11-03") == 9
expect score_against_margaret("Margaret Flett", "2007-03-11") == 8
expect score_against_margaret("M.Flett", "2006-03-11") == 8
expect score_against_margaret("Margaret Rendall", "2006-03-11") == 7
expect score_against_margaret("Margaret Flett", "") == 6
expect score_against_margaret("Morag Flett", "2006-03-11") == 4
expect score_against_margaret("Margaret Flett", "2008-03-11") == 2
expect score_against_margaret("...", "2006-03-11") == 1

test "a different sex counts against a match" {
  her = form("Robin Flett", "2006-03-11", "Home")
  expect score(her, Form { ..her, sex: :male }) == 8
}

test "two rows of one household are never suggested" {
  twin = form("Anna Flett", "2006-03-11", "Home")
  expect search([twin, twin]).pairs == []
  expect search([twin, Form { ..twin, household: "Away" }]).pairs == [Pair { a: 0, b: 1 }]
}

type Pick = Int where 0 <= it < 5
type Picks = List<(Pick, Pick, Pick)> where it.size <= 12

test "it finds the same pairs as comparing every row with every other" (picks: Picks) {
  called = ["Margaret Flett", "Peggy Flett", "M. Flett", "Margaret Flet", "Morag Flett"]
  born = ["2006-03-11", "2006-11-03", "2007-03-11", "2008-03-11", ""]
  forms = picks.map(pick => form(called[pick.0], born[pick.1], "House {pick.2}"))
  var expected = List<Pair>()
  for a in 0..forms.size {
    for b in a + 1..forms.size {
      if is_likely(forms[a], forms[b]) { expected.push(Pair { a, b }) }
    }
  }

  expect search(forms).pairs == expected
}

test "hundreds of identical rows make only a few pairs each" {
  forms = List.filled_by(300, row => form("Anna Flett", "2006-03-11", "House {row}"))
  expect 299 <= search(forms).pairs.size <= 300 * 12
}

test "a leap-day birthday that's written a year out is still a likely double" {
  forms = [form("Grace Manson", "2000-02-29", "Home"), form("Grace Manson", "1999-02-28", "Away")]
  expect search(forms).pairs == [Pair { a: 0, b: 1 }]
}

// In order of name, these all come between a Margaret and a Peggy.
fn noras(count: Size, born: Str) -> List<Form> {
  List.filled(count, form("Nora Isbister", born, "Skua Hall"))
}

fn fletts(born: Str, other_born: Str) -> List<Form> {
  [form("Margaret Flett", born, "Home"), form("Peggy Flett", other_born, "Away")]
}

const just_the_fletts = Search { pairs: [Pair { a: 0, b: 1 }], crowded_date: none }

test "a row is compared with 100 others, and with 101 there's a warning, whatever their slip" {
  (born, others_born) = each(
    ("1990-01-02", "1990-01-02"),
    ("1990-01-02", "1990-02-01"),
    ("1990-01-02", "1991-01-02"),
    ("1990-01-02", "1989-01-02"),
    ("2000-02-29", "2001-02-28"),
  )
  expect search(fletts(born, born) + noras(99, others_born)) == just_the_fletts
  expect search(fletts(born, born) + noras(100, others_born)).crowded_date
    == Date.parse(others_born)
}

test "rows that are two slips away don't make a crowd" {
  others_born = each("1991-02-01", "1992-01-02", "")
  forms = fletts("1990-01-02", "1990-01-02") + noras(60, "1990-01-02") + noras(60, others_born)
  expect search(forms) == just_the_fletts
}

test "a row that isn't in a crowd finds its double who is, before or after it" {
  pair = fletts("1989-01-01", "1990-01-01")
  crowd = noras(99, "1990-01-01") + noras(500, "1991-01-01")
  found = search(each(pair, pair.reversed()) + crowd)
  expect found.pairs == [Pair { a: 0, b: 1 }] and found.crowded_date == Date.parse("1991-01-01")
}

test "there's no warning for a crowded row whose comparisons were all made" {
  forms = fletts("1990-01-01", "1990-01-01") + noras(60, "1989-01-01") + noras(60, "1991-01-01")
  expect search(forms) == just_the_fletts
}

type Crowds = List<(Pick, Pick)> where it.size <= 4

test "among crowds, it finds every likely pair or else warns" (picks: Picks, crowds: Crowds) {
  called = ["Margaret Flett", "Peggy Flett", "M. Flett", "Margaret Flet", "Morag Flett"]
  born = ["2006-03-11", "2006-11-03", "2007-03-11", "2008-03-11", "2007-11-03"]
  forms = picks.map(pick => form(called[pick.0], born[pick.1], "House {pick.2}"))
    + crowds.flat_map(crowd => noras([13, 48, 95, 99, 101][crowd.0], born[crowd.1]))

  // These are the places in `born` that are the same as each, or a slip from it.
  alike: List<List<Int>> = [[0, 1, 2], [0, 1, 4], [0, 2, 3, 4], [2, 3], [1, 2, 4]]
  sizes = born.map(date => forms.count(each => each.born == Date.parse(date)))
  is_small = alike.map(places => places.sum(place => sizes[place]) <= 101)

  found = search(forms)
  expect Set.of(found.pairs).size == found.pairs.size
  if is_small.all(small => small) { expect found.crowded_date is none }
  for a, one in picks {
    for b in a + 1..picks.size {
      if is_small[one.1] or is_small[picks[b].1] or found.crowded_date is none {
        expect found.pairs.has(Pair { a, b }) == is_likely(forms[a], forms[b])
      }
    }
  }
}
