// Finds the rows that are likely to be one person. It only suggests, and never changes the count.
import time { Date }
import ./forms { Form }
import ./names { Likeness }
import ./people { Pair }

// Three perfect clues score 10.
pub const likely_score = 7
pub const strong_score = 9

// A paste can give thousands of rows one birthday. So if more than `crowd_limit` other rows have a
// birthday like its own, a row is compared with only its `neighbours` in that crowd.
const crowd_limit = 100
const neighbours = 12

pub table Clue         | points: Int | text: Str {
  same_given_name      | 3           | "Same first name"
  pet_name             | 2           | "Pet name"
  given_name_misspelt  | 2           | "First name a letter out"
  initial              | 1           | "Only an initial"
  different_given_name | -3          | "Different first name"
  same_surname         | 3           | "Same surname"
  surname_misspelt     | 2           | "Surname a letter out"
  different_surname    | 0           | "Different surname"
  same_birthday        | 4           | "Same birthday"
  date_swapped         | 3           | "Day and month swapped"
  year_apart           | 2           | "Birthday a year out"
  birthday_missing     | 0           | "Birthday missing"
  different_birthday   | -4          | "Different birthday"
  different_sex        | -2          | "Different sex"
}

pub fn clues(one: Form, other: Form) -> List<Clue> {
  (name, other_name) = (names.parts(one.name), names.parts(other.name))
  var found: List<Clue> = [
    given_name_clue(names.compare_given(name.given, other_name.given)),
    surname_clue(names.compare_spelling(name.surname, other_name.surname)),
    birthday_clue(one.born, other.born),
  ]
  if one.sex != other.sex { found.push(:different_sex) }
  found
}

pub fn score(one: Form, other: Form) -> Int { clues(one, other).sum(clue => clue.points) }

// One household doesn't list a person twice, so two such rows are twins.
fn is_likely(one: Form, other: Form) -> Bool {
  one.household != other.household and score(one, other) >= likely_score
}

fn is_likely_pair(forms: [Form], pair: Pair) -> Bool {
  claim if result {
    are_alike(forms[pair.a].born, forms[pair.b].born)
      and are_alike(forms[pair.b].born, forms[pair.a].born)
  }

  pair.b < forms.size and is_likely(forms[pair.a], forms[pair.b])
}

// Whether two birthdays are the same, or a slip apart.
fn are_alike(born: Date?, other_born: Date?) -> Bool {
  claim if result { day_of(born) == day_of(other_born) }

  birthday_clue(born, other_born).points > 0
}

// Whether more than 100 other rows have a birthday like this one, which a row of `forms` has.
spec fn is_crowded(forms: [Form], born: Date?) -> Bool {
  forms.count(form => are_alike(born, form.born)) - 1 > 100
}

// `crowded_date` is none unless a comparison was skipped, so that doubles may be hidden.
pub data Search { pairs: List<Pair>, crowded_date: Date? }

// Names alone never score enough, so only rows with alike birthdays have to be compared.
pub fn search(forms: [Form]) -> Search {
  claim every pair in result.pairs { is_likely_pair(forms, pair) }

  // A likely pair can be missed only if both of its birthdays are crowded.
  claim every pair: Pair {
    if is_likely_pair(forms, pair) and not result.pairs.has(pair) {
      is_crowded(forms, forms[pair.a].born) and is_crowded(forms, forms[pair.b].born)
    }
  }

  // None is missed without a warning, and a warning names a date that really is crowded.
  claim every pair: Pair {
    if is_likely_pair(forms, pair) { result.pairs.has(pair) or result.crowded_date is not none }
  }

  claim if result.crowded_date is some(date) { is_crowded(forms, date) }

  alike = alike_rows(forms)
  is_in_crowd = forms.map(form => alike[form.born].size - 1 > crowd_limit)
  matcher = Matcher { forms, given_names: forms.map(form => names.parts(form.name).given) }
  var pairs = List<Pair>(), crowd = List<Size>()
  for row, form in forms {
    invariant every each: Size { crowd.has(each) == (each < row and is_in_crowd[each]) }
    invariant every pair: Pair {
      is_done =
        (pair.a < row and not is_in_crowd[pair.a]) or (pair.b < row and not is_in_crowd[pair.b])
      pairs.has(pair) == (is_likely_pair(forms, pair) and is_done)
    }

    if is_in_crowd[row] {
      crowd.push(row)
    } else {
      // An earlier row has made its comparison with this one already, unless it's in a crowd.
      others = alike[form.born].filter(other => other > row or is_in_crowd[other])
      prove are_those_alike(forms, form.born, alike[form.born])
      prove every other in 0..forms.size {
        others.has(other)
          == (are_alike(form.born, forms[other].born) and (other > row or is_in_crowd[other]))
      }

      pairs.append(matcher.compare(row, others))
    }
  }

  skimmed = matcher.skim(crowd)
  Search { ..skimmed, pairs: (pairs + skimmed.pairs).sorted_by(pair => (pair.a, pair.b)) }
}

// For each birthday, the rows that have it or a slip from it.
fn alike_rows(forms: [Form]) -> Map<Date?, List<Size>> {
  claim every form in forms { result.has(form.born) }
  claim every born, rows in result { are_those_alike(forms, born, rows) }

  dated = List.filled_by(forms.size, row => Dated { row, born: forms[row].born })
  by_day = dated.group_by(each => day_of(each.born))
  var alike = Map<Date?, List<Size>>()
  for form in forms {
    invariant every born, rows in alike { are_those_alike(forms, born, rows) }

    if alike.has(form.born) { continue }
    found = by_day[day_of(form.born)].filter(each => are_alike(form.born, each.born))
    proof the_same_day_has_all_alike(dated, form.born)
    prove found == dated.filter(each => are_alike(form.born, each.born))
    prove dated.map(each => each.born) == forms.map(each => each.born)
    prove found.size == forms.count(other => are_alike(form.born, other.born))
    prove every row in 0..forms.size {
      if are_alike(form.born, forms[row].born) { found.has(dated[row]) }
    }

    alike[form.born] = found.map(each => each.row)
  }

  alike
}

data Dated { row: Size, born: Date? }

proof fn the_same_day_has_all_alike(dated: [Dated], born: Date?) {
  claim dated
      .filter(each => day_of(each.born) == day_of(born))
      .filter(each => are_alike(born, each.born))
    == dated.filter(each => are_alike(born, each.born))

  if dated.size > 0 { the_same_day_has_all_alike(dated[..dated.size - 1], born) }
}

spec fn are_those_alike(forms: [Form], born: Date?, rows: [Size]) -> Bool {
  rows.size == forms.count(form => are_alike(born, form.born)) and every row: Size {
    rows.has(row) == (row < forms.size and are_alike(born, forms[row].born))
  }
}

// First names rule out most pairs, for a third of what it costs to score them.
type Matcher { forms: [Form], given_names: List<Text> }
  claim @given_names.size == @forms.size
  claim every row, form in @forms { @given_names[row] == names.parts(form.name).given }

// The likely pairs that `row` makes with `others`.
fn Matcher.compare(self, row: Size, others: [Size]) -> List<Pair> {
  require row < @forms.size and others.all(other => other < @forms.size)
  claim every pair: Pair {
    result.has(pair) == (is_likely_pair(@forms, pair) and joins(pair, row, others))
  }

  var pairs = List<Pair>()
  for at, other in others {
    invariant every pair: Pair {
      pairs.has(pair) == (is_likely_pair(@forms, pair) and joins(pair, row, others[..at]))
    }

    pair = Pair.between(row, other)
    prove @given_names[pair.a] == names.parts(@forms[pair.a].name).given
    prove @given_names[pair.b] == names.parts(@forms[pair.b].name).given
    if names.compare_given(@given_names[pair.a], @given_names[pair.b]) == :different { continue }
    if is_likely_pair(@forms, pair) { pairs.push(pair) }
  }

  pairs
}

spec fn joins(pair: Pair, row: Size, others: [Size]) -> Bool {
  (pair.a == row and others.has(pair.b)) or (pair.b == row and others.has(pair.a))
}

// Compares each row of a crowd with only the next few, in order of birthday and then of name.
fn Matcher.skim(self, crowd: [Size]) -> Search {
  proved require every row in crowd { row < @forms.size }
  claim every pair in result.pairs { is_likely_pair(@forms, pair) }
  claim every pair: Pair {
    if crowd.has(pair.a) and crowd.has(pair.b) and is_likely_pair(@forms, pair) {
      result.pairs.has(pair) or result.crowded_date is not none
    }
  }

  claim if result.crowded_date is some(date) { crowd.any(row => @forms[row].born == date) }

  forms = @forms
  rows = crowd.sorted_by(row => {
    (day_of(forms[row].born), forms[row].born?.year else 0, forms[row].name[..])
  })

  var pairs = List<Pair>(), has_skipped = false
  for at, row in rows {
    invariant has_skipped or every pair: Pair {
      is_done = (rows[..at].has(pair.a) and rows.has(pair.b))
        or (rows[..at].has(pair.b) and rows.has(pair.a))
      if is_done and is_likely_pair(forms, pair) { pairs.has(pair) }
    }

    invariant if has_skipped { rows.any(each => forms[each].born is not none) }

    end = min(at + 1 + neighbours, rows.size)
    pairs.append(@compare(row, rows[at + 1..end]))
    has_skipped =
      has_skipped or rows[end..].any(other => are_alike(forms[row].born, forms[other].born))
  }

  dates: List<Date> = crowd.filter_map(row => forms[row].born)
  Search { pairs, crowded_date: if has_skipped { commonest(dates) } else { none } }
}

fn commonest(dates: [Date]) -> Date? {
  claim if result is some(date) { dates.has(date) } else { dates.is_empty() }

  same = dates.group_by(date => date)
  dates.max_by(date => same[date].size)
}

// The day and the month with the smaller first, so it's the same for birthdays that are alike.
fn day_of(born: Date?) -> (Int, Int) {
  (month, day) = anniversary(born else return (0, 0))
  (min(day, month), max(day, month))
}

// The month and the day. A year before or after a leap day, that's 28 February.
fn anniversary(born: Date) -> (Int, Int) {
  if born.month == 2 and born.day == 29 { (2, 28) } else { (Int(born.month), Int(born.day)) }
}

table given_name_clue(likeness: Likeness) -> Clue {
  :same      => :same_given_name
  :pet_name  => :pet_name
  :spelling  => :given_name_misspelt
  :initial   => :initial
  :different => :different_given_name
}

table surname_clue(likeness: Likeness) -> Clue {
  :same     => :same_surname
  :spelling => :surname_misspelt
  else      => :different_surname
}

fn birthday_clue(born: Date?, other_born: Date?) -> Clue {
  (some(one), some(other)) = (born, other_born) else return :birthday_missing
  if one == other { return :same_birthday }
  if (one.year, one.month, one.day) == (other.year, other.day, other.month) { return :date_swapped }
  is_same_day = anniversary(one) == anniversary(other)
  if is_same_day and (one.year - other.year).abs() == 1 { :year_apart } else { :different_birthday }
}
