// Finds the rows that are likely to be one person. It only suggests, and never changes the count.
import time { Date }
import ./forms { Form }
import ./names { Likeness }
import ./people { Pair }

// Three perfect clues score 10.
pub const likely_score = 7
pub const strong_score = 9

// A paste can give thousands of rows one birthday, so each is only compared with its nearest few.
const neighbours = 12

pub table Clue         | points: Int | text: Str {
  same_given_name      | 3           | "Same first name"
  pet_name             | 2           | "Pet name"
  given_name_misspelt  | 2           | "First name a letter out"
  initial              | 1           | "Only an initial"
  different_given_name | -3          | "Different first name"
  same_surname         | 3           | "Same surname"
  surname_misspelt     | 2           | "Surname a letter out"
  different_surname    | 0           | "Different surname"
  same_birthday        | 4           | "Same birthday"
  date_swapped         | 3           | "Day and month swapped"
  year_apart           | 2           | "Birthday a year out"
  birthday_missing     | 0           | "Birthday missing"
  different_birthday   | -4          | "Different birthday"
  different_sex        | -2          | "Different sex"
}

pub fn clues(one: Form, other: Form) -> List<Clue> {
  (name, other_name) = (names.parts(one.name), names.parts(other.name))
  var found: List<Clue> = [
    given_name_clue(names.compare_given(name.given, other_name.given)),
    surname_clue(names.compare_spelling(name.surname, other_name.surname)),
    birthday_clue(one.born, other.born),
  ]
  if one.sex != other.sex { found.push(:different_sex) }
  found
}

pub fn score(one: Form, other: Form) -> Int { clues(one, other).sum(clue => clue.points) }

// One household doesn't list a person twice, so two such rows are twins.
fn is_likely(one: Form, other: Form) -> Bool {
  one.household != other.household and score(one, other) >= likely_score
}

// Whether two birthdays are the same, or a slip apart.
fn are_alike(born: Date?, other_born: Date?) -> Bool { birthday_clue(born, other_born).points > 0 }

// Whether more than 100 other rows have a birthday like this one, which a row of `forms` has.
spec fn is_crowded(forms: [Form], born: Date?) -> Bool {
  forms.count(form => are_alike(born, form.born)) - 1 > 100
}

// Names alone never score enough, so only rows with similar birthdays have to be compared.
pub fn likely_pairs(forms: [Form]) -> List<Pair> {
  // A likely pair can be missed only if both of its birthdays are crowded.
  claim every pair: Pair {
    if pair.b < forms.size and is_likely(forms[pair.a], forms[pair.b]) {
      result.has(pair)
        or (is_crowded(forms, forms[pair.a].born) and is_crowded(forms, forms[pair.b].born))
    }
  }

  dated = by_birthday(forms)
  var pairs = List<Pair>()
  for at, one in dated {
    for other in dated[at + 1..min(at + 1 + neighbours, dated.size)] {
      if other.day != one.day or other.year > one.year + 1 { break }
      if is_likely(forms[one.row], forms[other.row]) {
        pairs.push(Pair.between(one.row, other.row))
      }
    }
  }

  pairs.sorted_by(pair => (pair.a, pair.b))
}

// `day` has the day and the month with the smaller first, so it's the same if they were swapped.
data Dated { row: Size, day: (Int, Int), year: Int }

fn by_birthday(forms: [Form]) -> List<Dated> {
  var dated = List<Dated>()
  for row, form in forms {
    born = form.born else continue
    (month, day) = anniversary(born)
    dated.push(Dated { row, day: (min(day, month), max(day, month)), year: born.year })
  }

  dated.sorted_by(each => (each.day, each.year, forms[each.row].name[..]))
}

// The month and the day. A year before or after a leap day, that's 28 February.
fn anniversary(born: Date) -> (Int, Int) {
  if born.month == 2 and born.day == 29 { (2, 28) } else { (Int(born.month), Int(born.day)) }
}

table given_name_clue(likeness: Likeness) -> Clue {
  :same      => :same_given_name
  :pet_name  => :pet_name
  :spelling  => :given_name_misspelt
  :initial   => :initial
  :different => :different_given_name
}

table surname_clue(likeness: Likeness) -> Clue {
  :same     => :same_surname
  :spelling => :surname_misspelt
  else      => :different_surname
}

fn birthday_clue(born: Date?, other_born: Date?) -> Clue {
  (some(one), some(other)) = (born, other_born) else return :birthday_missing
  if one == other { return :same_birthday }
  if (one.year, one.month, one.day) == (other.year, other.day, other.month) { return :date_swapped }
  is_same_day = anniversary(one) == anniversary(other)
  if is_same_day and (one.year - other.year).abs() == 1 { :year_apart } else { :different_birthday }
}
