// How alike two people's names are.
import unicode

pub type Likeness = same | pet_name | spelling | initial | different

// Each is a given name, and what the family calls someone who has it.
pub const pet_names: List<(Text, Text)> = [
  ("Alexander", "Sandy"), ("Andrew", "Drew"), ("Catherine", "Kate"), ("Christina", "Kirsty"),
  ("Edward", "Ned"), ("Eleanor", "Nell"), ("Elizabeth", "Beth"), ("Isabella", "Bella"),
  ("James", "Jim"), ("John", "Jock"), ("Laurence", "Lowrie"), ("Magnus", "Mansie"),
  ("Margaret", "Peggy"), ("Robert", "Rab"), ("Thomas", "Tam"), ("Victoria", "Vicky"),
  ("William", "Billy"), ("Rebecca", "Becky"),
]

pub data Parts { given: Text, surname: Text }

// Capitals, full stops and middle names make no difference to a match.
pub fn parts(name: Str) -> Parts {
  plain = unicode.lower(name).replace(".", " ")
  words = unicode.words(plain)
  Parts { given: words.first() else "", surname: words.last() else "" }
}

pub fn compare_given(one: Str, other: Str) -> Likeness {
  if is_initial_of(one, other) or is_initial_of(other, one) { return :initial }
  if is_pet_name_of(one, other) or is_pet_name_of(other, one) { return :pet_name }
  compare_spelling(one, other)
}

pub fn compare_spelling(one: Str, other: Str) -> Likeness {
  if one == other { return :same }
  if is_one_letter_out(letters(one), letters(other)) { :spelling } else { :different }
}

// Whether changing, adding or dropping a letter would make the two the same.
fn is_one_letter_out(one: [Char], other: [Char]) -> Bool {
  if one.size < other.size { return is_one_letter_out(other, one) }
  var at = 0
  while at < other.size and one[at] == other[at] { at += 1 }
  if at == other.size { return one.size == at + 1 }
  one[at + 1..] == other[at + 1..] or one[at + 1..] == other[at..]
}

fn letters(name: Str) -> List<Char> {
  var found = List<Char>()
  for letter in name.chars { found.push(letter) }
  found
}

fn is_initial_of(initial: Str, name: Str) -> Bool {
  initial.char_count() == 1 and name.starts_with(initial)
}

fn is_pet_name_of(pet: Str, name: Str) -> Bool {
  pet_names.any(known => known.0.equals_no_case_ascii(name) and known.1.equals_no_case_ascii(pet))
}
