// Where an enumerator knocks, and the order in which they walk their round.
import extra/text_order { sort_key }
import ./forms { Form }

// A household whose rows have two enumerators is two doors.
pub data Door { enumerator: Text, household: Text }

pub fn Door.of(form: Form) -> Door {
  Door { enumerator: form.enumerator, household: form.household }
}

// Orders doors by the enumerator's name, and then in walking order. The exact spellings come after
// their keys, so that no two doors tie.
pub fn Door.rank(self) -> (Text, Text, Text, Text, Text) {
  (number, street) = number_and_street(@household)
  (sort_key(@enumerator), @enumerator, sort_key(street), sort_key(number), @household)
}

fn number_and_street(household: Str) -> (Str, Str) {
  (first_word, some(rest)) = household.cut(' ') else return ("", household)
  if first_word.size > 0 and first_word[0].is_digit() {
    (first_word, rest)
  } else {
    ("", household)
  }
}
