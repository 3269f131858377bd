// Forms for tests to start from.
import time { Date }
import ./census { Census, Truth }
import ./forms { Form }

pub fn form(name: Str, born: Str, household: Str) -> Form {
  Form {
    name,
    born: Date.parse(born),
    sex: :female,
    household,
    district: :kirkton,
    enumerator: "Ada Moar",
    role: :child,
  }
}

// A census in which every row is really a different person.
pub fn census_of(forms: [Form]) -> Census {
  Census(List.filled_by(forms.size, row => (forms[row], Truth { islander: row })))
}
