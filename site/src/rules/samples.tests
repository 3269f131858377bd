// Forms for tests to start from.
import time { Date }
import ./forms { Form }

pub fn form(name: Str, born: Str, household: Str) -> Form {
  Form {
    name,
    born: Date.parse(born),
    sex: :female,
    household,
    district: :kirkton,
    enumerator: "Ada Moar",
    role: :child,
  }
}
