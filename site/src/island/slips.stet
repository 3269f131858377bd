// The ways in which a form gets written down wrongly.
import random { Rng }
import time { Date }
import ../rules/forms { Form }
import ../rules/names
import ./draft { Islander }

// Whoever fills in a person's second form often gets one thing a little wrong.
pub fn with_slip(edit rng: Rng, who: Islander, form: Form) -> Form {
  if names.pet_names.first_where(known => known.0 == who.given) is some((_, pet)) {
    return Form { ..form, name: "{pet} {who.surname}" }
  }

  match rng.below(16) {
    0..=2 => Form { ..form, name: "{who.given} {misspelt(who.surname)}" }
    3 | 4 => Form { ..form, name: "{misspelt(who.given)} {who.surname}" }
    5 => Form { ..form, name: "{who.given.first_bytes(1)}. {who.surname}" }
    6..=10 => Form {
      ..form,
      born: Date.of(who.born.year, who.born.day, who.born.month) else who.born,
    }
    11 => Form { ..form, born: who.born.plus_months(-12) }
    else => form
  }
}

const mishearings = [
  ("tt", "t"), ("ll", "l"), ("ou", "o"), ("ie", "e"), ("on", "en"), ("i", "y"), ("a", "e"),
]

fn misspelt(name: Str) -> Text {
  for (right, wrong) in mishearings {
    if name.cut_text(right) is (before, some(after)) { return "{before}{wrong}{after}" }
  }

  "{name}e"
}

// No double can be found for such a row until the supervisor types the date into its cell.
pub fn in_the_margin(form: Form) -> Form {
  born = form.born else return form
  Form { ..form, born: none, note: "In the margin: born {born}" }
}

// One end of a street is filed under the next district, which takes a bulk edit to put right.
pub fn misfile_kelp_green(edit form: Form) {
  if form.household.starts_with("3") and form.household.ends_with("Kelp Green") {
    form.district = :westing
    if form.note.is_empty() { form.note = "Kelp Green is in Sandgarth" }
  }
}
