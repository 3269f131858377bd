// One new value for one column, which a bulk edit gives to many rows.
import ./forms { District, Form, Name, Nights, Role, Visit }

// Names and birthdays belong to one person each, so they can't be set in bulk.
pub table Field | label: Str {
  visit         | "Visit"
  district      | "District"
  enumerator    | "Enumerator"
  household     | "Household"
  role          | "Listed as"
  nights        | "Nights"
  note          | "Note"
}

pub type Change =
  | visit(Visit)
  | district(District)
  | enumerator(Name)
  | household(Name)
  | role(Role)
  | nights(Nights?)
  | note(Text)

// Returns none if the column can't hold what was typed.
pub fn read(field: Field, typed: Str) -> Change? {
  text = typed.trim()
  match field {
    :visit => :visit(try Visit.from_name(text))
    :district => :district(try District.from_name(text))
    :enumerator => :enumerator(try Name.of(text))
    :household => :household(try Name.of(text))
    :role => :role(try Role.from_name(text))
    :nights if text.is_empty() => :nights(none)
    :nights => :nights(try Nights.of(try text.to_int()))
    :note => :note(text)
  }
}

pub fn Change.applied_to(self, form: Form) -> Form {
  match self {
    :visit(visit) => Form { ..form, visit }
    :district(district) => Form { ..form, district }
    :enumerator(enumerator) => Form { ..form, enumerator }
    :household(household) => Form { ..form, household }
    :role(role) => Form { ..form, role }
    :nights(nights) => Form { ..form, nights }
    :note(note) => Form { ..form, note }
  }
}
