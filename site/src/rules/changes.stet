// One new value for one column, which a bulk edit gives to many rows.
import ./forms { District, Form, Name, Nights, Role, Visit }

// Names and birthdays belong to one person each, so they can't be set in bulk.
pub table Field | label: Str {
  visit         | "Visit"
  district      | "District"
  enumerator    | "Enumerator"
  household     | "Household"
  role          | "Listed as"
  nights        | "Nights"
  note          | "Note"
}

pub type Change =
  | visit(Visit)
  | district(District)
  | enumerator(Name)
  | household(Name)
  | role(Role)
  | nights(Nights?)
  | note(Text)

// Returns none if the column can't hold what was typed.
pub fn read(field: Field, typed: Str) -> Change? {
  claim if result is some(change) { change.field() == field }

  text = typed.trim()
  match field {
    :visit => :visit(try Visit.from_name(text))
    :district => :district(try District.from_name(text))
    :enumerator => :enumerator(try Name.of(forms.tidy(text)))
    :household => :household(try Name.of(forms.tidy(text)))
    :role => :role(try Role.from_name(text))
    :nights if text.is_empty() => :nights(none)
    :nights => :nights(try Nights.of(try text.to_int()))
    :note => :note(text)
  }
}

pub fn Change.applied_to(self, form: Form) -> Form {
  claim @turns(form, result)

  match self {
    :visit(visit) => Form { ..form, visit }
    :district(district) => Form { ..form, district }
    :enumerator(enumerator) => Form { ..form, enumerator }
    :household(household) => Form { ..form, household }
    :role(role) => Form { ..form, role }
    :nights(nights) => Form { ..form, nights }
    :note(note) => Form { ..form, note }
  }
}

// What a change should do, said a column at a time. It checks `applied_to`, so it mustn't call
// that.
pub spec fn Change.turns(self, before: Form, after: Form) -> Bool {
  after.name == before.name
    and after.born == before.born
    and after.sex == before.sex
    and after.was_here == before.was_here
    and after.visit == (if self is :visit(new) { new } else { before.visit })
    and after.district == (if self is :district(new) { new } else { before.district })
    and after.enumerator == (if self is :enumerator(new) { new } else { before.enumerator })
    and after.household == (if self is :household(new) { new } else { before.household })
    and after.role == (if self is :role(new) { new } else { before.role })
    and after.nights == (if self is :nights(new) { new } else { before.nights })
    and after.note == (if self is :note(new) { new } else { before.note })
}

pub spec fn Change.field(self) -> Field {
  match self {
    :visit(_) => :visit
    :district(_) => :district
    :enumerator(_) => :enumerator
    :household(_) => :household
    :role(_) => :role
    :nights(_) => :nights
    :note(_) => :note
  }
}
