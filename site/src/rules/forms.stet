// What a census form says about one person. Each is a row of the table.
import fields { Fields }
import json { Json }
import time { Date }
import unicode

pub const census_night = Date { year: 2026, month: 10, day: 18 }

pub table District | label: Str {
  fellside         | "Fellside"
  kirkton          | "Kirkton"
  lanthorn         | "Lanthorn"
  norwick          | "Norwick"
  quayside         | "Quayside"
  sandgarth        | "Sandgarth"
  westing          | "Westing"
}

pub table Sex | label: Str {
  female      | "F"
  male        | "M"
}

// How the household listed the person. A student's parents list them as a child, so `student` is
// only for the address that they have in term.
pub table Role | label: Str {
  head         | "Head"
  partner      | "Partner"
  child        | "Child"
  relative     | "Relative"
  lodger       | "Lodger"
  student      | "Student"
  crew         | "Crew"
  patient      | "Patient"
}

pub table Visit | label: Str {
  once          | "Once"
  sent_back     | "Sent back"
}

pub type Name = Text where not it.is_blank(), "can't be blank"

// Names that look the same should be the same, or a stray space would split a group.
pub fn tidy(typed: Str) -> Text { unicode.words(typed).join(" ") }

pub type Birthday = Date
  where 1900 <= it.year and it <= census_night, "must be between 1900 and census night"

pub type Nights = Int where 0 <= it <= 7, "must be from 0 to 7"

// `nights` is how many a week they sleep here, and `was_here` is about census night.
pub data Form {
  name: Name,
  born: Birthday?,
  sex: Sex,
  household: Name,
  district: District,
  enumerator: Name,
  role: Role,
  nights: Nights? = 7,
  was_here: Bool = true,
  visit: Visit = :once,
  note: Text = "",
}

pub Form is Json
pub Form is Fields { writes_null = true }

// Takes just the cells that differ between `before` and `after`. Another tab may have changed the
// rest of the form while one of them was being typed.
pub fn Form.with_edit(self, before: Form, after: Form) -> Form {
  // On its own, an edit gives the form as it was typed. A cell that wasn't typed in is kept.
  claim if self == before {
    result == Form { ..after, name: result.name, household: result.household }
  }

  claim if after == before { result == self }

  // A name or a household is tidied only when it's typed, so no other edit can move a row.
  claim result.name == if after.name == before.name { @name } else { tidy(after.name) }
  claim result.household
    == if after.household == before.household { @household } else { tidy(after.household) }

  Form {
    name: newest_name(@name, before.name, after.name),
    born: newest(@born, before.born, after.born),
    sex: newest(@sex, before.sex, after.sex),
    household: newest_name(@household, before.household, after.household),
    district: newest(@district, before.district, after.district),
    enumerator: newest(@enumerator, before.enumerator, after.enumerator),
    role: newest(@role, before.role, after.role),
    nights: newest(@nights, before.nights, after.nights),
    was_here: newest(@was_here, before.was_here, after.was_here),
    visit: newest(@visit, before.visit, after.visit),
    note: newest(@note, before.note, after.note),
  }
}

fn newest<T: Equal + Copy>(current: T, before: T, after: T) -> T {
  if after == before { current } else { after }
}

fn newest_name(current: Name, before: Name, after: Name) -> Name {
  if after == before { current } else { tidy(after) }
}
