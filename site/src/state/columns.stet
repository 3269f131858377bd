// The table's columns, and the ways to group by them.
import extra/data_table { Column, FilterOption, column }
import ../island/gazetteer
import ../rules/forms { District, Role, Sex, Visit }
import ../rules/rows { Status }

pub table Grouping | label: Str       | field: Str {
  district         | "District"       | "form.district"
  household        | "Household"      | "form.household"
  enumerator       | "Enumerator"     | "form.enumerator"
  doubles          | "Likely doubles" | "case"
  nothing          | "None"           | ""
}

fn option(value: Str, label: Str) -> FilterOption { FilterOption { value, label } }

pub const districts = District.all.map(each => option(each.name, each.label))

pub const enumerators = gazetteer.rounds
  .map(each => option(each.enumerator, each.enumerator))
  .sorted_by(each => each.label)

pub const roles = Role.all.map(each => option(each.name, each.label))
pub const visits = Visit.all.map(each => option(each.name, each.label))
const sexes = Sex.all.map(each => option(each.name, each.label))
const statuses = Status.all.map(each => option(each.name, each.label))

// Every column up to Visit fits beside the card in a window that's 1440 wide, with a scrollbar.
pub const all: List<Column> = [
  column("form.name", "Name", width: 180),
  // A heading's figures start under the first numeric column, so this one is called numeric.
  column("status", "Status", options: statuses, width: 102, numeric: true),
  column("form.born", "Born", width: 86),
  column("form.sex", "Sex", options: sexes, width: 52),
  column("form.household", "Household", width: 126),
  column("form.district", "District", options: districts, width: 78),
  column("form.role", "Listed as", options: roles, width: 82),
  column("form.nights", "Nights", width: 64),
  column("form.was_here", "On the night", width: 96),
  column("form.enumerator", "Enumerator", options: enumerators, width: 104),
  column("form.visit", "Visit", options: visits, width: 74),
  column("form.note", "Note", width: 230),
  column("case", "Case", hidden: true, searchable: false),
]
