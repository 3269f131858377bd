// A row as the table shows it: a form, and where it stands in the count.
import fields { Fields }
import ./census { Census }
import ./forms { Form }
import ./review { Review }

pub table Status | label: Str {
  undecided      | "Undecided"
  visitor        | "Visitor"
  resident       | "Resident"
}

// `case` is the heading that the row goes under when doubles are pulled together, and `double` is
// the row that its differences are marked against.
pub data Row {
  id: Size,
  status: Status,
  form: Form,
  case: Text = "Everyone else",
  double: Size? = none,
}

pub Row is Fields

pub fn all(census: Census, review: Review) -> List<Row> {
  // The filter answers with positions in this list, and a bulk edit takes those as rows.
  claim result.size == census.forms.size
  claim every at, row in result { row.id == at and row.form == census.forms[at] }

  // A row is marked as a visitor just when it isn't counted. `Review.new` proves the condition.
  claim if (every pair in review.undecided { census.people.both_count(pair) }) {
    every at, row in result { (row.status == :visitor) == not census.people.counts(at) }
  }

  var rows = List<Row>()
  for id, form in census.forms {
    rows.push(Row { id, status: if census.people.counts(id) { :resident } else { :visitor }, form })
  }

  for pair in review.undecided {
    rows[pair.a].status = :undecided
    rows[pair.b].status = :undecided
  }

  for pair in review.pairs + review.undecided {
    rows[pair.a].double = pair.b
    rows[pair.b].double = pair.a
  }

  name_cases(edit rows, review)
  rows
}

// A case is named after its first row, and has a number because two may share a name.
fn name_cases(edit rows: List<Row>, review: Review) {
  var titles = Map<Size, Text>()
  for edit row in rows {
    if row.double is none { continue }
    title = "{titles.size + 1}. {row.form.name}"
    row.case = titles.get_or_insert(review.cases.leaders[row.id], title)
  }
}
