// A row as the table shows it: a form, and where it stands in the count.
import fields { Fields }
import ./census { Census }
import ./forms { Form }
import ./review { Review }

pub table Status | label: Str {
  undecided      | "Undecided"
  visitor        | "Visitor"
  resident       | "Resident"
}

pub data Row { id: Size, status: Status, form: Form }
pub Row is Fields

pub fn all(census: Census, review: Review) -> List<Row> {
  var rows = List<Row>()
  for id, form in census.forms {
    rows.push(Row { id, status: if census.people.counts(id) { :resident } else { :visitor }, form })
  }

  for pair in review.undecided {
    rows[pair.a].status = :undecided
    rows[pair.b].status = :undecided
  }

  rows
}
