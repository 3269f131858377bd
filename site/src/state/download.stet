import browser
import csv
import ../rules/call_sheets { CallSheet }
import ./sheet
import ./work

// Saves the rows that match the filter, in the table's order, with where each person counts.
pub fn matching_rows() {
  var writer = csv.Writer.for_people(',')
  columns = sheet.table.visible_columns
  writer.write_row(columns.map(column => column.label) + ["Counts at"])
  for row in sheet.row_order {
    home = work.forms[work.people.home(row)].household
    writer.write_row(sheet.table.cell_texts(sheet.all_rows[row], columns) + [home])
  }

  save(writer.take_text(), "orrasay-census.csv")
}

// Saves a line for each row to ask about, in the order of the sheets.
pub fn visits(sheets: [CallSheet]) {
  var writer = csv.Writer.for_people(',')
  writer.write_row(["Enumerator", "Household", "Name", "Born", "Why"])
  for each in sheets {
    for stop in each.stops {
      for entry in stop.entries {
        born = entry.born.map(date => "{date}") else ""
        writer.write_row([each.enumerator, stop.household, entry.name, born, entry.why()])
      }
    }
  }

  save(writer.take_text(), "orrasay-visits.csv")
}

// Excel needs the mark at the start to read the file as UTF-8.
fn save(text: Str, name: Str) { Files.download(File(["\u{feff}{text}"], name)) }
