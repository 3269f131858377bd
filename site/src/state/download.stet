import browser
import csv
import ./sheet
import ./work

// Saves the rows that match the filter, in the table's order, with where each person counts.
pub fn matching_rows() {
  var writer = csv.Writer.for_people(',')
  columns = sheet.table.visible_columns
  writer.write_row(columns.map(column => column.label) + ["Counts at"])
  for row in sheet.row_order {
    home = work.forms[work.people.home(row)].household
    writer.write_row(sheet.table.cell_texts(sheet.all_rows[row], columns) + [home])
  }

  // Excel needs the mark at the start to read the file as UTF-8.
  Files.download(File(["\u{feff}{writer.take_text()}"], "orrasay-census.csv"))
}
