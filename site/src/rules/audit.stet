// The table as a CSV file, with what became of each row, for whoever wants to check.
import csv
import ./journey { Outcome }
import ./sheet { Sheet }

// `before` has the outcomes before a swap, and is empty unless there's one to compare with.
pub fn audit_file(sheet: Sheet, outcomes: [Outcome], before: [Outcome]) -> Text {
  var writer = csv.Writer.for_people(',')
  var names: List<Text> = ["Row"] + sheet.names() + ["In the end"]
  if not before.is_empty() { names.push("Before the swap") }
  writer.write_row(names)

  for row, cells in sheet.rows {
    writer.write_cell("{row + 1}")
    for cell in cells { writer.write_cell(cell.spelling()) }

    writer.write_cell(outcomes[row].words)
    if before.get(row) is some(earlier) { writer.write_cell(earlier.words) }
    writer.end_row()
  }

  // Excel needs this mark to read the file as UTF-8.
  "\u{feff}{writer.take_text()}"
}
