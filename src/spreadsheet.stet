// What the downloads share.
import csv

// Excel needs the byte order mark to read names in other scripts.
pub fn file_text(take table: csv.Writer) -> Text { "\u{feff}{table.take_text()}" }

test "a download begins with the mark for Excel" {
  var table = csv.Writer.for_people(',')
  table.write_row(["याक"])
  expect file_text(table).replace("\"", "") == "\u{feff}याक\r\n"
}
