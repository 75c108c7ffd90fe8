// Reads rows by the CSV library. That's slower than quick_rows.stet, but it takes any CSV, and can
// say what's wrong with a row.
import csv
import /src/harbor { Harbor }
import ./columns { Row, column_name, is_needed }
import ./hidden_rows { refuse_hidden_row }

// The library refuses any two columns with the same title, even if neither is needed. So this gives
// those their own titles, and returns none if there are no such columns.
fn with_distinct_extras(text: Str) -> Text? {
  var header = csv.reader(text, ','), seen = Set<Text>(), changes = List<csv.Change>()
  if not header.next() { return none }
  for column, title in header.row {
    name = column_name(title)
    if not is_needed(name) and not seen.add(name) {
      changes.push(:set(header.row_number, column, "{title} (column {column + 1})"))
    }
  }

  if changes.is_empty() { return none }
  csv.with_changes(text, csv.Writer.for_programs(','), changes) catch csv.MissingRow(_) {
    panic("the header is there")
  }
}

// Adds each row of a file, and the line that it's on. If it fails, those before the mistake stay.
pub fn add(edit found: Harbor, edit lines: List<Int>, text: Str) {
  retitled = with_distinct_extras(text)
  var reader = csv.named_reader(if retitled is some(it) { it } else { text }, ',')
  refuse_hidden_row(reader.names, reader.names, reader.line)
  reader.rename_columns(title => column_name(title))
  while reader.next() {
    refuse_hidden_row(reader.names, reader.row, reader.line)
    row = reader.decode<Row>(csv.RecordOptions { trim_cells: true })
    found.push(row.to_mooring(), row.mooring, row.boat)
    lines.push(reader.line)
  }
}
