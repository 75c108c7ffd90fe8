// Keeps rule 11 in NOTES.md. By CSV's rules, all that's between two ditto marks is one cell, even
// if they're in different rows, so a mooring's row could be taken for a note.
import csv
import ./columns { Row, column_name, is_needed }

pub data HiddenRow { line: Int }

pub HiddenRow is Shown {
  fn text(self) -> LogLine { "line {@line}: a quoted cell may hide a row" }
}

const line_breaks = ascii_set("\r\n")

// The fewest that a mooring's row can have.
const commas_in_row = 12

inline fn commas_in(text: Str) -> Int { text.bytes.count(it => it == ',') }

// Two marks leave a row's commas and its line break in one cell.
fn may_hold_row(cell: Str) -> Bool {
  commas_in(cell) >= commas_in_row and cell.find_in(line_breaks) is not none
}

fn is_mooring(titles: [Text], line: Str) -> Bool {
  names =
    titles.map(title => column_name(title)).map(it => if is_needed(it) { it } else { Text("") })
  text = "{names.join(",")}\n{line.replace("\"", "")}"
  rows = csv.decode<Row>(text, ',', csv.RecordOptions { trim_cells: true }) catch _ { return false }
  not rows.is_empty()
}

// More marks can leave them in different cells, as honest notes can too. So this asks whether the
// row would be two without its quotes, and the second a mooring's.
fn is_two_rows(titles: [Text], cells: [Text]) -> Bool {
  unquoted = cells.join(",")
  lines = unquoted.split_in(line_breaks).filter(it => commas_in(it) + 1 == titles.size)
  lines.size > 1 and lines[1..].any(it => is_mooring(titles, it))
}

// Fails if the row that begins on this line may hide another, in either of those ways.
pub fn refuse_hidden_row(titles: [Text], cells: [Text], line: Int) {
  if cells.sum(it => commas_in(it)) < commas_in_row { return }
  if cells.any(it => may_hold_row(it)) or is_two_rows(titles, cells) { fail HiddenRow { line } }
}

// Finds the first row that may be hidden in a single cell. That takes no titles, so this can search
// a file that has other mistakes, as far as it's CSV.
pub fn first_in_one_cell(text: Str) -> HiddenRow? {
  var reader = csv.reader(text, ',')
  while reader.next() catch csv.ParseError(_) { false } {
    if reader.row.any(it => may_hold_row(it)) { return HiddenRow { line: reader.line } }
  }

  none
}
