// The plain way to read a harbor: every row goes through the CSV library, into a record that owns
// its names.
import csv
import /src/harbor { BoatSize, Coordinate, Length, Level, Line, Name, Point, Weight }
import /src/reading { Invalid }
import /src/reading/hidden_rows { HiddenRow }
import /src/reading/repeated_names { RepeatedName }

pub data Boat { name: Name, length: BoatSize, beam: BoatSize, height: BoatSize, draft: Length }
pub data Mooring { name: Name, anchor: Point, depth: Level, line: Line, boat: Boat }

data Row {
  mooring: Name,
  x: Coordinate,
  y: Coordinate,
  depth: Level,
  chain: Length,
  chain_weight: Weight,
  rope: Length,
  rope_weight: Weight,
  boat: Name,
  length: BoatSize,
  beam: BoatSize,
  height: BoatSize,
  draft: Length,
}

Row is csv.Csv

fn Row.to_mooring(self) -> Mooring {
  Mooring {
    name: @mooring,
    anchor: Point { x: @x, y: @y },
    depth: @depth,
    line: Line {
      chain: @chain,
      chain_weight: @chain_weight,
      rope: @rope,
      rope_weight: @rope_weight,
    },
    boat: Boat { name: @boat, length: @length, beam: @beam, height: @height, draft: @draft },
  }
}

// Numbers each column that isn't needed, if an earlier one has its title.
fn retitled(text: Str) -> Text {
  var header = csv.reader(text, ','), result = Text(text)
  _ = header.next()
  names = header.row.map(title => title.trim().lower_ascii())
  for at, name in names {
    if csv.column_names<Row>().has(name) or not names[..at].has(name) { continue }
    change = csv.Change.set(header.row_number, at, "{header.row[at]} (column {at + 1})")
    result = csv.with_changes(result, csv.Writer.for_programs(','), [change])
  }

  result
}

fn refuse_hidden_rows(text: Str) {
  var reader = csv.reader(text, ',')
  loop {
    has_row = reader.next() catch _ { false }
    if not has_row { return }
    for cell in reader.row {
      if (cell.has('\n') or cell.has('\r')) and cell.split(',').count() > 12 {
        fail HiddenRow { line: reader.line }
      }
    }
  }
}

pub fn parse(file: Str) -> List<Mooring> {
  refuse_hidden_rows(file)
  text = retitled(file)
  var reader = csv.named_reader(text, ','), moorings = List<Mooring>(), names = Set<Text>()
  reader.rename_columns(name => name.trim().lower_ascii())
  while reader.next() {
    row = reader.decode<Row>(csv.RecordOptions { trim_cells: true })
    if names.has(row.mooring) { fail RepeatedName { name: row.mooring, line: reader.line } }
    names.add(row.mooring)
    moorings.push(row.to_mooring())
  }

  if moorings.is_empty() { fail Invalid.no_moorings }
  moorings
}
