// Reads a harbor from CSV.
import csv
import ./harbor {
  Boat, BoatSize, Coordinate, Harbor, Length, Level, Line, Mooring, Name, Point, Weight,
}

data Row {
  mooring: Name,
  x: Coordinate,
  y: Coordinate,
  depth: Level,
  chain: Length,
  chain_weight: Weight,
  rope: Length,
  rope_weight: Weight,
  boat: Name,
  length: BoatSize,
  beam: BoatSize,
  height: BoatSize,
  draft: Length,
}

Row is csv.Csv

fn Row.to_mooring(self) -> Mooring {
  Mooring {
    anchor: Point { x: @x, y: @y },
    depth: @depth,
    line: Line {
      chain: @chain,
      chain_weight: @chain_weight,
      rope: @rope,
      rope_weight: @rope_weight,
    },
    boat: Boat { length: @length, beam: @beam, height: @height, draft: @draft },
  }
}

pub type Invalid = no_moorings | repeated_name(name: Text, line: Int)

Invalid is Shown {
  fn text(self) -> LogLine {
    match self {
      :no_moorings => "there are no moorings"
      :repeated_name(name, line) => "line {line}: there's already a mooring called {name}"
    }
  }
}

pub fn parse(text: Str) -> Harbor {
  var reader = csv.named_reader(text, ','), found = Harbor(), names = Set<Text>()
  reader.rename_columns(name => name.trim().lower_ascii())
  while reader.next() {
    row = reader.decode<Row>(csv.RecordOptions { trim_cells: true })
    if names.has(row.mooring) { fail Invalid.repeated_name(row.mooring, reader.line) }
    names.add(row.mooring)
    found.push(row.to_mooring(), row.mooring, row.boat)
  }

  if found.size == 0 { fail Invalid.no_moorings }
  found
}
