// What the harbormaster enters: moorings, their lines and their boats, read from CSV.
import csv

// Lengths are whole centimeters, so that comparing them is exact.
pub type Meters = Decimal(2)

// The ranges are far beyond any real harbor, and keep the arithmetic from overflowing. A Coordinate
// has room for UTM's.
pub type Coordinate = Meters
  where -10_000_000 <= it <= 10_000_000, "must be from -10000000 to 10000000"

pub type Level = Meters where -1000 <= it <= 1000, "must be from -1000 to 1000"
pub type Length = Meters where 0 <= it <= 1000, "must be from 0 to 1000"
pub type BoatSize = Meters where 0 < it <= 500, "must be above 0, and at most 500"

// Kilograms per meter, weighed in water.
pub type Weight = F64 where 0.0 <= it <= 1000.0, "must be from 0 to 1000"

pub type Name = Text where is_name(it), "can't be blank or hold control characters"

fn is_name(text: Str) -> Bool {
  not text.is_blank() and not text.char_list().any(c => c.is_unsafe_to_print() or c < ' ')
}

// Chain runs from the anchor, and rope from the chain to the surface. Either may have no length.
pub data Line { chain: Length, chain_weight: Weight, rope: Length, rope_weight: Weight }

pub fn Line.length(self) -> Meters { @chain + @rope }

// `height` is the average height of the hull and cabin above the water.
pub data Boat { name: Name, length: BoatSize, beam: BoatSize, height: BoatSize, draft: Length }

// `x` is to the east, and `y` to the north.
pub data Point { x: Coordinate, y: Coordinate }

// `depth` is below chart datum, so it's negative where the seabed dries.
pub data Mooring { name: Name, anchor: Point, depth: Level, line: Line, boat: Boat }

data Row {
  mooring: Name,
  x: Coordinate,
  y: Coordinate,
  depth: Level,
  chain: Length,
  chain_weight: Weight,
  rope: Length,
  rope_weight: Weight,
  boat: Name,
  length: BoatSize,
  beam: BoatSize,
  height: BoatSize,
  draft: Length,
}

Row is csv.Csv

fn Row.to_mooring(self) -> Mooring {
  Mooring {
    name: @mooring,
    anchor: Point { x: @x, y: @y },
    depth: @depth,
    line: Line {
      chain: @chain,
      chain_weight: @chain_weight,
      rope: @rope,
      rope_weight: @rope_weight,
    },
    boat: Boat { name: @boat, length: @length, beam: @beam, height: @height, draft: @draft },
  }
}

pub type Invalid = no_moorings | repeated_name(name: Text, line: Int)

Invalid is Shown {
  fn text(self) -> LogLine {
    match self {
      :no_moorings => "there are no moorings"
      :repeated_name(name, line) => "line {line}: there's already a mooring called {name}"
    }
  }
}

pub fn parse(text: Str) -> List<Mooring> {
  var reader = csv.named_reader(text, ','), moorings = List<Mooring>(), names = Set<Text>()
  reader.rename_columns(name => name.trim().lower_ascii())
  while reader.next() {
    row = reader.decode<Row>(csv.RecordOptions { trim_cells: true })
    if names.has(row.mooring) { fail Invalid.repeated_name(row.mooring, reader.line) }
    names.add(row.mooring)
    moorings.push(row.to_mooring())
  }

  if moorings.is_empty() { fail Invalid.no_moorings }
  moorings
}
