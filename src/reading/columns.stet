// The columns that a harbor's file has to have, and how their titles are matched.
import csv
import /src/harbor { Boat, BoatSize, Coordinate, Length, Level, Line, Mooring, Name, Point, Weight }

pub data Row {
  mooring: Name,
  x: Coordinate,
  y: Coordinate,
  depth: Level,
  chain: Length,
  chain_weight: Weight,
  rope: Length,
  rope_weight: Weight,
  boat: Name,
  length: BoatSize,
  beam: BoatSize,
  height: BoatSize,
  draft: Length,
}

pub Row is csv.Csv

pub fn Row.to_mooring(self) -> Mooring {
  Mooring {
    anchor: Point { x: @x, y: @y },
    depth: @depth,
    line: Line {
      chain: @chain,
      chain_weight: @chain_weight,
      rope: @rope,
      rope_weight: @rope_weight,
    },
    boat: Boat { length: @length, beam: @beam, height: @height, draft: @draft },
  }
}

pub fn column_name(title: Str) -> Text { title.trim().lower_ascii() }

const needed: List<Text> = csv.column_names<Row>()

pub fn is_needed(name: Str) -> Bool { needed.has(name) }
