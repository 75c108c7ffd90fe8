// The plain terminal chart, which works out every dot afresh.
import math { tau }
import unicode
import ./frame { Frame }
import ./planner { Survey }

const max_columns = 80
const max_rows = 60

// Each dot's bit in its character, by row and then column.
const dot_bits: [[u8; 2]; 4] = [[0x01, 0x08], [0x02, 0x10], [0x04, 0x20], [0x40, 0x80]]

type Cell = dots(u8) | label(Text) | rest_of_label

type Canvas { rows: List<List<Cell>> }

fn whole(x: F64) -> Int {
  x.round().to_int() else panic("a place in the frame is finite")
}

fn Canvas.dot(edit self, x: F64, y: F64) {
  (across, down) = (whole(x), whole(y))
  edit cell = @rows[down / 4][across / 2]
  if cell is :dots(bits) { cell = :dots(bits | dot_bits[down % 4][across % 2]) }
}

fn Canvas.circle(edit self, center: (F64, F64), radius: F64) {
  steps = whole(radius * tau * 2.0) + 1
  for step in 0..steps {
    angle = tau * F64(step) / F64(steps)
    @dot(center.0 + radius * angle.cos(), center.1 + radius * angle.sin())
  }
}

// Centers a label on a place, unless it wouldn't fit in its circle, or would run into another.
fn Canvas.label(edit self, center: (F64, F64), radius: F64, label: Str) {
  width = unicode.display_width(label)
  if width == 0 or F64(width) + 1.0 > radius { return }
  first = whole((center.0 - F64(width)) / 2.0)
  edit row = @rows[whole(center.1) / 4]
  for column, cell in row {
    if cell is not :dots(_) and first - 1 <= column <= first + width { return }
  }

  row[first] = :label(label)
  for column in first + 1..first + width { row[column] = :rest_of_label }
}

fn Canvas.text(self) -> Text {
  var out = ""
  for row in @rows {
    var line = ""
    for cell in row {
      match cell {
        :dots(0) => line.push(' ')
        :dots(bits) => line.push_char(Char.of(0x2800 + u32(bits)) else panic("that's Braille"))
        :label(label) => line.add(label)
        :rest_of_label => {}
      }
    }

    out.add("{line.trim_end()}\n")
  }

  out
}

pub fn text(survey: Survey) -> Text {
  frame = Frame.around(survey.before, F64(2 * max_columns - 1), F64(4 * max_rows - 1))
  blank_row = List.filled(max_columns, Cell.dots(0))
  var canvas = Canvas { rows: List.filled(whole(frame.height + 0.01) / 4 + 1, blank_row) }
  var troubled = List<Text>()
  crowded = survey.moorings_in_conflict()
  for at, swing in survey.before {
    (center, radius) = (frame.place(swing.mooring.anchor), frame.span(swing.widest()))
    conflict_mark = if crowded.has(at) { "!" } else { "" }
    lift_mark = if swing.lift() is none { "" } else { "^" }
    canvas.circle(center, radius)
    label = "{swing.mooring.name}{conflict_mark}{lift_mark}"
    canvas.label(center, radius, label)
    if label != swing.mooring.name { troubled.push(label) }
  }

  meters_per_column = (2.0 / frame.scale).to_fixed(1)
  chart = "{canvas.text()}! could touch a neighbor, ^ anchor lifted. North is up, and a column is {meters_per_column} m.\n"
  missing = troubled.count(label => not canvas.rows.any(row => row.has(:label(label))))
  if missing == 0 { return chart }
  noun = if troubled.size == 1 { "mooring" } else { "moorings" }
  "{chart}No room to mark {missing} of {troubled.size} {noun} with ! or ^. The report lists them all.\n"
}
