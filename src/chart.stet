// Draws a survey for a terminal, in Braille characters, each of which is 2 by 4 dots.
import math { tau }
import unicode
import ./frame { Frame }
import ./survey { Survey }

const max_columns = 80
const max_rows = 60

// Each dot's bit in its character, by row and then column.
const dot_bits: [[u8; 2]; 4] = [[0x01, 0x08], [0x02, 0x10], [0x04, 0x20], [0x40, 0x80]]

// The first two lists go by rows. A label hides the dots of its cells: the first of those has all
// of its text, and the rest have an empty one. `outlines` keeps the points of the circles that have
// few, by how many that is, since a large harbor's circles are all small.
type Canvas { is_dot: List<Bool>, labels: List<Text?>, outlines: List<List<(F64, F64)>> }

const kept_outlines = 128

fn Canvas.new(rows: Size) -> Canvas {
  Canvas {
    is_dot: List.filled(8 * rows * max_columns, false),
    labels: List<Text?>.filled(rows * max_columns, none),
    outlines: List.filled(kept_outlines, List<(F64, F64)>()),
  }
}

inline fn whole(x: F64) -> Int {
  x.round().to_int() else panic("a place in the frame is finite")
}

fn outline(steps: Size) -> List<(F64, F64)> {
  List.filled_by(steps, step => {
    angle = tau * F64(step) / F64(steps)
    (angle.cos(), angle.sin())
  })
}

inline fn add_dots(edit is_dot: [Bool], center: (F64, F64), radius: F64, points: [(F64, F64)]) {
  for (x, y) in points {
    is_dot[whole(center.1 + radius * y) * 2 * max_columns + whole(center.0 + radius * x)] = true
  }
}

inline fn Canvas.circle(edit self, center: (F64, F64), radius: F64) {
  steps = whole(radius * tau * 2.0) + 1
  if steps >= kept_outlines {
    return add_dots(edit @is_dot, center, radius, outline(steps))
  }

  if @outlines[steps].is_empty() { @outlines[steps] = outline(steps) }
  add_dots(edit @is_dot, center, radius, @outlines[steps])
}

fn can_hold(radius: F64, columns: Int) -> Bool { F64(columns) + 1.0 <= radius }

// Centers a label on a place. It's left out if it wouldn't fit in the circle that's around it, or
// if it would run into another, since the two might then read as a third mooring's. Returns
// whether it's shown.
fn Canvas.label(edit self, center: (F64, F64), radius: F64, label: Str) -> Bool {
  width = unicode.display_width(label)
  if width == 0 or not can_hold(radius, width) { return false }
  first = whole((center.0 - F64(width)) / 2.0)
  edit row = @labels.chunk(whole(center.1) / 4, max_columns)
  with_gaps = row[max(first - 1, 0)..min(first + width + 1, max_columns)]
  if with_gaps.any(it => it is not none) { return false }
  for at in 0..width {
    row[first + at] = Text(if at == 0 { label } else { "" })
  }

  true
}

fn Canvas.dots_at(self, row: Size, column: Size) -> Char {
  var bits: u8 = 0
  for down, pair in dot_bits {
    for across, bit in pair {
      if @is_dot[(4 * row + down) * 2 * max_columns + 2 * column + across] { bits |= bit }
    }
  }

  if bits == 0 {
    ' '
  } else {
    Char.of(0x2800 + u32(bits)) else panic("that's a Braille pattern")
  }
}

fn Canvas.text(self) -> Text {
  var out = ""
  for row in 0..@labels.size / max_columns {
    var line = ""
    for column, label in @labels.chunk(row, max_columns) {
      if label is some(it) { line.add(it) } else { line.push_char(@dots_at(row, column)) }
    }

    out.add("{line.trim_end()}\n")
  }

  out
}

// `troubled` moorings should have a mark, and `marked` of those do.
fn missing_marks(marked: Int, troubled: Int) -> Text {
  if marked == troubled { return "" }
  noun = if troubled == 1 { "mooring" } else { "moorings" }
  "No room to mark {troubled - marked} of {troubled} {noun} with ! or ^. The report lists them all.\n"
}

pub simd fn text(survey: Survey) -> Text {
  frame = Frame.around(survey.plan, [:before], F64(2 * max_columns - 1), F64(4 * max_rows - 1))
  var canvas = Canvas(whole(frame.height + 0.01) / 4 + 1), troubled = 0, marked = 0
  harbor = survey.plan.harbor
  for at, swing in survey.plan.before {
    (center, radius) = (frame.place(harbor.mooring(at).anchor), frame.span(swing.widest()))
    canvas.circle(center, radius)
    has_mark = survey.is_in_conflict[at] | swing.is_lifted()
    troubled += Int(has_mark)
    if not can_hold(radius, 1) { continue }
    conflict_mark = if survey.is_in_conflict[at] { "!" } else { "" }
    lift_mark = if swing.is_lifted() { "^" } else { "" }
    is_shown = canvas.label(center, radius, "{harbor.name(at)}{conflict_mark}{lift_mark}")
    marked += Int(has_mark and is_shown)
  }

  meters_per_column = (2.0 / frame.scale).to_fixed(1)
  legend =
    "! could touch a neighbor, ^ anchor lifted. North is up, and a column is {meters_per_column} m."
  "{canvas.text()}{legend}\n{missing_marks(marked, troubled)}"
}
