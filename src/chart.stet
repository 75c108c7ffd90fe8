// Draws a survey for a terminal, in Braille characters, each of which is 2 by 4 dots.
import math { tau }
import ./frame { Frame }
import ./survey { Survey }

const max_columns = 80
const max_rows = 60

// Each dot's bit in its character, by row and then column.
const dot_bits: [[u8; 2]; 4] = [[0x01, 0x08], [0x02, 0x10], [0x04, 0x20], [0x40, 0x80]]

// Both lists go by rows, and a letter hides the dots of its cell. `outlines` keeps the points of
// the circles that have few, by how many that is, since a large harbor's circles are all small.
type Canvas { is_dot: List<Bool>, letters: List<Char?>, outlines: List<List<(F64, F64)>> }

const kept_outlines = 128

fn Canvas.new(rows: Size) -> Canvas {
  Canvas {
    is_dot: List.filled(8 * rows * max_columns, false),
    letters: List<Char?>.filled(rows * max_columns, none),
    outlines: List.filled(kept_outlines, List<(F64, F64)>()),
  }
}

inline fn whole(x: F64) -> Int {
  x.round().to_int() else panic("a place in the frame is finite")
}

fn outline(steps: Size) -> List<(F64, F64)> {
  List.filled_by(steps, step => {
    angle = tau * F64(step) / F64(steps)
    (angle.cos(), angle.sin())
  })
}

inline fn add_dots(edit is_dot: [Bool], center: (F64, F64), radius: F64, points: [(F64, F64)]) {
  for (x, y) in points {
    is_dot[whole(center.1 + radius * y) * 2 * max_columns + whole(center.0 + radius * x)] = true
  }
}

inline fn Canvas.circle(edit self, center: (F64, F64), radius: F64) {
  steps = whole(radius * tau * 2.0) + 1
  if steps >= kept_outlines {
    return add_dots(edit @is_dot, center, radius, outline(steps))
  }

  if @outlines[steps].is_empty() { @outlines[steps] = outline(steps) }
  add_dots(edit @is_dot, center, radius, @outlines[steps])
}

fn can_hold(radius: F64, letters: Size) -> Bool { F64(letters) + 1.0 <= radius }

// Centers a label on a place. It's left out if it wouldn't fit in the circle that's around it, or
// if it would run into another, since the two might then read as a third mooring's.
fn Canvas.label(edit self, center: (F64, F64), radius: F64, letters: [Char]) {
  if not can_hold(radius, letters.size) { return }
  first = whole((center.0 - F64(letters.size)) / 2.0)
  edit row = @letters.chunk(whole(center.1) / 4, max_columns)
  with_gaps = row[max(first - 1, 0)..min(first + letters.size + 1, max_columns)]
  if with_gaps.any(it => it is not none) { return }
  for at, letter in letters { row[first + at] = letter }
}

fn Canvas.dots_at(self, row: Size, column: Size) -> Char {
  var bits: u8 = 0
  for down, pair in dot_bits {
    for across, bit in pair {
      if @is_dot[(4 * row + down) * 2 * max_columns + 2 * column + across] { bits |= bit }
    }
  }

  if bits == 0 {
    ' '
  } else {
    Char.of(0x2800 + u32(bits)) else panic("that's a Braille pattern")
  }
}

fn Canvas.text(self) -> Text {
  var out = ""
  for row in 0..@letters.size / max_columns {
    var line = ""
    for column, letter in @letters.chunk(row, max_columns) {
      line.push_char(letter else @dots_at(row, column))
    }

    out.add("{line.trim_end()}\n")
  }

  out
}

pub simd fn text(survey: Survey) -> Text {
  frame = Frame.around(survey.plan, [:before], F64(2 * max_columns - 1), F64(4 * max_rows - 1))
  var canvas = Canvas(whole(frame.height + 0.01) / 4 + 1)
  harbor = survey.plan.harbor
  for at, swing in survey.plan.before {
    (center, radius) = (frame.place(harbor.mooring(at).anchor), frame.span(swing.widest()))
    canvas.circle(center, radius)
    if not can_hold(radius, 1) { continue }
    conflict_mark = if survey.is_in_conflict[at] { "!" } else { "" }
    lift_mark = if swing.is_lifted() { "^" } else { "" }
    canvas.label(center, radius, "{harbor.name(at)}{conflict_mark}{lift_mark}".char_list())
  }

  meters_per_column = (2.0 / frame.scale).to_fixed(1)
  "{canvas.text()}! could touch a neighbor, ^ anchor lifted. North is up, and a column is {meters_per_column} m.\n"
}
