// Reads the rows that nearly every file has, a block at a time. It gives up on anything else, and
// on any mistake, and leaves those to the CSV library.
import csv
import masks
import /src/harbor {
  Block, Name, Packed, PackedCoordinate, PackedLength, PackedLevel, PackedSize, Weight,
}
import /src/names { is_simple_byte, max_simple_size }
import ./columns { column_name }

type Kind = words | length | weight

table Field    | kind: Kind {
  mooring      | :words
  x            | :length
  y            | :length
  depth        | :length
  chain        | :length
  chain_weight | :weight
  rope         | :length
  rope_weight  | :weight
  boat         | :words
  length       | :length
  beam         | :length
  height       | :length
  draft        | :length
  other        | :words
}

// What each column holds.
pub type Layout { fields: List<Field> }

pub fn Layout.of(header: [u8]) -> Layout? {
  reader = csv.named_reader(try header.utf8(), ',') catch _ { return none }

  // A title with a line break may hide a row, which only the slower reader checks for. The header
  // ends at its first line feed, so a carriage return is the only break that a title can have.
  if reader.names.any(title => title.has('\r')) { return none }
  column_names = reader.names.map(title => column_name(title))
  if Set.of(column_names).size != column_names.size { return none }
  fields = column_names.map(name => Field.from_name(name) else :other)
  if Field.all.all(it => it is :other or fields.has(it)) { Layout { fields } } else { none }
}

const cell_ends = ascii_set(",\r\n\"")
const quote_ends = ascii_set("\r\n\"")
const blanks = ascii_set(" \t")

inline fn ends_cell(byte: u8) -> Bool { byte is ',' | '\n' | '\r' }

// A cell's text is from `start` up to `stop`, without its quotes or blanks, and the cell itself
// goes on to `end`.
data Cell { start: Size, stop: Size, end: Size, is_simple_name: Bool = false }

inline fn Cell.padded(self, text: [u8]) -> ([u8], Size) {
  (text[@start..@start + max_simple_size], @stop - @start)
}

fn Cell.to_name(self, text: [u8]) -> Name? { Name.of(try text[@start..@stop].utf8()) }

fn cell_at(text: [u8], at: Size) -> Cell? {
  is_quoted = text[at] == '"'
  inner = at + Int(is_quoted)
  rest = text[inner..]
  size = if is_quoted { rest.find_in_or_end(quote_ends) } else { rest.find_in_or_end(cell_ends) }
  if is_quoted and rest[size] != '"' { return none }
  start = inner + rest[..size].skip(0, blanks)
  stop = start + text[start..inner + size].trim_end_chars(blanks).size
  Cell { start, stop, end: inner + size + Int(is_quoted) }
}

inline fn name_at(text: [u8], at: Size) -> Cell? {
  if at + max_simple_size < text.size {
    padded = text[at..at + max_simple_size]
    stops = masks.bitmask_x32(k => (not is_simple_byte(padded[k])) | (padded[k] == ','))
    end = at + stops.trailing_zeros()
    if end > at and ends_cell(text[end]) and text[at] != ' ' and text[end - 1] != ' ' {
      return Cell { start: at, stop: end, end, is_simple_name: true }
    }
  }

  cell_at(text, at)
}

// This is more than any length has, and far too few to overflow.
const max_digits = 15

// A number's digits without their point, how many of them follow it, and where its cell ends.
data Number { digits: Int, places: Size, end: Size }

const each_byte: u64 = 0x0101_0101_0101_0101

// Reads a cell such as 12, 1.5 or 12345.67 from one word, with no loop.
inline fn short_number_at(text: [u8], at: Size) -> Number? {
  if at + 8 >= text.size { return none }
  word = text.load_le64(at)
  below_minus = ~((word | (0x80 * each_byte)) -% ('-' * each_byte)) & (0x80 * each_byte)
  size = below_minus.trailing_zeros() / 8
  if size == 0 or not ends_cell(text[at + size]) { return none }

  // Each digit becomes its value, with the last in the top byte, and then the point is closed up.
  point = u64('.' ^ '0')
  var values = (word ^ ('0' * each_byte)) <<% (64 - 8 * size), places = 0
  if (values >> 40) & 0xff == point and size > 3 {
    (values, places) = ((values & (0xffff << 48)) | ((values & 0xff_ffff_ffff) << 8), 2)
  } else if (values >> 48) & 0xff == point and size > 2 {
    (values, places) = ((values & (0xff << 56)) | ((values & 0xffff_ffff_ffff) << 8), 1)
  }

  if ((values +% (0x76 * each_byte)) | values) & (0x80 * each_byte) != 0 { return none }
  pairs = (values *% 10 +% (values >> 8)) & 0x00ff_00ff_00ff_00ff
  fours = (pairs *% 100 +% (pairs >> 16)) & 0x0000_ffff_0000_ffff
  Number { digits: Int((fours *% 10_000 +% (fours >> 32)) & 0xffff_ffff), places, end: at + size }
}

// Returns the digits before and after the point of a number such as 12 or 0.25.
fn parts_of(number: [u8]) -> ([u8], [u8])? {
  (whole, fraction) = number.cut('.')
  parts = [whole, fraction else "0".bytes]
  if parts.any(it => it.is_empty() or not it.all(byte => byte.is_digit())) { return none }
  (whole, fraction else number[..0])
}

// Reads any cell with few enough digits.
fn number_at(text: [u8], at: Size) -> Number? {
  cell = try cell_at(text, at)
  is_negative = text[cell.start] == '-'
  (whole, fraction) = try parts_of(text[cell.start + Int(is_negative)..cell.stop])
  if whole.size + fraction.size > max_digits { return none }
  var digits = 0
  for part in [whole, fraction] {
    for byte in part { digits = 10 * digits + (byte - '0') }
  }

  Number {
    digits: if is_negative { -digits } else { digits },
    places: fraction.size,
    end: cell.end,
  }
}

// These two return a cell's value and where it ends.
inline fn centimeters_at(text: [u8], at: Size) -> (i32, Size)? {
  Number { digits, places, end } = try (short_number_at(text, at) else number_at(text, at))
  if places > 2 { return none }
  (
    try i32.of(if places == 2 { digits } else if places == 1 { digits * 10 } else { digits * 100 }),
    end,
  )
}

inline fn weight_at(text: [u8], at: Size) -> (Weight, Size)? {
  // Both sides of this division are exact, so it's rounded just as the library's would be.
  if short_number_at(text, at) is some(number) {
    return (try Weight.of(F64(number.digits) / [1.0, 10.0, 100.0][number.places]), number.end)
  }

  cell = try cell_at(text, at)
  number = text[cell.start..cell.stop]
  _ = try parts_of(number)
  (try Weight.of(try number.to_float()), cell.end)
}

inline fn packed_of(lengths: [i32; 14], weights: [Weight; 14]) -> Packed? {
  Packed {
    chain_weight: weights[Int(Field.chain_weight)],
    rope_weight: weights[Int(Field.rope_weight)],
    x: try PackedCoordinate.of(lengths[Int(Field.x)]),
    y: try PackedCoordinate.of(lengths[Int(Field.y)]),
    depth: try PackedLevel.of(lengths[Int(Field.depth)]),
    chain: try PackedLength.of(lengths[Int(Field.chain)]),
    rope: try PackedLength.of(lengths[Int(Field.rope)]),
    draft: try PackedLength.of(lengths[Int(Field.draft)]),
    length: try PackedSize.of(try u16.of(lengths[Int(Field.length)])),
    beam: try PackedSize.of(try u16.of(lengths[Int(Field.beam)])),
    height: try PackedSize.of(try u16.of(lengths[Int(Field.height)])),
  }
}

// Reads up to a block of whole lines, each of which has to be a row.
pub simd fn Layout.read(self, text: [u8]) -> Block? {
  require text.last() == '\n'

  if text.utf8() is none { return none }
  var block = Block(), at: Size = 0
  var lengths = [i32(0); 14], weights = [Weight(0.0); 14]
  var name = Cell { start: 0, stop: 0, end: 0 }, boat_name = name
  while at < text.size {
    for column, field in @fields {
      if field.kind is :length {
        (lengths[Int(field)], at) = try centimeters_at(text, at)
      } else if field.kind is :weight {
        (weights[Int(field)], at) = try weight_at(text, at)
      } else {
        cell = try name_at(text, at)
        if field is :mooring { name = cell } else if field is :boat { boat_name = cell }
        at = cell.end
      }

      if column + 1 < @fields.size {
        if text[at] != ',' { return none }
      } else {
        if text[at] == '\r' { at += 1 }
        if text[at] != '\n' { return none }
      }

      at += 1
    }

    block.push(try packed_of(lengths, weights))
    if name.is_simple_name and boat_name.is_simple_name {
      block.names.push_simple(name.padded(text), boat_name.padded(text))
    } else {
      block.names.push(try name.to_name(text), try boat_name.to_name(text))
    }
  }

  block.names.shrink_to_fit()
  block
}
