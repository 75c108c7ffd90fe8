// Reads the rows that nearly every file has, a block at a time. It gives up on anything else, and
// on any mistake, and leaves those to the CSV library.
import csv
import ./harbor {
  Block, Name, Packed, PackedCoordinate, PackedLength, PackedLevel, PackedSize, Weight,
}

type Kind = name | length | weight | ignored

table Field    | kind: Kind {
  mooring      | :name
  x            | :length
  y            | :length
  depth        | :length
  chain        | :length
  chain_weight | :weight
  rope         | :length
  rope_weight  | :weight
  boat         | :name
  length       | :length
  beam         | :length
  height       | :length
  draft        | :length
  other        | :ignored
}

// What each column holds.
pub type Layout { fields: List<Field> }

pub fn Layout.of(header: [u8]) -> Layout? {
  reader = csv.named_reader(try header.utf8(), ',') catch _ { return none }
  titles = reader.names.map(name => name.trim().lower_ascii())
  if Set.of(titles).size != titles.size { return none }
  fields = titles.map(title => Field.from_name(title) else :other)
  if Field.all.all(it => it is :other or fields.has(it)) { Layout { fields } } else { none }
}

const cell_ends = ascii_set(",\r\n\"")
const quote_ends = ascii_set("\r\n\"")
const blanks = ascii_set(" \t")

// Returns a cell without its quotes or blanks, and where it ends.
inline fn cell_at(text: [u8], at: Size) -> ([u8], Size)? {
  is_quoted = text[at] == '"'
  start = at + Int(is_quoted)
  rest = text[start..]
  size = if is_quoted { rest.find_in_or_end(quote_ends) } else { rest.find_in_or_end(cell_ends) }
  if is_quoted and rest[size] != '"' { return none }
  (rest[..size].trim_chars(blanks), start + size + Int(is_quoted))
}

// Any whole number with this many digits is exactly an F64.
const max_digits = 15
const powers_of_ten: List<F64> = List.filled_by(max_digits + 1, n => F64(10.pow(n)))

// A number's digits without their point, and how many of them follow it. `digits` means nothing if
// there are over `max_digits`.
data Number { is_negative: Bool, digits: Int, count: Size, places: Size, end: Size }

inline fn add_digits(text: [u8], from: Size, edit digits: Int) -> Size {
  var at = from
  while text.get(at) is some(byte) and byte.is_digit() {
    digits = digits *% 10 +% (Int(byte) - '0')
    at += 1
  }

  at
}

// Reads a number such as 12 or -0.25.
inline fn number_at(text: [u8], at: Size) -> Number? {
  is_negative = text.get(at) == '-'
  var digits = 0
  start = at + Int(is_negative)
  point = add_digits(text, start, edit digits)
  if point == start { return none }
  if text.get(point) != '.' {
    return Number { is_negative, digits, count: point - start, places: 0, end: point }
  }

  end = add_digits(text, point + 1, edit digits)
  if end == point + 1 { return none }
  Number { is_negative, digits, count: end - start - 1, places: end - point - 1, end }
}

inline fn Number.centimeters(self) -> i32? {
  if @count > max_digits or @places > 2 { return none }
  units = if @places == 2 { @digits } else if @places == 1 { @digits * 10 } else { @digits * 100 }
  i32.of(if @is_negative { -units } else { units })
}

inline fn Number.weight(self, text: [u8]) -> Weight? {
  if @is_negative { return none }

  // Both sides of this division are exact, so it's rounded just as the library's would be.
  if @count <= max_digits { return Weight.of(F64(@digits) / powers_of_ten[@places]) }
  Weight.of(try text.to_float())
}

// Returns the number that fills a cell, its text, and where the cell ends.
inline fn number_cell_at(text: [u8], at: Size) -> (Number, [u8], Size)? {
  if number_at(text, at) is some(number) and text[number.end] is ',' | '\n' | '\r' {
    return (number, text[at..number.end], number.end)
  }

  (cell, end) = try cell_at(text, at)
  number = try number_at(cell, 0)
  if number.end == cell.size { (number, cell, end) } else { none }
}

inline fn packed_of(lengths: [i32; 14], weights: [Weight; 14]) -> Packed? {
  Packed {
    chain_weight: weights[Int(Field.chain_weight)],
    rope_weight: weights[Int(Field.rope_weight)],
    x: try PackedCoordinate.of(lengths[Int(Field.x)]),
    y: try PackedCoordinate.of(lengths[Int(Field.y)]),
    depth: try PackedLevel.of(lengths[Int(Field.depth)]),
    chain: try PackedLength.of(lengths[Int(Field.chain)]),
    rope: try PackedLength.of(lengths[Int(Field.rope)]),
    draft: try PackedLength.of(lengths[Int(Field.draft)]),
    length: try PackedSize.of(try u16.of(lengths[Int(Field.length)])),
    beam: try PackedSize.of(try u16.of(lengths[Int(Field.beam)])),
    height: try PackedSize.of(try u16.of(lengths[Int(Field.height)])),
  }
}

// Reads up to a block of whole lines, each of which has to be a row.
pub simd fn Layout.read(self, text: [u8]) -> Block? {
  require text.last() == '\n'

  if text.utf8() is none { return none }
  var block = Block(), at: Size = 0
  var lengths = [i32(0); 14], weights = [Weight(0.0); 14], name = text[..0], boat_name = text[..0]
  while at < text.size {
    for column, field in @fields {
      match field.kind {
        :length => {
          (number, _, end) = try number_cell_at(text, at)
          (lengths[Int(field)], at) = (try number.centimeters(), end)
        }
        :weight => {
          (number, cell, end) = try number_cell_at(text, at)
          (weights[Int(field)], at) = (try number.weight(cell), end)
        }
        :name | :ignored => {
          (cell, end) = try cell_at(text, at)
          if field is :mooring { name = cell } else if field is :boat { boat_name = cell }
          at = end
        }
      }

      if column + 1 < @fields.size {
        if text[at] != ',' { return none }
      } else {
        if text[at] == '\r' { at += 1 }
        if text[at] != '\n' { return none }
      }

      at += 1
    }

    block.push(try packed_of(lengths, weights))
    if not block.names.push_if_simple(name, boat_name) {
      block.names.push(try Name.of(try name.utf8()), try Name.of(try boat_name.utf8()))
    }
  }

  block.names.shrink_to_fit()
  block
}
