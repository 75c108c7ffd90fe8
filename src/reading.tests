import random
import ./fixtures { header, parse }
import ./harbor { Boat, Line, Mooring, Point }
import ./plain/register

const row = "A1,10,-20.5,4,15,4.5,6,0.03,Tern,9,3,1.5,1.4"

fn rows_of(found: Harbor) -> List<(Text, Text, Mooring)> {
  List.filled_by(found.size, at => ("{found.name(at)}", "{found.boat_name(at)}", found.mooring(at)))
}

fn complaint(text: Str) -> Text {
  _ = parse(text) catch e { return "{e}" }
  "accepted"
}

test "each column goes to its own field" {
  line = Line { chain: 15, chain_weight: 4.5, rope: 6, rope_weight: 0.03 }
  boat = Boat { length: 9, beam: 3, height: 1.5, draft: 1.4 }
  mooring = Mooring { anchor: Point { x: 10, y: -20.5 }, depth: 4, line, boat }
  expect rows_of(parse(header + row)) == [("A1", "Tern", mooring)]
}

test "a spreadsheet's mark, capitals, spaces, line endings and extra columns are accepted" {
  titles = header.trim().upper_ascii().replace(",", ", ")
  expect rows_of(parse("\u{feff}{titles},Owner\r\n{row.replace(",", " , ")},Ann\r\n\r\n"))
    == rows_of(parse(header + row))
}

test "two extra columns may have the same title" {
  expect complaint("{header.trim()},Phone,{each("Phone", "phone")}\n{row},123,456\n") == "accepted"
}

test "extra columns change nothing, whatever their titles and wherever they are" (seed: u32) {
  var rng = random.new(seed)
  second_row = [row.replace("A1", "A2"), Text(row), row.replace(",15,", ",-1,")][rng.below(3)]
  var lines =
    [Text(header.trim()), Text(row), second_row].map(it => it.split(',').map(c => Text(c)))
  without = outcome(lines.map(it => it.join(",") + "\n").join("").bytes, 1000)
  for _ in 0..1 + rng.below(5) {
    at = rng.below(lines[0].size + 1)
    title = ["notes", "Notes", " notes ", "\"notes\"", "other", "", " ", "\"a,b\""][rng.below(8)]
    for number, edit cells in lines {
      cells.insert(at, if number == 0 { title } else { "7" })
    }
  }

  expect outcome(lines.map(it => it.join(",") + "\n").join("").bytes, 1000) == without
}

test "a column that's needed can't be there twice" {
  title = each("depth", "Depth", " depth")
  expect complaint("{header.trim()},notes,{each("notes", "owner")},{title}\n{row},7,7,7\n")
    == "two columns have the same name, on line 1"
}

test "a mistake is named with its line" {
  expect complaint(each("", header)) == "there are no moorings"
  expect complaint("{header}{row}\n{row}") == "line 3: there's already a mooring called A1"
  expect complaint(header + row.replace(",15,", ",-1,"))
    == "chain: must be from 0 to 1000, on line 2"
  expect complaint(header + row.replace("4.5", "nan"))
    == "chain_weight: must be from 0 to 1000, on line 2"
  expect complaint(header + row.replace("-20.5", "1.234"))
    == "y: must be a number with at most 2 decimal places, on line 2"
  expect complaint(header + row.replace("Tern", each("", "T\u{1b}", "T\tT")))
    == "boat: can't be blank or hold control characters, on line 2"
  expect complaint(header.replace("draft", "keel") + row).starts_with("draft: there's no column")
}

test "damaged input is refused or read, and never panics" (position: u16, new_byte: u8?) {
  var input = copy (header + row).bytes
  index = Int(position) % input.size
  if new_byte is some(byte) { input[index] = byte } else { input.truncate(index) }
  _ = complaint(input.utf8_lossy())
}

// What the plain reader makes of a file, or its complaint.
fn plain_outcome(input: [u8]) -> Text {
  text = input.utf8() else return "the harbor isn't UTF-8 text"
  moorings = register.parse(text) catch e { return "{e}" }
  rows = moorings.map(it => {
    boat = it.boat
    size = Boat { length: boat.length, beam: boat.beam, height: boat.height, draft: boat.draft }
    (
      Text(it.name),
      Text(boat.name),
      Mooring { anchor: it.anchor, depth: it.depth, line: it.line, boat: size },
    )
  })

  "{rows}"
}

// The same, from a file that arrives in pieces of this size.
fn outcome(input: [u8], piece: Int) -> Text {
  var reading = Reading(), used = 0
  for end in 0..input.size by piece { used += reading.add(input[used..end]) }
  found = reading.finish(input[used..]) catch e { return "{e}" }
  "{rows_of(found)}"
}

const odd_cells: List<Str> = [
  "",
  " ",
  "0",
  "-0",
  "-0.00",
  "+1",
  "007",
  "1.",
  ".5",
  "-",
  "1.5.",
  "1.500",
  "1.005",
  "1e2",
  " 2\t",
  "2 2",
  "500",
  "500.01",
  "655.37",
  "1000",
  "1000.01",
  "-1000",
  "-1000.01",
  "10000000",
  "-10000000.01",
  "42949672.97",
  "0.1234567890123456789",
  "0.30000000000000004",
  "18446744073709551617",
  "nan",
  "\"3\"",
  "\" 3 \"",
  " \"3\"",
  "\"3\" ",
  "\"3",
  "3\"",
  "\"\"",
  "\"a,b\"",
  "\"a\"\"b\"",
  "\"a\nb\"",
  "\",,,,,,\n,,,,,\"",
  "\",,,,,,\n,,,,,,\"",
  "\",,,,,,\r,,,,,,\"",
  "\",,,,,,,,,,,,\"",
  "a\rb",
  "3\r",
  "\u{a0}",
  "\u{a0}a",
  "\u{feff}a",
  "M\u{e5}ke",
  "a\u{202e}",
  "\u{7f}",
  "<&>",
  "A1",
  "1,1",
  "12345.67",
  "123456.78",
  "00000001",
  "1..5",
  "1.2.3",
  ".25",
  "1/2",
  "1:2",
  "1-2",
  "1\u{ac}",
  "a ",
  "abcdefghijklmnopqrstuvwxyzabcdef",
  "abcdefghijklmnopqrstuvwxyzabcdefg",
]

test "any cell in any column is read as the plain reader reads it" (column: u8, is_windows: Bool) {
  ending = if is_windows { "\r\n" } else { "\n" }
  for odd in odd_cells {
    var cells = "{row.replace("A1", "A2")},x".split(',').map(it => Text(it))
    cells[Int(column) % cells.size] = odd
    input = ["{header.trim()},other", "{row},", cells.join(","), "A3{row},", ""].join(ending)
    expect outcome(input.bytes, 1000) == plain_outcome(input.bytes)
  }
}

test "a header in any order, with any title, is read as the plain reader reads it" (seed: u32) {
  var rng = random.new(seed), order = List.filled_by(14, at => at)
  rng.shuffle(edit order)
  odd = rng.choice(["owner", "\"a,b\"", "\"a\nb\"", "", "x", " X", "\u{feff}x"]) else panic("empty")
  lines = ["{header.trim()},{odd}", "{row},7"].map(line => {
    cells = line.split_n(',', 14)
    order.map(at => Text(cells[at])).join(",")
  })

  input = "{rng.choice(["", "", "\u{feff}", "\n"]) else ""}{lines.join("\n")}\n"
  expect outcome(input.bytes, 50) == plain_outcome(input.bytes)
}

test "a long, damaged file that arrives in pieces is read as the plain reader reads it" (
  seed: u32,
) {
  var rng = random.new(seed), input = copy header.bytes
  for at in 0..block_size * rng.below(3) + rng.below(3) * rng.below(20) {
    name = if rng.below(1000) == 0 { rng.below(at + 1) } else { at }
    input.extend("M{name},{at},0,4,15,4.5,6,0,B,9,3,1,1\n")
    if rng.below(1000) == 0 { input.push('\n') }
  }

  for _ in 0..rng.below(3) {
    input[rng.below(input.size)] =
      rng.choice([u8('\n'), '"', ',', ' ', '7', 0xff]) else panic("empty")
  }

  if rng.below(4) == 0 { input.pop() }
  expect outcome(input, 1 + rng.below(20_000)) == plain_outcome(input)
}

test "ordinary rows don't need the library" {
  rows = [
    row,
    "A2, 1, 2.5, -3, 4, 5, 6, 0.30000000000000004, M\u{e5}ke, 9, 3, 1, 0",
    row.replace("A1", "\"A,3\""),
  ]
  input = header + rows.join(each("\n", "\r\n")) + "\n"
  var reading = Reading()
  expect reading.add(input.bytes, is_last: true) == input.size
}

fn hiding(line: Int) -> Text { "line {line}: a quoted cell may hide a row" }

test "a cell with a line break and 12 commas is refused in any column, and in the header" {
  cell = "\"{each("a\"\"", "")},,,,,,{each("\n", "\r\n", "\r")},,,,,,\""
  number = each(0..3)
  for column in 0..14 {
    var lines =
      ["{header.trim()},notes", "{row},", "B{row},"].map(it => it.split(',').map(c => Text(c)))
    lines[number][column] = cell
    expect complaint(lines.map(it => it.join(",") + "\n").join("")) == hiding(number + 1)
  }
}

test "a cell that may hide a row is named by the line where its row begins, whatever else is wrong" {
  (titles, cell) = ("{header.trim()},notes,{each("notes", "owner")}\n", "\"\n,,,,,,,,,,,,\"")
  rows = List.filled_by(300, at => "M{at}{row},,\n").join("")
  expect complaint("\n{header.trim()},{cell}\n{row},\n") == hiding(2)
  expect complaint("{titles}{rows}\n{row},\"a\nb\",{cell}\n") == hiding(303)
  expect complaint("{titles}{row},{cell}{each("", ",,,")}\n") == hiding(2)
  expect complaint("{titles}{row},,\n{each(Text(row), "-1{row}0000")},,\nB{row},,{cell}")
    == hiding(4)
}

test "several ditto marks can't hide a row by leaving its commas in another cell" {
  input = """
    owner,club,{header.trim()},phone,notes
    Ann,RYC,{row},",new
    ",",B{row},123,"
    """
  expect complaint(input) == hiding(2)
}

test "notes may have a line break in one cell, and any number of commas in another" {
  commas = ",".repeat(each(0..30))
  expect complaint("{header.trim()},notes,owner\n{row},\"a,b\nc\",\"{commas}\"\n") == "accepted"
}

// Extra columns are usually at either end.
fn places_for_notes(edit rng: random.Rng) -> List<Int> {
  List.filled_by(1 + rng.below(4), at => [0, 13 + at, rng.below(14 + at)][rng.below(3)])
}

// This goes by what was typed, and not by the rules of CSV.
test "wherever quote marks stray among the notes, each row is read or the file is refused" (
  seed: u32,
) {
  var rng = random.new(seed)
  places = places_for_notes(edit rng)
  names = List.filled_by(2 + rng.below(2), at => "M{at}")
  lines = [Text(header.trim())] + names.map(name => row.replace("A1", name))
  mark = ["\"", "\"\"\""][rng.below(2)]
  ending = ["\n", "\r\n"][rng.below(2)]

  // Each bit of `marked` is one of the notes on two of the lines.
  first = rng.below(lines.size - 1)
  for marked in 0..1 << (2 * places.size) {
    var input = ""
    for number, line in lines {
      var cells = line.split(',').map(it => Text(it))
      for rank, at in places {
        is_marked = first <= number < first + 2 and (marked >> (2 * rank + number - first)) & 1 == 1
        cells.insert(at, if is_marked { mark } else { "note {rank}" })
      }

      input.add(cells.join(",") + ending)
    }

    found = parse(input) catch _ { continue }
    expect rows_of(found).map(it => it.0) == names
  }
}
