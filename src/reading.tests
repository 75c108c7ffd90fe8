import ./fixtures { header }

const row = "A1,10,-20.5,4,15,4.5,6,0.03,Tern,9,3,1.5,1.4"

fn rows_of(found: Harbor) -> List<(Text, Text, Mooring)> {
  List.filled_by(found.size, at => ("{found.name(at)}", "{found.boat_name(at)}", found.mooring(at)))
}

fn complaint(text: Str) -> Text {
  _ = parse(text) catch e { return "{e}" }
  "accepted"
}

test "each column goes to its own field" {
  line = Line { chain: 15, chain_weight: 4.5, rope: 6, rope_weight: 0.03 }
  boat = Boat { length: 9, beam: 3, height: 1.5, draft: 1.4 }
  mooring = Mooring { anchor: Point { x: 10, y: -20.5 }, depth: 4, line, boat }
  expect rows_of(parse(header + row)) == [("A1", "Tern", mooring)]
}

test "a spreadsheet's mark, capitals, spaces, line endings and extra columns are accepted" {
  titles = header.trim().upper_ascii().replace(",", ", ")
  expect rows_of(parse("\u{feff}{titles},Owner\r\n{row.replace(",", " , ")},Ann\r\n\r\n"))
    == rows_of(parse(header + row))
}

test "a mistake is named with its line" {
  expect complaint(each("", header)) == "there are no moorings"
  expect complaint("{header}{row}\n{row}") == "line 3: there's already a mooring called A1"
  expect complaint(header + row.replace(",15,", ",-1,"))
    == "chain: must be from 0 to 1000, on line 2"
  expect complaint(header + row.replace("4.5", "nan"))
    == "chain_weight: must be from 0 to 1000, on line 2"
  expect complaint(header + row.replace("-20.5", "1.234"))
    == "y: must be a number with at most 2 decimal places, on line 2"
  expect complaint(header + row.replace("Tern", each("", "T\u{1b}", "T\tT")))
    == "boat: can't be blank or hold control characters, on line 2"
  expect complaint(header.replace("draft", "keel") + row).starts_with("draft: there's no column")
}

test "damaged input is refused or read, and never panics" (position: u16, new_byte: u8?) {
  var input = copy (header + row).bytes
  index = Int(position) % input.size
  if new_byte is some(byte) { input[index] = byte } else { input.truncate(index) }
  _ = complaint(input.utf8_lossy())
}
