// Reads a harbor from CSV.
import csv
import masks
import parallel
import ./harbor { Harbor, block_size }
import ./reading/columns { Row, column_name, is_needed }
import ./reading/quick_rows { Layout }

pub type Invalid =
  | not_text
  | no_moorings
  | repeated_name(name: Text, line: Int)
  | hidden_row(line: Int)

Invalid is Shown {
  fn text(self) -> LogLine {
    match self {
      :not_text => "the harbor isn't UTF-8 text"
      :no_moorings => "there are no moorings"
      :repeated_name(name, line) => "line {line}: there's already a mooring called {name}"
      :hidden_row(line) => "line {line}: a quoted cell may hide a row"
    }
  }
}

inline fn hash(name: [u8]) -> u64 {
  var mixed: u64 = 0
  for word in name.chunks(8) {
    mixed = (mixed ^ word.load_le64_padded()) *% 0x9e37_79b9_7f4a_7c15
    mixed ^= mixed >> 32
  }

  mixed *% 0x9e37_79b9_7f4a_7c15
}

// Returns the first mooring that has the name of an earlier one.
fn first_repeat(found: Harbor) -> Size? {
  var hashes = List.filled(found.size, u32(0))
  hashes.parallel_chunks(4 * block_size, (start, edit part) => {
    for at, edit it in part { it = u32(hash(found.name(start + at).bytes()) >> 32) }
  })

  // Each slot is empty, or has one more than a mooring's number.
  var slots = List.filled(1 << (2 * found.size + 1).bit_width(), u32(0))
  for at, it in hashes {
    var slot = Int(it) & (slots.size - 1)
    while slots[slot] != 0 {
      other = slots[slot] - 1
      if hashes[other] == it and found.name(other).bytes() == found.name(at).bytes() { return at }
      slot = (slot + 1) & (slots.size - 1)
    }

    slots[slot] = u32(at + 1)
  }

  none
}

// Returns the size of up to a block of whole lines, and how many there are.
simd fn measure_block(text: [u8]) -> (Size, Size) {
  var at: Size = 0, lines: Size = 0
  while at + 64 <= text.size {
    part = text[at..at + 64]
    count = masks.bitmask_x64(k => part[k] == '\n').count_ones()
    if lines + count >= block_size { break }
    (at, lines) = (at + 64, lines + count)
  }

  while lines < block_size and text[at..].find('\n') is some(end) {
    (at, lines) = (at + end + 1, lines + 1)
  }

  (text[..at].find_last('\n').map(end => end + 1) else 0, lines)
}

// Reads a file as it arrives. Once it's stuck on a block, the rest is for `finish`.
pub type Reading {
  harbor: Harbor = Harbor(),
  header: List<u8> = [],
  layout: Layout? = none,
  pub readonly is_stuck: Bool = false,
}

pub fn Reading.new() -> Reading { Reading {} }

// Takes what it can from the start of the input that's left, and returns how many bytes that was.
pub fn Reading.add(edit self, input: [u8], is_last: Bool = false) -> Size {
  var used: Size = 0
  if @layout is none and not @is_stuck {
    header = input[..(input.find('\n') else return 0) + 1]
    @layout = Layout.of(header)
    @is_stuck = @layout is none
    if not @is_stuck { (@header, used) = (copy header, header.size) }
  }

  if @is_stuck { return 0 }
  layout = @layout else panic("the header has been read")
  var texts = List<[u8]>(), at = used
  loop {
    (size, lines) = measure_block(input[at..])
    if lines == 0 or (lines < block_size and not is_last) { break }
    texts.push(input[at..at + size])
    at += size
  }

  for rank, block in take parallel.map(texts, text => layout.read(text)) {
    @harbor.add_block(block else {
      @is_stuck = true
      break
    })

    used += texts[rank].size
  }

  used
}

// The library refuses any two columns with the same title, even if neither is needed. So this gives
// those their own titles, and returns none if there are no such columns.
fn with_distinct_extras(text: Str) -> Text? {
  var header = csv.reader(text, ','), seen = Set<Text>(), changes = List<csv.Change>()
  if not header.next() { return none }
  for column, title in header.row {
    name = column_name(title)
    if not is_needed(name) and not seen.add(name) {
      changes.push(:set(header.row_number, column, "{title} (column {column + 1})"))
    }
  }

  if changes.is_empty() { return none }
  csv.with_changes(text, csv.Writer.for_programs(','), changes) catch csv.MissingRow(_) {
    panic("the header is there")
  }
}

const line_breaks = ascii_set("\r\n")

// The fewest that a mooring's row can have.
const commas_in_row = 12

inline fn commas_in(text: Str) -> Int { text.bytes.count(it => it == ',') }

fn is_mooring(titles: [Text], line: Str) -> Bool {
  names =
    titles.map(title => column_name(title)).map(it => if is_needed(it) { it } else { Text("") })
  text = "{names.join(",")}\n{line.replace("\"", "")}"
  rows = csv.decode<Row>(text, ',', csv.RecordOptions { trim_cells: true }) catch _ { return false }
  not rows.is_empty()
}

// Whether a row would be two without its quotes, and the second a mooring's.
fn is_two_rows(titles: [Text], cells: [Text]) -> Bool {
  unquoted = cells.join(",")
  lines = unquoted.split_in(line_breaks).filter(it => commas_in(it) + 1 == titles.size)
  lines.size > 1 and lines[1..].any(it => is_mooring(titles, it))
}

// By CSV's rules, all that's between two ditto marks is one cell, even if they're in different
// rows. With more marks than two, the line break and the commas can end up in different cells.
fn refuse_hidden_row(titles: [Text], cells: [Text], line: Int) {
  if cells.sum(it => commas_in(it)) < commas_in_row { return }
  if cells.any(it => it.find_in(line_breaks) is not none and commas_in(it) >= commas_in_row)
      or is_two_rows(titles, cells) {
    fail Invalid.hidden_row(line)
  }
}

// This reads rows of any length, with no titles, as far as the text is CSV.
fn refuse_hidden_rows(text: Str) {
  var reader = csv.reader(text, ',')
  while reader.next() catch csv.ParseError(_) { false } {
    refuse_hidden_row(reader.names, reader.row, reader.line)
  }
}

// Adds the rows that the library reads, and the line that each is on.
fn add_rows(edit found: Harbor, edit lines: List<Int>, text: Str) {
  retitled = with_distinct_extras(text)
  var reader = csv.named_reader(if retitled is some(it) { it } else { text }, ',')
  refuse_hidden_row(reader.names, reader.names, reader.line)
  reader.rename_columns(title => column_name(title))
  while reader.next() {
    refuse_hidden_row(reader.names, reader.row, reader.line)
    row = reader.decode<Row>(csv.RecordOptions { trim_cells: true })
    found.push(row.to_mooring(), row.mooring, row.boat)
    lines.push(reader.line)
  }
}

// `lines` has the lines of the last few rows. Each row before those is on the line after the last.
fn refuse_repeats(found: Harbor, lines: [Int]) {
  at = first_repeat(found) else return
  line = lines.get(at - (found.size - lines.size)) else (at + 2)
  fail Invalid.repeated_name("{found.name(at)}", line)
}

pub fn Reading.finish(take self, input: [u8]) -> Harbor {
  rest = input[@add(input, is_last: true)..]
  var found = take @harbor, lines = List<Int>()
  if not rest.is_empty() {
    // Blank lines stand in for the rows that have been read, so that a mistake's line is right.
    var whole = take @header
    whole.grow_by(found.size, '\n')
    whole.extend(rest)
    text = whole.utf8() else fail Invalid.not_text
    add_rows(edit found, edit lines, text) catch e {
      // This is named before any other mistake, since it may be the cause.
      refuse_hidden_rows(text)
      refuse_repeats(found, lines)
      fail e
    }
  }

  refuse_repeats(found, lines)
  if found.size == 0 { fail Invalid.no_moorings }
  found
}

pub fn parse(text: Str) -> Harbor { Reading().finish(text.bytes) }
