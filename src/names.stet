// The names of a block of moorings and their boats. Nearly all names are simple, and those are
// packed together, and can be measured and written without a look at their characters.

// A simple name is at most this long. It's printable ASCII, with nothing that markup would escape.
pub const max_simple_size = 32

pub inline fn is_simple_byte(c: u8) -> Bool {
  (c >= ' ') & (c <= '~') & (c != '&') & (c != '<') & (c != '>') & (c != '"') & (c != '\'')
}

pub fn is_simple(name: [u8]) -> Bool {
  0 < name.size <= max_simple_size and name.all(c => is_simple_byte(c))
}

// A simple name is the first `size` bytes of `padded`, which has `max_simple_size` of them.
pub type Label = simple(padded: [u8], size: Size) | other(Str)

pub inline fn Label.bytes(self) -> [u8] {
  match self {
    :simple(padded, size) => padded[..size]
    :other(name) => name.bytes
  }
}

pub Label is Shown {
  fn text(self) -> Text { @bytes().utf8_lossy() }
}

// If either of a row's names isn't simple, both sizes are 0, and `start` is a position in `others`.
type Entry { start: u16, mooring_size: u8, boat_size: u8 }

// `simple` always ends in `max_simple_size` bytes of padding.
pub type Names { entries: List<Entry>, simple: List<u8>, others: List<Text> }

pub fn Names.new() -> Names {
  Names { entries: [], simple: List.filled(max_simple_size, u8(0)), others: [] }
}

// Adds two names that are known to be simple, and are the first bytes of their padded slices.
pub inline fn Names.push_simple(edit self, mooring: ([u8], Size), boat: ([u8], Size)) {
  start = @simple.size - max_simple_size
  @entries.push(Entry { start: u16(start), mooring_size: u8(mooring.1), boat_size: u8(boat.1) })
  @simple.truncate(start)
  @simple.extend(mooring.0)
  @simple.truncate(start + mooring.1)
  @simple.extend(boat.0)
  @simple.truncate(start + mooring.1 + boat.1)
  @simple.extend([u8(0); max_simple_size])
}

pub fn Names.push(edit self, mooring: Str, boat: Str) {
  if is_simple(mooring.bytes) and is_simple(boat.bytes) {
    @push_simple((mooring.bytes, mooring.size), (boat.bytes, boat.size))
    return
  }

  @entries.push(Entry { start: u16(@others.size), mooring_size: 0, boat_size: 0 })
  @others.push(mooring)
  @others.push(boat)
}

pub fn Names.shrink_to_fit(edit self) { @simple.shrink_to_fit() }

pub inline fn Names.mooring(self, row: Size) -> Label {
  entry = @entries[row]
  start = Int(entry.start)
  if entry.mooring_size == 0 { return :other(@others[start]) }
  :simple(@simple[start..start + max_simple_size], entry.mooring_size)
}

pub inline fn Names.boat(self, row: Size) -> Label {
  entry = @entries[row]
  start = Int(entry.start) + Int(entry.mooring_size)
  if entry.boat_size == 0 { return :other(@others[start + 1]) }
  :simple(@simple[start..start + max_simple_size], entry.boat_size)
}
