// Reads a harbor from CSV. It goes a block at a time, on all cores, for as long as the quick reader
// can, and leaves the rest to the library.
import masks
import parallel
import ./harbor { Harbor, block_size }
import ./reading/hidden_rows
import ./reading/library_rows
import ./reading/quick_rows { Layout }
import ./reading/repeated_names { refuse_repeats }

pub type Invalid = not_text | no_moorings

Invalid is Shown {
  fn text(self) -> LogLine {
    match self {
      :not_text => "the harbor isn't UTF-8 text"
      :no_moorings => "there are no moorings"
    }
  }
}

// Returns the size of up to a block of whole lines, and how many there are.
simd fn measure_block(text: [u8]) -> (Size, Size) {
  var at: Size = 0, lines: Size = 0
  while at + 64 <= text.size {
    part = text[at..at + 64]
    count = masks.bitmask_x64(k => part[k] == '\n').count_ones()
    if lines + count >= block_size { break }
    (at, lines) = (at + 64, lines + count)
  }

  while lines < block_size and text[at..].find('\n') is some(end) {
    (at, lines) = (at + end + 1, lines + 1)
  }

  (text[..at].find_last('\n').map(end => end + 1) else 0, lines)
}

// Reads a file as it arrives. Once it's stuck on a block, the rest is for `finish`.
pub type Reading {
  harbor: Harbor = Harbor(),
  header: List<u8> = [],
  layout: Layout? = none,
  pub readonly is_stuck: Bool = false,
}

pub fn Reading.new() -> Reading { Reading {} }

// Takes what it can from the start of the input that's left, and returns how many bytes that was.
pub fn Reading.add(edit self, input: [u8], is_last: Bool = false) -> Size {
  var used: Size = 0
  if @layout is none and not @is_stuck {
    header = input[..(input.find('\n') else return 0) + 1]
    @layout = Layout.of(header)
    @is_stuck = @layout is none
    if not @is_stuck { (@header, used) = (copy header, header.size) }
  }

  if @is_stuck { return 0 }
  layout = @layout else panic("the header has been read")
  var texts = List<[u8]>(), at = used
  loop {
    (size, lines) = measure_block(input[at..])
    if lines == 0 or (lines < block_size and not is_last) { break }
    texts.push(input[at..at + size])
    at += size
  }

  for rank, block in take parallel.map(texts, text => layout.read(text)) {
    @harbor.add_block(block else {
      @is_stuck = true
      break
    })

    used += texts[rank].size
  }

  used
}

pub fn Reading.finish(take self, input: [u8]) -> Harbor {
  rest = input[@add(input, is_last: true)..]
  var found = take @harbor, lines = List<Int>()
  if not rest.is_empty() {
    // Blank lines stand in for the rows that have been read, so that a mistake's line is right.
    var whole = take @header
    whole.grow_by(found.size, '\n')
    whole.extend(rest)
    text = whole.utf8() else fail Invalid.not_text
    library_rows.add(edit found, edit lines, text) catch e {
      // A hidden row is named before any other mistake, since it may be the cause.
      if hidden_rows.first_in_one_cell(text) is some(hidden) { fail hidden }
      refuse_repeats(found, lines)
      fail e
    }
  }

  refuse_repeats(found, lines)
  if found.size == 0 { fail Invalid.no_moorings }
  found
}
