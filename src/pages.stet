// Long output is written a page at a time, from a few buffers that stay in the cache. Other cores
// fill the next pages while this one writes.
import ./harbor { Meters }
import ./names { Label }

pub type Page = List<u8>

// This many pages are filled at once, while as many more are written.
const batch_size = 3

// Calls `write` with each page in turn.
pub inline fn in_turn<E>(
  count: Size,
  fill: pure fn(Size, edit Page),
  write: nonblocking fn([u8]) fails E,
) {
  var batches = List.filled(2, List.filled(batch_size, Page()))
  _ = batches.pipeline(
    count.ceil_div(batch_size),
    (number, edit batch) => {
      batch.parallel_each((rank, edit page) => {
        page.clear()
        if number * batch_size + rank < count { fill(number * batch_size + rank, edit page) }
      })

      true
    },
    (_, edit batch) => {
      for page in batch { write(page) }
    },
  )
}

// Up to eight bytes of text, with the first one lowest.
pub data Word { bytes: u64, size: Int } where 0 <= size <= 8

pub fn Word.new(text: Str) -> Word {
  Word { bytes: text.bytes.load_le64_padded(), size: text.size }
}

// No length that's printed is over this, as two circles' radii come to no more.
pub const max_whole = 5000

// These have the text of each whole number, and of what can follow one. The text is in the low
// half, and its size in the high half.
const wholes: List<u64> = List.filled_by(max_whole + 1, n => packed("{n}"))
const hundredths: List<u64> = List.filled_by(100, n => packed(".{n.zero_pad(2)}"))

const fractions: List<u64> =
  List.filled_by(1000, n => packed("0.{n.zero_pad(3)}".without_trailing_zeros()[1..]))

fn packed(text: Str) -> u64 { text.bytes.load_le64_padded() | (u64(u32(text.size)) << 32) }

inline fn joined(whole: u64, rest: u64) -> Word {
  whole_size = Int((whole >> 32) & 7)
  Word {
    bytes: (whole & 0xffff_ffff) | ((rest & 0xffff_ffff) <<% (8 * whole_size)),
    size: whole_size + Int(rest >> 32),
  }
}

pub inline fn meters(length: Meters) -> Word {
  require 0 <= length.units <= 100 * max_whole

  joined(wholes[length.units / 100], hundredths[length.units % 100])
}

// Leaves out any zeros at the end of the fraction.
pub inline fn thousandths(count: Int) -> Word {
  require 0 <= count <= 1000 * max_whole

  joined(wholes[count / 1000], fractions[count % 1000])
}

// These copy a fixed number of bytes and take back the extra ones, which needs no loop or call.
pub inline fn add_word(edit page: Page, word: Word) {
  end = page.size + word.size
  page.put_le64(word.bytes)
  page.truncate(end)
}

pub inline fn add_first(edit page: Page, padded: [u8], size: Size) {
  end = page.size + size
  page.extend(padded)
  page.truncate(end)
}

pub inline fn add_label(edit page: Page, label: Label) {
  match label {
    :simple(padded, size) => add_first(edit page, padded[..names.max_simple_size], size)
    :other(name) => page.extend(name)
  }
}
