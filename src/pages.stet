// Long output is written a page at a time, from a few buffers that stay in the cache. Other cores
// fill the next pages while this one writes.
import ./names { Label }

pub type Page = List<u8>

const buffers = 8

// Calls `write` with each page in turn.
pub inline fn in_turn<E>(
  count: Size,
  fill: pure fn(Size, edit Page),
  write: nonblocking fn([u8]) fails E,
) {
  var pages = List.filled(buffers, Page())
  _ = pages.pipeline(
    count,
    (number, edit page) => {
      page.clear()
      fill(number, edit page)
      true
    },
    (_, edit page) => write(page),
  )
}

// Up to eight bytes of text, with the first one lowest.
pub data Word { bytes: u64, size: Int } where 0 <= size <= 8

pub fn Word.new(text: Str) -> Word {
  Word { bytes: text.bytes.load_le64_padded(), size: text.size }
}

// These copy a fixed number of bytes and take back the extra ones, which needs no loop or call.
pub inline fn add_word(edit page: Page, word: Word) {
  end = page.size + word.size
  page.put_le64(word.bytes)
  page.truncate(end)
}

pub inline fn add_first(edit page: Page, padded: [u8], size: Size) {
  end = page.size + size
  page.extend(padded)
  page.truncate(end)
}

pub inline fn add_label(edit page: Page, label: Label) {
  match label {
    :simple(padded, size) => add_first(edit page, padded[..names.max_simple_size], size)
    :other(name) => page.extend(name)
  }
}
