// Long output is made a page at a time, on all cores, and each page is written while it's still in
// its core's cache.
import cores
import ./harbor { Meters }
import ./names { Label }

// The text is the first `size` bytes of `room`. Short pieces are added by copying a fixed number of
// bytes and then keeping only some, which needs no loop or call.
pub type Page { room: List<u8>, size: Size }

pub fn Page.new(likely_size: Size = 0) -> Page {
  Page { room: List.filled(likely_size, 0), size: 0 }
}

pub fn Page.bytes(self) -> [u8] { @room[..@size] }

const growth = 4096

fn grow(edit room: List<u8>, size: Int) { room.grow_to(size + growth, 0) }

pub inline fn Page.add_first(edit self, padded: [u8], size: Size) {
  at = @size
  if at + padded.size > @room.size { grow(edit @room, at + padded.size) }
  @room[at..at + padded.size].copy_from(padded)
  @size = at + size
}

pub inline fn Page.add(edit self, text: [u8]) { @add_first(text, text.size) }

// Pages are planned to hold about this many bytes.
pub const page_size = 48 * 1024

// The pages that have been written are used again. Otherwise each core would keep its own.
type Pool { spare: List<Page> }

fn Pool.borrow(edit self) -> Page { @spare.pop() else Page(page_size + growth) }
fn Pool.give_back(edit self, take page: Page) { @spare.push(Page { ..page, size: 0 }) }

locked port Spares = Pool { borrow, give_back }

// A fold has up to four items for each core under way.
const pages_in_use = 16

// Fills each page, and passes it to `write` in order. Returns the sink.
pub inline fn in_turn<S: Owned, E: Copy>(
  count: Size,
  fill: concurrent fn(Size, edit Page),
  take sink: S,
  write: concurrent fn(edit S, [u8]) fails E,
) -> S {
  // So few aren't worth starting the other cores for.
  if count < pages_in_use {
    var own = sink, page = Page()
    for at in 0..count {
      page.size = 0
      fill(at, edit page)
      write(edit own, page.bytes())
    }

    return own
  }

  numbers = List.filled_by(count, at => at)
  with Spares = Pool { spare: List.filled_by(pages_in_use, _ => Page(page_size + growth)) } {
    cores.fold(
      numbers,
      :in_order,
      sink,
      at => {
        var page = Spares.borrow()
        fill(at, edit page)
        page
      },
      (edit it, take page) => {
        write(edit it, page.bytes())
        Spares.give_back(page)
      },
    )
  }
}

// Up to eight bytes of text, with the first one lowest.
pub data Word { bytes: u64, size: Int } where 0 <= size <= 8

pub fn Word.new(text: Str) -> Word {
  Word { bytes: text.bytes.load_le64_padded(), size: text.size }
}

// No length that's printed is over this, as two circles' radii come to no more.
pub const max_whole = 5000

// These have the text of each whole number, and of what can follow one. The text is in the low
// half, and its size in the high half.
const wholes: List<u64> = List.filled_by(max_whole + 1, n => packed("{n}"))
const hundredths: List<u64> = List.filled_by(100, n => packed(".{n.zero_pad(2)}"))

const fractions: List<u64> =
  List.filled_by(1000, n => packed("0.{n.zero_pad(3)}".without_trailing_zeros()[1..]))

fn packed(text: Str) -> u64 { text.bytes.load_le64_padded() | (u64(u32(text.size)) << 32) }

inline fn joined(whole: u64, rest: u64) -> Word {
  whole_size = Int((whole >> 32) & 7)
  Word {
    bytes: (whole & 0xffff_ffff) | ((rest & 0xffff_ffff) <<% (8 * whole_size)),
    size: whole_size + Int(rest >> 32),
  }
}

pub inline fn meters(length: Meters) -> Word {
  require 0 <= length.units <= 100 * max_whole

  joined(wholes[length.units / 100], hundredths[length.units % 100])
}

// Leaves out any zeros at the end of the fraction.
pub inline fn thousandths(count: Int) -> Word {
  require 0 <= count <= 1000 * max_whole

  joined(wholes[count / 1000], fractions[count % 1000])
}

pub inline fn Page.add_word(edit self, word: Word) { @add_first(word.bytes.le_bytes(), word.size) }

pub inline fn Page.add_label(edit self, label: Label) {
  match label {
    :simple(padded, size) => @add_first(padded[..names.max_simple_size], size)
    :other(name) => @add(name)
  }
}

pub inline fn Page.add_count(edit self, count: Size) {
  if count < 1000 { return @add_word(joined(wholes[count], 0)) }
  if count / 1000 > max_whole { return @add("{count}") }

  // The last three digits are those of a number from 1000 to 1999, without its 1.
  rest = (wholes[1000 + count % 1000] & 0xffff_ffff) >> 8
  @add_word(joined(wholes[count / 1000], rest | (3 << 32)))
}
