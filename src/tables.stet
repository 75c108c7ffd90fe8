// Lays out the report's tables. Each row is described once, for both a Ruler that finds how wide
// the columns are, and a Typist that writes it.
import unicode
import ./harbor { Meters }
import ./names { Label }
import ./pages { Page, meters }

pub const max_columns = 6
pub type Column = Int where 0 <= it < max_columns
pub type Widths = [Int; max_columns]

// Names are on the left of their columns, and the rest on the right.
pub trait Row {
  name(edit self, edit page: Page, column: Column, name: Label)
  pair(edit self, edit page: Page, column: Column, first: Label, second: Label)
  length(edit self, edit page: Page, column: Column, length: Meters)
  amount(edit self, edit page: Page, column: Column, ascii: Str)
}

inline fn width_of(name: Label) -> Int {
  match name {
    :simple(_, size) => size
    :other(text) => unicode.display_width(text)
  }
}

inline fn pair_width(first: Label, second: Label) -> Int {
  if first is :simple(_, a) and second is :simple(_, b) { return a + 3 + b }
  unicode.display_width("{first} / {second}")
}

pub data Ruler { widths: Widths = [0; max_columns] }

pub inline fn Ruler.fit(edit self, column: Column, width: Int) {
  @widths[column] = max(@widths[column], width)
}

pub Ruler is Row {
  inline fn name(edit self, edit _page: Page, column: Column, name: Label) {
    @fit(column, width_of(name))
  }

  inline fn pair(edit self, edit _page: Page, column: Column, first: Label, second: Label) {
    @fit(column, pair_width(first, second))
  }

  inline fn length(edit self, edit _page: Page, column: Column, length: Meters) {
    @fit(column, meters(length).size + 2)
  }

  inline fn amount(edit self, edit _page: Page, column: Column, ascii: Str) {
    @fit(column, ascii.size)
  }
}

// There are two spaces between columns, which go before each cell but the first.
pub data Typist { widths: Widths }

const spaces = [u8(' '); 32]

inline fn add_spaces(edit page: Page, count: Int) {
  if count <= spaces.size { page.add_first(spaces, count) } else { page.add(" ".repeat(count)) }
}

inline fn gap_before(column: Column) -> Int {
  if column == 0 { 0 } else { 2 }
}

pub Typist is Row {
  inline fn name(edit self, edit page: Page, column: Column, name: Label) {
    if column > 0 { page.add("  ") }
    page.add_label(name)
    add_spaces(edit page, @widths[column] - width_of(name))
  }

  inline fn pair(edit self, edit page: Page, column: Column, first: Label, second: Label) {
    if column > 0 { page.add("  ") }
    page.add_label(first)
    page.add(" / ")
    page.add_label(second)
    add_spaces(edit page, @widths[column] - pair_width(first, second))
  }

  inline fn length(edit self, edit page: Page, column: Column, length: Meters) {
    digits = meters(length)
    add_spaces(edit page, gap_before(column) + @widths[column] - digits.size - 2)
    page.add_word(digits)
    page.add(" m")
  }

  inline fn amount(edit self, edit page: Page, column: Column, ascii: Str) {
    add_spaces(edit page, gap_before(column) + @widths[column] - ascii.size)
    page.add(ascii)
  }
}
