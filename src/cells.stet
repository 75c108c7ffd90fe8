// Divides the sea into square cells, and gives each a bucket. The cells are numbered by rows, with
// a spare one on every side, and those numbers wrap around the buckets. So a harbor that's mostly
// empty sea takes no more room than a full one.
import ./buckets { is_in_run }
import ./harbor { Meters, Point }

// `stride` is how many buckets it is from one row to the next.
pub type Cells {
  west: Meters,
  south: Meters,
  pub readonly size: Meters,
  stride: Int,
  pub readonly buckets: Size,
}
  claim @size > 0
  claim any power in 5..58 { @buckets == 1 << power }
  // Any three rows in turn begin at least three buckets apart.
  claim 3 <= @stride <= @buckets - 3 and (2 * @stride - @buckets).abs() >= 3

// Returns the cells for `count` points that are all within these bounds.
pub fn Cells.new(south_west: Point, north_east: Point, size: Meters, count: Size) -> Cells {
  require size > 0, south_west.x <= north_east.x, south_west.y <= north_east.y
  claim result.size == size

  columns = (north_east.x - south_west.x).units / size.units + 3
  rows = (north_east.y - south_west.y).units / size.units + 3
  var power = 5
  while 1 << power < min(count, columns * rows) { power += 1 }
  buckets = 1 << power

  // If the rows have to share buckets, the golden ratio spreads them evenly, and keeps each one's
  // well apart from the two before it.
  stride = if columns * rows <= buckets { columns } else { (buckets * 618 / 1000) | 1 }
  Cells { west: south_west.x, south: south_west.y, size, stride, buckets }
}

spec fn Cells.column(self, point: Point) -> Int { (point.x - @west).units.floor_div(@size.units) }
spec fn Cells.row(self, point: Point) -> Int { (point.y - @south).units.floor_div(@size.units) }

pub spec fn Cells.bucket_of(self, point: Point) -> Int {
  opaque

  claim 0 <= result < @buckets

  ((@row(point) + 1) * @stride + @column(point) + 1).floor_mod(@buckets)
}

// Where a search from one bucket begins its run of three in the row below, the same row or the one
// above.
pub spec fn Cells.run_from(self, middle: Int, row: Int) -> Int {
  opaque

  claim 0 <= result < @buckets

  (middle + (row - 1) * @stride - 1).floor_mod(@buckets)
}

inline fn Cells.wrap(self, cell: Int) -> Size {
  claim result == cell.floor_mod(@buckets)

  prove every power in 5..58 { (cell & ((1 << power) - 1)) == cell.floor_mod(1 << power) }

  cell & (@buckets - 1)
}

pub inline fn Cells.bucket(self, point: Point) -> Size {
  claim result == @bucket_of(point)

  column = u32((point.x - @west).units) / u32(@size.units)
  row = u32((point.y - @south).units) / u32(@size.units)
  @wrap((Int(row) + 1) * @stride + Int(column) + 1)
}

pub inline fn Cells.first_in_row(self, middle: Size, row: Int) -> Size {
  claim result == @run_from(middle, row)

  @wrap(middle + (row - 1) * @stride - 1)
}

proof fn wraps_alike(a: Int, b: Int, size: Int) {
  require size > 0
  claim (a.floor_mod(size) + b).floor_mod(size) == (a + b).floor_mod(size)
}

proof fn wraps_once(a: Int, size: Int) {
  require size > 0, -size <= a < 2 * size
  claim a.floor_mod(size) == if a < 0 { a + size } else if a < size { a } else { a - size }
}

// A search's three runs have every point that's within a cell's size of its own.
pub proof fn runs_cover_the_range(cells: Cells, center: Point, other: Point) {
  require (center.x - other.x).abs() <= cells.size, (center.y - other.y).abs() <= cells.size
  claim any row in 0..3 {
    is_in_run(cells.bucket_of(other), cells.run_from(cells.bucket_of(center), row), cells.buckets)
  }

  row = cells.row(other) - cells.row(center) + 1
  step = cells.column(other) - cells.column(center) + 1
  middle = (cells.row(center) + 1) * cells.stride + cells.column(center) + 1
  first = middle + (row - 1) * cells.stride - 1
  prove 0 <= row < 3 and 0 <= step < 3
  unfold cells.run_from(cells.bucket_of(center), row)
  wraps_alike(middle, (row - 1) * cells.stride - 1, cells.buckets)
  wraps_alike(first, step, cells.buckets)
}

// No bucket is in two of a search's runs.
pub proof fn runs_are_apart(cells: Cells, middle: Int, bucket: Int) {
  require 0 <= middle < cells.buckets, 0 <= bucket < cells.buckets

  spec below = is_in_run(bucket, cells.run_from(middle, 0), cells.buckets)
  spec beside = is_in_run(bucket, cells.run_from(middle, 1), cells.buckets)
  spec above = is_in_run(bucket, cells.run_from(middle, 2), cells.buckets)
  claim not (below and beside) and not (beside and above) and not (below and above)

  wraps_once(middle - cells.stride - 1, cells.buckets)
}
