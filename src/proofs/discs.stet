// Why a grid's search finds each disc that it should, just once.
part of discs

type Offset = i32 where -2_000_000_000 <= it <= 2_000_000_000

proof fn squares_are_close(east: Offset, north: Offset) {
  claim F64(F32(east) * F32(east) + F32(north) * F32(north))
    <= F64(Int(east) * east + Int(north) * north) * 1.00001
}

proof fn reach_is_ample(a: Radius, b: Radius) {
  claim F64((F32(a) + F32(b)) * (F32(a) + F32(b)) * 1.0001)
    >= F64((Int(a) + b) * (Int(a) + b)) * 1.00001
}

proof fn rounding_keeps_order(low: F32, a: Int, b: Int, high: F32) {
  require 0 <= a <= b <= 8_000_000_000_000_000_000
  require F64(low) <= F64(a) * 1.00001, F64(high) >= F64(b) * 1.00001
  claim low <= high
  prove F64(a) * 1.00001 <= F64(b) * 1.00001
  prove F64(low) <= F64(high)
}

proof fn near_centers_pass(east: Offset, north: Offset, a: Radius, b: Radius) {
  require Int(east) * east + Int(north) * north <= (Int(a) + b) * (Int(a) + b)
  claim may_meet(east, north, a, b)

  squares_are_close(east, north)
  reach_is_ample(a, b)
  rounding_keeps_order(
    F32(east) * F32(east) + F32(north) * F32(north),
    Int(east) * east + Int(north) * north,
    (Int(a) + b) * (Int(a) + b),
    (F32(a) + F32(b)) * (F32(a) + F32(b)) * 1.0001,
  )
}

// Two discs meet just if their true distance is at most the sum of their radii.
pub proof fn meeting_is_exact(a: Disc, b: Disc) {
  spec reach = (a.radius + b.radius).units
  claim meet(a, b) == (reach >= 0 and squared_distance(a.center, b.center) <= reach * reach)
}

proof fn meeting_discs_pass(disc: Disc, other: Disc, east: i32, north: i32, a: Radius, b: Radius) {
  require meet(disc, other), a == other.radius.units, b == disc.radius.units
  require east == (other.center.x - disc.center.x).units,
    north == (other.center.y - disc.center.y).units
  claim may_meet(east, north, a, b)

  meeting_is_exact(disc, other)
  near_centers_pass(east, north, a, b)
}

// The first bucket of one of the three runs around a point.
spec fn Grid.run_start(self, center: Point, row: Int) -> Int {
  @cells.run_from(@cells.bucket_of(center), row)
}

spec fn Grid.is_in_row(self, at: Int, center: Point, row: Int) -> Bool {
  0 <= at < @discs.size and is_in_run(@buckets.keys[at], @run_start(center, row), @buckets.size)
}

// Which of the runs around a point has a disc, or 3 if none does.
spec fn Grid.row_of(self, at: Int, center: Point) -> Int {
  opaque

  claim 0 <= result <= 3

  if @is_in_row(at, center, 0) { return 0 }
  if @is_in_row(at, center, 1) { return 1 }
  if @is_in_row(at, center, 2) { 2 } else { 3 }
}

proof fn is_in_one_row(grid: Grid, at: Int, center: Point) {
  require 0 <= at < grid.discs.size
  claim every row in 0..3 {
    grid.is_in_row(at, center, row) == (grid.row_of(at, center) == row)
  }

  cells.runs_are_apart(grid.cells, grid.cells.bucket_of(center), grid.buckets.keys[at])
}

spec fn Grid.place_of(self, at: Int, center: Point) -> Int {
  if 0 <= at < @discs.size {
    @buckets.place(at, @run_start(center, @row_of(at, center)))
  } else {
    0
  }
}

// Each place in the runs has a disc of its own, and each disc that's in range has a place.
spec fn Grid.are_runs(self, runs: Runs, center: Point) -> Bool {
  (every row in 0..3 { runs.ends[row] + width <= @buckets.numbers.size })
    and (every row in 0..3 {
      every place in runs.starts[row]..runs.ends[row] {
        @row_of(@buckets.numbers[place], center) == row
          and @place_of(@buckets.numbers[place], center) == place
      }
    })
    and every at in 0..@discs.size {
      if @is_in_range(at, center) {
        @row_of(at, center) < 3
          and runs.starts[@row_of(at, center)]
            <= @place_of(at, center)
            < runs.ends[@row_of(at, center)]
          and @buckets.numbers[@place_of(at, center)] == at
      }
    }
}

// How far along its run a disc is.
spec fn Grid.offset_of(self, at: Int, runs: Runs, center: Point) -> Int {
  @place_of(at, center) - (runs.starts.get(@row_of(at, center)) else 0)
}

// Whether a search is past a disc, once it has read `done` of each run and `bits` of the next mask.
spec fn Grid.is_passed(self, at: Int, runs: Runs, done: Int, bits: Int, center: Point) -> Bool {
  offset = @offset_of(at, runs, center) - done
  offset < 0 or (offset < width and @row_of(at, center) * width + offset < bits)
}

// Whether a search has found all that it should so far, and nothing that's still to come.
spec fn Grid.has_reached(
  self,
  found: [Meeting],
  runs: Runs,
  done: Int,
  bits: Int,
  disc: Disc,
  least: Int,
) -> Bool {
  (every it in found { @is_passed(it.number, runs, done, bits, disc.center) })
    and every at in 0..@discs.size {
      if @is_wanted(at, disc, least)
          and @is_in_range(at, disc.center)
          and @is_passed(at, runs, done, bits, disc.center) {
        found.any(it => it.number == at)
      }
    }
}
