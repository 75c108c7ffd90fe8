// Finds which of many discs meet, in exact arithmetic.
part proofs/discs

import masks
import ./buckets { Buckets, is_in_run, width }
import ./cells { Cells }
import ./harbor { Meters, PackedCoordinate, Point }

// In square centimeters.
spec fn squared_distance(a: Point, b: Point) -> Int {
  (a.x - b.x).units * (a.x - b.x).units + (a.y - b.y).units * (a.y - b.y).units
}

// Rounded up, so that it's at most a given length just if the true distance is.
pub inline fn distance(a: Point, b: Point) -> Meters {
  claim never panics
  claim result >= 0 and result.units * result.units >= squared_distance(a, b)
  claim result == 0 or (result.units - 1) * (result.units - 1) < squared_distance(a, b)
  claim (a.x - b.x).abs() <= result and (a.y - b.y).abs() <= result

  (east, north) = ((a.x - b.x).units, (a.y - b.y).units)
  squared = east * east + north * north

  // This is right for anything under 600 km, and is much quicker.
  guess = F64(squared).sqrt().ceil().to_int_clamped(0, 1 << 26)
  if (guess * guess >= squared) & ((guess - 1) * (guess - 1) < squared) {
    return Meters.units(guess)
  }

  root = squared.isqrt()
  Meters.units(if root * root == squared { root } else { root + 1 })
}

pub data Disc { center: Point, radius: Meters }

// In centimeters.
type Radius = i32 where 0 <= it <= 1_000_000_000

// Discs, sorted into cells by their centers. The lists are in the order of `buckets.numbers`.
pub type Grid {
  pub readonly discs: ProofOnly<List<Disc>>,
  cells: Cells,
  buckets: Buckets,
  xs: List<PackedCoordinate>,
  ys: List<PackedCoordinate>,
  radii: List<Radius>,
}
  claim @buckets.size == @cells.buckets and @buckets.keys.size == @discs.size
  claim every at, disc in @discs { @buckets.keys[at] == @cells.bucket_of(disc.center) }
  claim @xs.size == @buckets.numbers.size and @ys.size == @xs.size and @radii.size == @xs.size
  claim every place, at in @buckets.numbers {
    at < @discs.size
      and @xs[place] == @discs[at].center.x.units
      and @ys[place] == @discs[at].center.y.units
      and @radii[place] == @discs[at].radius.units
  }

// A search is only sure to find the discs whose centers are within this of its own.
pub spec fn Grid.range(self) -> Meters { @cells.size }

// Returns the southwest and northeast corners of a box around the discs' centers.
fn bounds(discs: [Disc]) -> (Point, Point) {
  var low = discs[0].center, high = discs[0].center
  for disc in discs {
    Point { x, y } = disc.center
    (low.x, high.x, low.y, high.y) = (min(low.x, x), max(high.x, x), min(low.y, y), max(high.y, y))
  }

  (low, high)
}

pub fn Grid.new(discs: [Disc], range: Meters) -> Grid {
  require discs.size > 0, range > 0
  claim result.range() == range and result.discs == discs

  (south_west, north_east) = bounds(discs)
  cells = Cells(south_west, north_east, range, discs.size)
  buckets = Buckets(discs.map(disc => u32(cells.bucket(disc.center))), cells.buckets)
  xs = buckets.numbers.map(at => PackedCoordinate(discs[at].center.x.units))
  ys = buckets.numbers.map(at => PackedCoordinate(discs[at].center.y.units))
  radii = buckets.numbers.map(at => Radius(discs[at].radius.units))
  Grid { discs: proof_only(discs), cells, buckets, xs, ys, radii }
}

pub spec fn meet(a: Disc, b: Disc) -> Bool { distance(a.center, b.center) <= a.radius + b.radius }

// A quick test that lets through every two discs that meet, since its margin is far more than an
// F32 loses. `east` and `north` are from one center to the other.
inline fn may_meet(east: i32, north: i32, a: Radius, b: Radius) -> Bool {
  (x, y, reach) = (F32(east), F32(north), F32(a) + F32(b))
  x * x + y * y <= reach * reach * 1.0001
}

// Returns a bit for each of the next discs before `end` that's numbered `least` or more, and may
// meet this one. The differences can't wrap, since Coordinate's whole range fits in an i32.
inline fn Grid.near_mask(self, start: Size, end: Size, disc: Disc, least: u32) -> u64 {
  proved require end + width <= @buckets.numbers.size
  claim result < 1 << width
  claim every k in 0..width {
    if has_bit(result, k) { start + k < end and @buckets.numbers[start + k] >= least }
  }

  claim every k in 0..width {
    if start + k < end and @is_wanted(@buckets.numbers[start + k], disc, least) {
      has_bit(result, k)
    }
  }

  from = min(start, end)
  (xs, ys) = (@xs[from..from + width], @ys[from..from + width])
  (radii, numbers) = (@radii[from..from + width], @buckets.numbers[from..from + width])
  (x, y, radius) = (i32(disc.center.x.units), i32(disc.center.y.units), Radius(disc.radius.units))
  near = masks.bitmask_x16(k => {
    may_meet(xs[k] -% x, ys[k] -% y, radii[k], radius) & (numbers[k] >= least)
  })

  prove every k in 0..width {
    if @is_wanted(numbers[k], disc, least) { may_meet(xs[k] -% x, ys[k] -% y, radii[k], radius) }
  } by {
    meeting_discs_pass(disc, @discs[numbers[k]], xs[k] -% x, ys[k] -% y, radii[k], radius)
  }

  first_bits(near, min(end - from, width))
}

inline fn first_bits(mask: u16, count: Size) -> u64 {
  require count <= width
  claim result < 1 << width
  claim every k in 0..16 { has_bit(result, k) == (k < count and has_bit(mask, k)) }

  u64(mask) & ((u64(1) << count) - 1)
}

inline fn join_masks(low: u64, middle: u64, high: u64) -> u64 {
  proved require low < 1 << width, middle < 1 << width, high < 1 << width
  claim every k in 0..64 {
    has_bit(result, k)
      == (has_bit(low, k) or has_bit(middle, k - width) or has_bit(high, k - 2 * width))
  }

  low | (middle <<% width) | (high <<% (2 * width))
}

// Where the buckets around a point begin and end, for the row below it, its own and the one above.
type Runs { starts: [Size; 3], ends: [Size; 3] }

inline fn Grid.runs_around(self, center: Point) -> Runs {
  claim @are_runs(result, center)

  middle = @cells.bucket(center)
  below = @buckets.run(@cells.first_in_row(middle, 0))
  beside = @buckets.run(@cells.first_in_row(middle, 1))
  above = @buckets.run(@cells.first_in_row(middle, 2))
  runs = Runs { starts: [below.0, beside.0, above.0], ends: [below.1, beside.1, above.1] }
  prove every at in 0..@discs.size {
    every row in 0..3 { @is_in_row(at, center, row) == (@row_of(at, center) == row) }
  } by {
    is_in_one_row(self, at, center)
  }

  prove every row in 0..3 {
    every place in runs.starts[row]..runs.ends[row] {
      @is_in_row(@buckets.numbers[place], center, row)
        and @place_of(@buckets.numbers[place], center) == place
    }
  } by {
    cases row
  }

  prove every at in 0..@discs.size {
    if @is_in_range(at, center) { @row_of(at, center) < 3 }
  } by {
    cells.runs_cover_the_range(@cells, center, @discs[at].center)
  }

  runs
}

// The three rows share one mask, since the end of a loop over its bits is hard to predict.
inline fn Grid.near_bits(self, runs: Runs, done: Size, disc: Disc, least: u32) -> u64 {
  proved require every row in 0..3 { runs.ends[row] + width <= @buckets.numbers.size }
  claim every bit in 0..64 {
    if has_bit(result, bit) {
      bit < 3 * width
        and runs.starts[bit / width] + done + bit % width < runs.ends[bit / width]
        and @buckets.numbers[runs.starts[bit / width] + done + bit % width] >= least
    }
  }

  claim every row in 0..3 {
    every place in runs.starts[row] + done..min(runs.starts[row] + done + width, runs.ends[row]) {
      if @is_wanted(@buckets.numbers[place], disc, least) {
        has_bit(result, row * width + place - runs.starts[row] - done)
      }
    }
  }

  join_masks(
    @near_mask(runs.starts[0] + done, runs.ends[0], disc, least),
    @near_mask(runs.starts[1] + done, runs.ends[1], disc, least),
    @near_mask(runs.starts[2] + done, runs.ends[2], disc, least),
  )
}

// One of a grid's discs, and how far its center is from that of a disc that it meets.
pub data Meeting { number: u32, radius: Meters, apart: Meters }

pub spec fn Grid.is_wanted(self, at: Int, disc: Disc, least: Int) -> Bool {
  least <= at and 0 <= at < @discs.size and meet(disc, @discs[at])
}

pub spec fn Grid.is_in_range(self, at: Int, center: Point) -> Bool {
  0 <= at < @discs.size
    and (center.x - @discs[at].center.x).abs() <= @range()
    and (center.y - @discs[at].center.y).abs() <= @range()
}

// Whether these are all true meetings with a disc, and none is there twice.
pub spec fn Grid.are_meetings(self, found: [Meeting], disc: Disc, least: Int) -> Bool {
  (every it in found {
    @is_wanted(it.number, disc, least)
      and it.radius == @discs[it.number].radius
      and it.apart == distance(disc.center, @discs[it.number].center)
  })
    and every j in 0..found.size {
      every i in 0..j { found[i].number != found[j].number }
    }
}

// Adds the meetings among the next discs of each run.
inline fn Grid.add_meetings(
  self,
  runs: Runs,
  done: Size,
  disc: Disc,
  least: u32,
  edit found: List<Meeting>,
) {
  proved require @are_runs(runs, disc.center)
  proved require @are_meetings(found, disc, least), @has_reached(found, runs, done, 0, disc, least)
  claim @are_meetings(found, disc, least), @has_reached(found, runs, done + width, 0, disc, least)

  var near = @near_bits(runs, done, disc, least)
  spec all_near = near
  spec var from = 0
  prove every at in 0..@discs.size {
    if @is_wanted(at, disc, least)
        and @is_in_range(at, disc.center)
        and done <= @offset_of(at, runs, disc.center) < done + width {
      has_bit(all_near, @row_of(at, disc.center) * width + @offset_of(at, runs, disc.center) - done)
    }
  }

  while near != 0 {
    invariant every k in 0..64 { has_bit(near, k) == (k >= from and has_bit(all_near, k)) }
    invariant @has_reached(found, runs, done, from, disc, least)

    bit = masks.first_set_bit(near)
    prove has_bit(all_near, bit) and from <= bit < 3 * width
    prove every k in from..bit { not has_bit(all_near, k) }
    near = masks.clear_first_set_bit(near)
    place = runs.starts[bit / width] + done + bit % width
    center = Point { x: Meters.units(@xs[place]), y: Meters.units(@ys[place]) }
    (radius, apart) = (Meters.units(@radii[place]), distance(disc.center, center))
    number = @buckets.numbers[place]
    prove @row_of(number, disc.center) == bit / width
      and @offset_of(number, runs, disc.center) == done + bit % width

    if apart <= disc.radius + radius { found.push(Meeting { number, radius, apart }) }
    spec from = bit + 1
  }
}

// Sets `found` to the discs that meet this one and are numbered `least` or more, in any order.
// This one has to have the center of one of the grid's.
pub inline fn Grid.find_meetings(self, disc: Disc, least: u32, edit found: List<Meeting>) {
  claim @are_meetings(found, disc, least)
  claim every at in 0..@discs.size {
    if @is_wanted(at, disc, least) and @is_in_range(at, disc.center) {
      found.any(it => it.number == at)
    }
  }

  found.clear()
  runs = @runs_around(disc.center)
  longest = max(
    runs.ends[0] - runs.starts[0],
    max(runs.ends[1] - runs.starts[1], runs.ends[2] - runs.starts[2]),
  )
  var done: Size = 0
  while done < longest {
    // It has just the meetings among the first `done` of each run.
    invariant @are_meetings(found, disc, least) and @has_reached(found, runs, done, 0, disc, least)

    @add_meetings(runs, done, disc, least, edit found)
    done += width
  }
}
