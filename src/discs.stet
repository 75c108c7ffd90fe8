// Finds which of many discs meet, in exact arithmetic.
import masks
import ./buckets { Buckets, width }
import ./cells { Cells }
import ./harbor { Meters, PackedCoordinate, Point }

// In square centimeters.
spec fn squared_distance(a: Point, b: Point) -> Int {
  (a.x - b.x).units * (a.x - b.x).units + (a.y - b.y).units * (a.y - b.y).units
}

// Rounded up, so that it's at most a given length just if the true distance is.
pub inline fn distance(a: Point, b: Point) -> Meters {
  claim never panics
  claim result >= 0 and result.units * result.units >= squared_distance(a, b)
  claim result == 0 or (result.units - 1) * (result.units - 1) < squared_distance(a, b)
  claim (a.x - b.x).abs() <= result and (a.y - b.y).abs() <= result

  (east, north) = ((a.x - b.x).units, (a.y - b.y).units)
  squared = east * east + north * north

  // This is right for anything under 600 km, and is much quicker.
  guess = F64(squared).sqrt().ceil().to_int_clamped(0, 1 << 26)
  if (guess * guess >= squared) & ((guess - 1) * (guess - 1) < squared) {
    return Meters.units(guess)
  }

  root = squared.isqrt()
  Meters.units(if root * root == squared { root } else { root + 1 })
}

pub data Disc { center: Point, radius: Meters }

// Discs, sorted into cells by their centers. The lists are in the order of `buckets.numbers`.
pub type Grid {
  pub readonly discs: ProofOnly<List<Disc>>,
  cells: Cells,
  buckets: Buckets,
  xs: List<PackedCoordinate>,
  ys: List<PackedCoordinate>,
  radii: List<i32>,
}
  claim @buckets.size == @cells.buckets and @buckets.keys.size == @discs.size
  claim every at, disc in @discs { @buckets.keys[at] == @cells.bucket_of(disc.center) }
  claim @xs.size == @buckets.numbers.size and @ys.size == @xs.size and @radii.size == @xs.size
  claim every place, at in @buckets.numbers {
    at < @discs.size
      and @xs[place] == @discs[at].center.x.units
      and @ys[place] == @discs[at].center.y.units
      and @radii[place] == @discs[at].radius.units
  }

// A search is only sure to find the discs whose centers are within this of its own.
pub spec fn Grid.range(self) -> Meters { @cells.size }

// Returns the southwest and northeast corners of a box around the discs' centers.
fn bounds(discs: [Disc]) -> (Point, Point) {
  var low = discs[0].center, high = discs[0].center
  for disc in discs {
    Point { x, y } = disc.center
    (low.x, high.x, low.y, high.y) = (min(low.x, x), max(high.x, x), min(low.y, y), max(high.y, y))
  }

  (low, high)
}

pub fn Grid.new(discs: [Disc], range: Meters) -> Grid {
  require discs.size > 0, range > 0
  claim result.range() == range and result.discs == discs

  (south_west, north_east) = bounds(discs)
  cells = Cells(south_west, north_east, range, discs.size)
  buckets = Buckets(discs.map(disc => u32(cells.bucket(disc.center))), cells.buckets)
  xs = buckets.numbers.map(at => PackedCoordinate(discs[at].center.x.units))
  ys = buckets.numbers.map(at => PackedCoordinate(discs[at].center.y.units))
  radii = buckets.numbers.map(at => i32(discs[at].radius.units))
  Grid { discs: proof_only(discs), cells, buckets, xs, ys, radii }
}

// Returns a bit for each of the next discs before `end` that's wanted and may meet this one. The
// margin is far more than an F32 loses. The differences can't wrap, since Coordinate's whole range
// fits in an i32.
inline fn Grid.near_mask(
  self,
  start: Size,
  end: Size,
  disc: Disc,
  is_wanted: fn(u32) -> Bool,
) -> u64 {
  from = min(start, end)
  (xs, ys) = (@xs[from..from + width], @ys[from..from + width])
  (radii, numbers) = (@radii[from..from + width], @buckets.numbers[from..from + width])
  (x, y) = (i32(disc.center.x.units), i32(disc.center.y.units))
  radius = F32(disc.radius.units)
  near = masks.bitmask_x16(k => {
    (east, north, reach) = (F32(xs[k] -% x), F32(ys[k] -% y), F32(radii[k]) + radius)
    (east * east + north * north <= reach * reach * 1.0001) & is_wanted(numbers[k])
  })

  u64(near) & ((u64(1) << min(end - from, width)) - 1)
}

// Calls `visit` once for each wanted disc in range that meets this one, with its number, its radius
// and the distance between their centers. This one has to have the center of one of the grid's.
pub inline fn Grid.each_meeting(
  self,
  disc: Disc,
  is_wanted: fn(u32) -> Bool,
  visit: fn(Size, Meters, Meters),
) {
  middle = @cells.bucket(disc.center)
  var starts = [Size(0); 3], ends = [Size(0); 3], longest = 0
  for row in 0..3 {
    (starts[row], ends[row]) = @buckets.run(@cells.first_in_row(middle, row))
    longest = max(longest, ends[row] - starts[row])
  }

  // The three rows share one loop over their bits, since its end is hard to predict.
  for done in 0..longest by width {
    var near: u64 = 0
    for row in 0..3 {
      near |= @near_mask(starts[row] + done, ends[row], disc, is_wanted) << (row * width)
    }

    while near != 0 {
      bit = masks.first_set_bit(near)
      near = masks.clear_first_set_bit(near)
      place = starts[bit / width] + done + bit % width
      center = Point { x: Meters.units(@xs[place]), y: Meters.units(@ys[place]) }
      (radius, apart) = (Meters.units(@radii[place]), distance(disc.center, center))
      if apart <= disc.radius + radius { visit(@buckets.numbers[place], radius, apart) }
    }
  }
}
