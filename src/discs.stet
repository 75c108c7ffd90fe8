// Finds which of many discs meet, in exact arithmetic.
import masks
import ./harbor { Meters, PackedCoordinate, Point }

// In square centimeters.
spec fn squared_distance(a: Point, b: Point) -> Int {
  (a.x - b.x).units * (a.x - b.x).units + (a.y - b.y).units * (a.y - b.y).units
}

// Rounded up, so that it's at most a given length just if the true distance is.
pub inline fn distance(a: Point, b: Point) -> Meters {
  claim never panics
  claim result >= 0 and result.units * result.units >= squared_distance(a, b)
  claim result == 0 or (result.units - 1) * (result.units - 1) < squared_distance(a, b)
  claim (a.x - b.x).abs() <= result and (a.y - b.y).abs() <= result

  (east, north) = ((a.x - b.x).units, (a.y - b.y).units)
  squared = east * east + north * north

  // This is right for anything under 600 km, and is much quicker.
  guess = F64(squared).sqrt().ceil().to_int_clamped(0, 1 << 26)
  if (guess * guess >= squared) & ((guess - 1) * (guess - 1) < squared) {
    return Meters.units(guess)
  }

  root = squared.isqrt()
  Meters.units(if root * root == squared { root } else { root + 1 })
}

pub data Disc { center: Point, radius: Meters }

// The discs that are tested at once.
const width = 16

// Discs, sorted into square cells by their centers. The cells are numbered by rows, with a spare
// one on every side, and those numbers wrap around the buckets. So a harbor that's mostly empty
// sea takes no more room than a full one.
pub type Grid {
  west: Meters,
  south: Meters,
  cell_size: Meters,
  stride: Int,
  buckets: Size,
  starts: List<u32> = [],  // Where each bucket begins in the lists below, which end in padding.
  numbers: List<u32> = [],
  xs: List<PackedCoordinate> = [],
  ys: List<PackedCoordinate> = [],
  radii: List<i32> = [],
}

inline fn Grid.bucket(self, point: Point) -> Size {
  column = u32((point.x - @west).units) / u32(@cell_size.units)
  row = u32((point.y - @south).units) / u32(@cell_size.units)
  ((Int(row) + 1) * @stride + Int(column) + 1) & (@buckets - 1)
}

// A search finds only the discs whose centers are within `range` of its own.
pub fn Grid.new(count: Size, range: Meters, disc: fn(Size) -> Disc) -> Grid {
  require count > 0, range > 0

  first = disc(0).center
  var west: Meters = first.x
  var east: Meters = first.x
  var south: Meters = first.y
  var north: Meters = first.y
  for at in 1..count {
    Point { x, y } = disc(at).center
    (west, east, south, north) = (min(west, x), max(east, x), min(south, y), max(north, y))
  }

  (columns, rows) = ((east - west).units / range.units + 3, (north - south).units / range.units + 3)
  var buckets = 32
  while buckets < min(count, columns * rows) { buckets *= 2 }

  // If the rows have to share buckets, the golden ratio spreads them evenly, and keeps each one's
  // well apart from the two before it.
  stride = if columns * rows <= buckets { columns } else { (buckets * 618 / 1000) | 1 }
  var grid = Grid { west, south, cell_size: range, stride, buckets }
  grid.starts = List.filled(buckets + 3, 0)
  for at in 0..count { grid.starts[grid.bucket(disc(at).center)] += 1 }
  for bucket in 0..buckets { grid.starts[bucket + 1] += grid.starts[bucket] }

  // The first two buckets are repeated at the end, so that any three in a row are all in one run.
  repeated: Size = grid.starts[1]
  (grid.starts[buckets + 1], grid.starts[buckets + 2]) =
    (u32(count) + grid.starts[0], u32(count + repeated))
  size = count + repeated + width
  (grid.numbers, grid.radii) = (List.filled(size, 0), List.filled(size, 0))
  (grid.xs, grid.ys) = (List.filled(size, 0), List.filled(size, 0))
  for at in reverse 0..count {
    Disc { center, radius } = disc(at)
    bucket = grid.bucket(center)
    grid.starts[bucket] -= 1
    place = grid.starts[bucket]
    (grid.numbers[place], grid.radii[place]) = (u32(at), i32(radius.units))
    (grid.xs[place], grid.ys[place]) = (i32(center.x.units), i32(center.y.units))
  }

  grid.numbers.copy_items(0, count, repeated)
  grid.xs.copy_items(0, count, repeated)
  grid.ys.copy_items(0, count, repeated)
  grid.radii.copy_items(0, count, repeated)
  grid
}

// Returns a bit for each of the next discs before `end` that's wanted and may meet this one. The
// margin is far more than an F32 loses. The differences can't wrap, since Coordinate's whole range
// fits in an i32.
inline fn Grid.near_mask(
  self,
  start: Size,
  end: Size,
  disc: Disc,
  is_wanted: fn(u32) -> Bool,
) -> u64 {
  from = min(start, end)
  (xs, ys) = (@xs[from..from + width], @ys[from..from + width])
  (radii, numbers) = (@radii[from..from + width], @numbers[from..from + width])
  (x, y) = (i32(disc.center.x.units), i32(disc.center.y.units))
  radius = F32(disc.radius.units)
  near = masks.bitmask_x16(k => {
    (east, north, reach) = (F32(xs[k] -% x), F32(ys[k] -% y), F32(radii[k]) + radius)
    (east * east + north * north <= reach * reach * 1.0001) & is_wanted(numbers[k])
  })

  u64(near) & ((u64(1) << min(end - from, width)) - 1)
}

// Calls `visit` once for each wanted disc in range that meets this one, with its number, its radius
// and the distance between their centers. This one has to have the center of one of the grid's.
pub inline fn Grid.each_meeting(
  self,
  disc: Disc,
  is_wanted: fn(u32) -> Bool,
  visit: fn(Size, Meters, Meters),
) {
  middle = @bucket(disc.center)
  var starts = [Size(0); 3], ends = [Size(0); 3], longest = 0
  for row in 0..3 {
    bucket = (middle + (row - 1) * @stride - 1) & (@buckets - 1)
    (starts[row], ends[row]) = (@starts[bucket], @starts[bucket + 3])
    longest = max(longest, ends[row] - starts[row])
  }

  // The three rows share one loop over their bits, since its end is hard to predict.
  for done in 0..longest by width {
    var near: u64 = 0
    for row in 0..3 {
      near |= @near_mask(starts[row] + done, ends[row], disc, is_wanted) << (row * width)
    }

    while near != 0 {
      bit = masks.first_set_bit(near)
      near = masks.clear_first_set_bit(near)
      place = starts[bit / width] + done + bit % width
      center = Point { x: Meters.units(@xs[place]), y: Meters.units(@ys[place]) }
      (radius, apart) = (Meters.units(@radii[place]), distance(disc.center, center))
      if apart <= disc.radius + radius { visit(@numbers[place], radius, apart) }
    }
  }
}
