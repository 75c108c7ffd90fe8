// Finds which of many discs meet, in exact arithmetic.
import masks
import ./harbor { Meters, Point }

// In square centimeters.
spec fn squared_distance(a: Point, b: Point) -> Int {
  (a.x - b.x).units * (a.x - b.x).units + (a.y - b.y).units * (a.y - b.y).units
}

// Rounded up, so that it's at most a given length just if the true distance is.
pub fn distance(a: Point, b: Point) -> Meters {
  claim never panics
  claim result >= 0 and result.units * result.units >= squared_distance(a, b)
  claim result == 0 or (result.units - 1) * (result.units - 1) < squared_distance(a, b)
  claim (a.x - b.x).abs() <= result and (a.y - b.y).abs() <= result

  (east, north) = ((a.x - b.x).units, (a.y - b.y).units)
  squared = east * east + north * north
  root = squared.isqrt()
  Meters.units(if root * root == squared { root } else { root + 1 })
}

pub data Disc { center: Point, radius: Meters }

// The discs that are tested at once.
const width = 16

// Discs, sorted into square cells by their centers. The cells are numbered by rows, with a spare
// one on every side, and those numbers wrap around the buckets. So a harbor that's mostly empty
// sea takes no more room than a full one.
pub type Grid {
  west: Meters,
  south: Meters,
  cell_size: Meters,
  stride: Int,
  buckets: Size,
  starts: List<u32> = [],  // Where each bucket begins in the lists below, which end in padding.
  numbers: List<u32> = [],
  xs: List<i32> = [],
  ys: List<i32> = [],
  radii: List<i32> = [],
}

inline fn Grid.bucket(self, point: Point) -> Size {
  column = u32((point.x - @west).units) / u32(@cell_size.units)
  row = u32((point.y - @south).units) / u32(@cell_size.units)
  ((Int(row) + 1) * @stride + Int(column) + 1) & (@buckets - 1)
}

// A search finds only the discs whose centers are within `range` of its own.
pub fn Grid.new(count: Size, range: Meters, disc: fn(Size) -> Disc) -> Grid {
  require count > 0, range > 0

  first = disc(0).center
  var west: Meters = first.x
  var east: Meters = first.x
  var south: Meters = first.y
  var north: Meters = first.y
  for at in 1..count {
    Point { x, y } = disc(at).center
    (west, east, south, north) = (min(west, x), max(east, x), min(south, y), max(north, y))
  }

  (columns, rows) = ((east - west).units / range.units + 3, (north - south).units / range.units + 3)
  var buckets = 32
  while buckets < min(count, columns * rows) { buckets *= 2 }

  // If the rows have to share buckets, the golden ratio spreads them evenly, and keeps each one's
  // well apart from the two before it.
  stride = if columns * rows <= buckets { columns } else { (buckets * 618 / 1000) | 1 }
  var grid = Grid { west, south, cell_size: range, stride, buckets }
  grid.starts = List.filled(buckets + 1, 0)
  for at in 0..count { grid.starts[grid.bucket(disc(at).center)] += 1 }
  for bucket in 0..buckets { grid.starts[bucket + 1] += grid.starts[bucket] }

  size = count + width
  (grid.numbers, grid.radii) = (List.filled(size, 0), List.filled(size, 0))
  (grid.xs, grid.ys) = (List.filled(size, 0), List.filled(size, 0))
  for at in reverse 0..count {
    Disc { center, radius } = disc(at)
    bucket = grid.bucket(center)
    grid.starts[bucket] -= 1
    place = grid.starts[bucket]
    (grid.numbers[place], grid.radii[place]) = (u32(at), i32(radius.units))
    (grid.xs[place], grid.ys[place]) = (i32(center.x.units), i32(center.y.units))
  }

  grid
}

// Returns a bit for each of the next discs that may meet this one. The margin is far more than an
// F32 loses. The differences can't wrap, since Coordinate's whole range fits in an i32.
inline fn Grid.near_mask(self, from: Size, disc: Disc) -> u64 {
  (xs, ys, radii) = (@xs[from..from + width], @ys[from..from + width], @radii[from..from + width])
  (x, y) = (i32(disc.center.x.units), i32(disc.center.y.units))
  radius = F32(disc.radius.units)
  masks.bitmask_x16(k => {
    (east, north, reach) = (F32(xs[k] -% x), F32(ys[k] -% y), F32(radii[k]) + radius)
    east * east + north * north <= reach * reach * 1.0001
  })
}

// Calls `visit` once for each disc in range that meets this one, with its number, its radius and
// the distance between their centers. This one has to have the center of one of the grid's.
pub inline fn Grid.each_meeting(self, disc: Disc, visit: fn(Size, Meters, Meters)) {
  middle = @bucket(disc.center)
  for row in -1..2 {
    var bucket = (middle + row * @stride - 1) & (@buckets - 1), left = 3
    while left > 0 {
      run = min(left, @buckets - bucket)
      var from: Size = @starts[bucket]
      end: Size = @starts[bucket + run]
      while from < end {
        var near = @near_mask(from, disc) & ((u64(1) << min(end - from, width)) - 1)
        while near != 0 {
          place = from + masks.first_set_bit(near)
          near = masks.clear_first_set_bit(near)
          center = Point { x: Meters.units(@xs[place]), y: Meters.units(@ys[place]) }
          (radius, apart) = (Meters.units(@radii[place]), distance(disc.center, center))
          if apart <= disc.radius + radius { visit(@numbers[place], radius, apart) }
        }

        from += width
      }

      (bucket, left) = (0, left - run)
    }
  }
}
