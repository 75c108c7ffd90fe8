// Finds which of many discs meet, in exact arithmetic.
import ./harbor { Meters, Point }

// Rounded up, so that it's at most a given length just if the true distance is.
pub fn distance(a: Point, b: Point) -> Meters {
  (east, north) = ((a.x - b.x).units, (a.y - b.y).units)
  squared = east * east + north * north
  root = squared.isqrt()
  Meters.units(if root * root == squared { root } else { root + 1 })
}

pub data Disc { center: Point, radius: Meters }

pub fn Disc.meets(self, other: Disc) -> Bool {
  // Nearly all pairs fail the first two tests, which save a square root.
  reach = @radius + other.radius
  (@center.x - other.center.x).abs() <= reach
    and (@center.y - other.center.y).abs() <= reach
    and distance(@center, other.center) <= reach
}

// Two positions in a list.
pub data Pair { first: Size, second: Size } where first < second

pub Pair is Ordered

// The stretch of the sweep's axis that a disc covers.
type Span { start: Meters, end: Meters, disc: Disc, at: Size }

fn extent(values: [Meters]) -> Meters { (values.max() else 0) - (values.min() else 0) }

// Returns the pairs that meet, in order. This sweeps along the harbor's longer side, and compares
// each disc only with those that start before it ends.
pub fn meeting_pairs(discs: [Disc]) -> List<Pair> {
  is_wide = extent(discs.map(disc => disc.center.x)) >= extent(discs.map(disc => disc.center.y))
  var spans = List<Span>()
  for at, disc in discs {
    middle = if is_wide { disc.center.x } else { disc.center.y }
    spans.push(Span { start: middle - disc.radius, end: middle + disc.radius, disc, at })
  }

  spans.sort_by_int(span => span.start.units)
  var pairs = List<Pair>()
  for rank, span in spans {
    for later in spans[rank + 1..] {
      if later.start > span.end { break }
      if span.disc.meets(later.disc) {
        pairs.push(Pair { first: min(span.at, later.at), second: max(span.at, later.at) })
      }
    }
  }

  pairs.sorted()
}
