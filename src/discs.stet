// Finds which of many discs meet, in exact arithmetic.
import ./harbor { Meters, Point }

// In square centimeters.
spec fn squared_distance(a: Point, b: Point) -> Int {
  (a.x - b.x).units * (a.x - b.x).units + (a.y - b.y).units * (a.y - b.y).units
}

// Rounded up, so that it's at most a given length just if the true distance is.
pub fn distance(a: Point, b: Point) -> Meters {
  claim never panics
  claim result >= 0 and result.units * result.units >= squared_distance(a, b)
  claim result == 0 or (result.units - 1) * (result.units - 1) < squared_distance(a, b)
  claim (a.x - b.x).abs() <= result and (a.y - b.y).abs() <= result

  (east, north) = ((a.x - b.x).units, (a.y - b.y).units)
  squared = east * east + north * north
  root = squared.isqrt()
  Meters.units(if root * root == squared { root } else { root + 1 })
}

pub proof fn distance_is_symmetric(a: Point, b: Point) { claim distance(a, b) == distance(b, a) }

pub data Disc { center: Point, radius: Meters }

pub spec fn overlap(a: Disc, b: Disc) -> Bool {
  distance(a.center, b.center) <= a.radius + b.radius
}

pub fn Disc.meets(self, other: Disc) -> Bool {
  claim result == overlap(self, other)

  // Nearly all pairs fail the first two tests, which save a square root.
  reach = @radius + other.radius
  (@center.x - other.center.x).abs() <= reach
    and (@center.y - other.center.y).abs() <= reach
    and distance(@center, other.center) <= reach
}

// Two positions in a list.
pub data Pair { first: Size, second: Size } where first < second

pub Pair is Ordered

// The stretch of the sweep's axis that a disc covers.
type Span { start: Meters, end: Meters, disc: Disc, at: Size }

fn extent(values: [Meters]) -> Meters { (values.max() else 0) - (values.min() else 0) }

// Whether a sweep over these spans will see every meeting, and see it once.
spec fn can_sweep(spans: [Span]) -> Bool {
  every j in 0..spans.size {
    every i in 0..j {
      spans[i].at != spans[j].at
        and spans[i].start <= spans[j].start
        and (spans[j].start <= spans[i].end or not overlap(spans[i].disc, spans[j].disc))
    }
  }
}

fn span_of(disc: Disc, at: Size, is_wide: Bool) -> Span {
  middle = if is_wide { disc.center.x } else { disc.center.y }
  Span { start: middle - disc.radius, end: middle + disc.radius, disc, at }
}

// Lays the discs out along the harbor's longer side, where fewest of their spans overlap.
fn sorted_spans(discs: [Disc]) -> List<Span> {
  claim can_sweep(result)
  claim every span in result { span.at < discs.size and span.disc == discs[span.at] }
  claim every at in 0..discs.size {
    any span in result { span.at == at }
  }

  is_wide = extent(discs.map(disc => disc.center.x)) >= extent(discs.map(disc => disc.center.y))
  var spans = List.filled_by(discs.size, at => span_of(discs[at], at, is_wide))
  spans.sort_by_int(span => span.start.units)
  spans
}

fn pair_of(a: Span, b: Span) -> Pair { Pair { first: min(a.at, b.at), second: max(a.at, b.at) } }

spec fn has_no_repeats(pairs: [Pair]) -> Bool {
  every j in 0..pairs.size {
    every i in 0..j { pairs[i] != pairs[j] }
  }
}

// Compares each disc only with those that start before it ends. The pairs that it returns are
// positions in `spans`.
fn sweep(spans: [Span]) -> List<Pair> {
  proved require can_sweep(spans)
  claim every pair in result {
    pair.second < spans.size and overlap(spans[pair.first].disc, spans[pair.second].disc)
  }

  claim every j in 0..spans.size {
    every i in 0..j {
      if overlap(spans[i].disc, spans[j].disc) { result.has(Pair { first: i, second: j }) }
    }
  }

  claim has_no_repeats(result)

  var pairs = List<Pair>()
  for first, span in spans {
    for second in first + 1..spans.size {
      invariant every pair in pairs {
        (pair.first < first or (pair.first == first and pair.second < second))
          and pair.second < spans.size
          and overlap(spans[pair.first].disc, spans[pair.second].disc)
      }

      invariant every i in 0..first {
        every j in i + 1..spans.size {
          if overlap(spans[i].disc, spans[j].disc) { pairs.has(Pair { first: i, second: j }) }
        }
      }

      if spans[second].start > span.end { break }
      if span.disc.meets(spans[second].disc) { pairs.push(Pair { first, second }) }
    }
  }

  pairs
}

// Returns the pairs that meet, in order.
pub fn meeting_pairs(discs: [Disc]) -> List<Pair> {
  claim every pair in result {
    pair.second < discs.size and overlap(discs[pair.first], discs[pair.second])
  }

  claim every j in 0..discs.size {
    every i in 0..j {
      if overlap(discs[i], discs[j]) { result.has(Pair { first: i, second: j }) }
    }
  }

  claim every j in 0..result.size {
    every i in 0..j { result[i] != result[j] }
  }

  spans = sorted_spans(discs)
  ranks = sweep(spans)
  pairs = ranks.map(pair => pair_of(spans[pair.first], spans[pair.second]))
  prove every span in spans {
    every other in spans {
      overlap(span.disc, other.disc) == overlap(other.disc, span.disc)
    }
  }

  prove has_no_repeats(pairs)
  prove every j in 0..spans.size {
    every i in 0..j {
      if overlap(spans[i].disc, spans[j].disc) { pairs.has(pair_of(spans[i], spans[j])) }
    }
  }

  pairs.sorted()
}
