// The fast solver. Each SIMD lane takes one boat in one condition, and runs Newton's method on the
// force at the shackle, which catenary.stet explains. It gets close in F32s, which are several
// times as quick, and then settles in F64s. Only those decide the answer.
//
// The answers have to be exactly the plain solver's once they're rounded. So a lane that doesn't
// settle, or that lands too near a rounding step to be sure of its side, is handed to that solver.
import ./catenary { Anchor, Hang, Load, assumed_miss, gravity }
import ./harbor { Meters }

// This is several vectors, so that one's square roots overlap with another's other work.
const width = 32
const max_rough_iterations = 12
const max_iterations = 40

// A lane is close when its line ends this near the surface, as a fraction of the line's length. It
// then takes one more step before it changes to F64s.
const rough_tolerance = 1e-4

// A lane that ends this near is as good as the plain solver.
const exact_tolerance = 0.01 * assumed_miss

// A reach is in centimeters. A lift is in newtons, and is negative if the anchor rests. A lane has
// settled when it's within the tolerance. A lift needs the tighter one, since a line can hardly
// rise at all while the force on it grows severalfold.
table Quantity | tolerance: F64 {
  reach        | 1e-11
  lift         | exact_tolerance
}

type Row = [F64; width]
type Lane = Int where 0 <= it < width

// One load in each lane. Lengths are in centimeters, and the rest as they are in a Load.
type Group {
  chain: Row = [0.0; width],
  chain_weight: Row = [0.0; width],
  rope: Row = [0.0; width],
  rope_weight: Row = [0.0; width],
  water: Row = [0.0; width],
  pull: Row = [0.0; width],
}

inline fn Group.put(edit self, lane: Lane, load: Load) {
  @chain[lane] = F64(load.line.chain.units)
  @chain_weight[lane] = load.line.chain_weight
  @rope[lane] = F64(load.line.rope.units)
  @rope_weight[lane] = load.line.rope_weight
  @water[lane] = F64(load.water.units)
  @pull[lane] = load.pull
}

// These are one instruction each, as `min` and `max` aren't, because of their rules for NaN.
inline fn lesser<T: Float + Ordered>(a: T, b: T) -> T {
  if a < b { a } else { b }
}

inline fn greater<T: Float + Ordered>(a: T, b: T) -> T {
  if a > b { a } else { b }
}

// Returns ln(1 + x) / x for any x that isn't negative, with no branch or table.
inline fn log_ratio(x: F64) -> F64 {
  // Split 1 + x into 2^exponent times a mantissa between the roots of 1/2 and 2.
  bits = ((1.0 + x) * 2.0.sqrt()).bits()
  exponent = F64.from_bits((bits >> 52) | 0x4330_0000_0000_0000) - (4503599627370496.0 + 1023.0)
  power = F64.from_bits(bits & 0x7ff0_0000_0000_0000)

  // ln(mantissa) is 2 atanh(z), and z is at most 0.172, so ten terms of the series are enough.
  // One division gives the reciprocals of both `sum` and `divisor`.
  (sum, divisor) = (x + (1.0 + power), if exponent == 0.0 { 1.0 } else { x })
  shared = 1.0 / (sum * divisor)
  z = (x + (1.0 - power)) * (shared * divisor)
  squared = z * z
  var series = 2.0 / 19.0
  for term in [
    2.0 / 17.0,
    2.0 / 15.0,
    2.0 / 13.0,
    2.0 / 11.0,
    2.0 / 9.0,
    2.0 / 7.0,
    0.4,
    2.0 / 3.0,
    2.0,
  ] {
    series = series * squared + term
  }

  if exponent == 0.0 {
    series * shared
  } else {
    (exponent * 2.0.ln() + series * z) * (shared * sum)
  }
}

// The chain or the rope in one lane: the length that's off the seabed, and the upward force and
// the whole tension at each end of that. From here on, lengths are in meters, and forces are in
// multiples of the wind's pull.
type Stretch<T> { hanging: T, top: T, top_tension: T, bottom: T, bottom_tension: T }

// A division takes several times as long as anything else here, so it's put off and shared.
type Fraction<T> { above: T, below: T }

inline fn Fraction.plus<T: Float + Ordered>(self, other: Fraction<T>) -> Fraction<T> {
  Fraction { above: @above * other.below + other.above * @below, below: @below * other.below }
}

inline fn Stretch.height<T: Float + Ordered>(self) -> Fraction<T> {
  Fraction { above: @hanging * (@top + @bottom), below: @top_tension + @bottom_tension }
}

// The derivative of the height by the force at the shackle.
inline fn Stretch.growth<T: Float + Ordered>(self) -> Fraction<T> {
  below = @top_tension * @bottom_tension * (@top * @bottom_tension + @bottom * @top_tension)
  Fraction { above: @hanging * (@top + @bottom), below: if @top > 0.0 { below } else { 1.0 } }
}

// How much less ground the stretch covers than it would if it lay flat.
inline fn shortfall(part: Stretch<F64>, weight: F64) -> F64 {
  tensions = part.top_tension + part.bottom_tension
  spread = part.hanging * (tensions + part.top + part.bottom)
    / (tensions * (part.bottom + part.bottom_tension))
  part.hanging - spread * log_ratio(weight * spread)
}

// The state of the search in each lane. The answer is between `low` and `high`, and the tensions
// are those that `tension` last found. A lightness is the reciprocal of a weight.
type Search<T> {
  chain: [T; width],
  chain_weight: [T; width],
  chain_lightness: [T; width],
  rope: [T; width],
  rope_weight: [T; width],
  rope_lightness: [T; width],
  water: [T; width],
  low: [T; width],
  force: [T; width],
  high: [T; width],
  anchor_tension: [T; width],
  shackle_tension: [T; width],
  top_tension: [T; width],
}

inline fn Search.new<T: Float + Ordered>() -> Search<T> {
  zeros = [T(0.0); width]
  Search {
    chain: zeros,
    chain_weight: zeros,
    chain_lightness: zeros,
    rope: zeros,
    rope_weight: zeros,
    rope_lightness: zeros,
    water: zeros,
    low: zeros,
    force: zeros,
    high: zeros,
    anchor_tension: zeros,
    shackle_tension: zeros,
    top_tension: zeros,
  }
}

// Returns the upward force at a lane's anchor, at its shackle and at its top.
inline fn Search.forces<T: Float + Ordered>(self, k: Lane) -> (T, T, T) {
  force = @force[k]
  (
    greater(force - @chain_weight[k] * @chain[k], 0.0),
    greater(force, 0.0),
    force + @rope_weight[k] * @rope[k],
  )
}

inline fn Search.tension<T: Float + Ordered>(edit self, k: Lane) {
  (anchor, shackle, top) = @forces(k)
  @anchor_tension[k] = (1.0 + anchor * anchor).sqrt()
  @shackle_tension[k] = (1.0 + shackle * shackle).sqrt()
  @top_tension[k] = (1.0 + top * top).sqrt()
}

// Returns a lane's chain and rope.
inline fn Search.shape<T: Float + Ordered>(self, k: Lane) -> (Stretch<T>, Stretch<T>) {
  (anchor, shackle, top) = @forces(k)

  // If a weightless stretch carries nothing, its product is NaN, and `lesser` gives its length.
  chain = Stretch {
    hanging: lesser(shackle * @chain_lightness[k], @chain[k]),
    top: shackle,
    top_tension: @shackle_tension[k],
    bottom: anchor,
    bottom_tension: @anchor_tension[k],
  }

  rope = Stretch {
    hanging: lesser(top * @rope_lightness[k], @rope[k]),
    top,
    top_tension: @top_tension[k],
    bottom: shackle,
    bottom_tension: @shackle_tension[k],
  }

  (chain, rope)
}

// How far a lane's line ends above the surface.
inline fn Search.excess<T: Float + Ordered>(self, k: Lane) -> Fraction<T> {
  (chain, rope) = @shape(k)
  height = chain.height().plus(rope.height())
  Fraction { above: height.above - @water[k] * height.below, below: height.below }
}

inline fn Search.growth<T: Float + Ordered>(self, k: Lane) -> Fraction<T> {
  (chain, rope) = @shape(k)
  chain.growth().plus(rope.growth())
}

inline fn Search.is_within<T: Float + Ordered>(self, k: Lane, fraction: T) -> Bool {
  excess = @excess(k)
  greater(excess.above, -excess.above) <= fraction * (@chain[k] + @rope[k]) * excess.below
}

inline fn Search.step<T: Float + Ordered>(edit self, k: Lane) {
  (excess, growth, force) = (@excess(k), @growth(k), @force[k])
  low = if excess.above < 0.0 { force } else { @low[k] }
  high = if excess.above < 0.0 { @high[k] } else { force }

  // The height bends both ways, so a step can overshoot the bracket. Then we bisect instead.
  newton = force - excess.above * growth.below / (excess.below * growth.above)
  @force[k] = if (newton >= low) & (newton <= high) { newton } else { 0.5 * (low + high) }
  (@low[k], @high[k]) = (low, high)
}

// Returns the force where the search begins, given that of a straight line.
inline fn Search.guess<T: Float + Ordered>(self, k: Lane, straight: T) -> T {
  (chain, rope, water) = (@chain[k], @rope[k], @water[k])
  (chain_weight, rope_weight) = (@chain_weight[k], @rope_weight[k])
  (chain_total, rope_total) = (chain_weight * chain, rope_weight * rope)

  // There's a guess for each place where the line may leave the seabed. The first is exact.
  rope_column = rope_weight * water
  in_rope = (rope_column * (rope_column + 2.0)).sqrt() - rope_total
  chain_column = chain_weight * greater(water, rope)
  in_chain = (chain_column * chain_column + 2.0 * chain_weight * water).sqrt() - chain_weight * rope
  at_anchor = straight + (chain_total * chain - rope_total * rope) / (2.0 * (chain + rope))
  if in_rope < 0.0 { in_rope } else if in_chain < chain_total { in_chain } else { at_anchor }
}

// Returns a force for each lane that's usually right to six digits, but may be anything.
inline fn rough_forces(exact: Search<F64>, straight: [F32; width]) -> [F32; width] {
  var rough = Search<F32>.new()
  for k in 0..width {
    (rough.chain[k], rough.rope[k]) = (F32(exact.chain[k]), F32(exact.rope[k]))
    (rough.chain_weight[k], rough.rope_weight[k]) =
      (F32(exact.chain_weight[k]), F32(exact.rope_weight[k]))
    rough.chain_lightness[k] = F32(exact.chain_lightness[k])
    rough.rope_lightness[k] = F32(exact.rope_lightness[k])
    (rough.water[k], rough.low[k], rough.high[k]) =
      (F32(exact.water[k]), F32(exact.low[k]), F32(exact.high[k]))
  }

  for k in 0..width {
    rough.force[k] = lesser(greater(rough.guess(k, straight[k]), rough.low[k]), rough.high[k])
  }

  for _ in 0..max_rough_iterations {
    var are_all_close: u32 = 1
    for k in 0..width {
      rough.tension(k)
      are_all_close &= if rough.is_within(k, rough_tolerance) { 1 } else { 0 }
      rough.step(k)
    }

    if are_all_close == 1 { break }
  }

  rough.force
}

inline fn Group.start(self) -> Search<F64> {
  var search = Search<F64>.new(), straight = [F32(0.0); width]

  // As one loop, these aren't vectorized.
  var per_kilogram = [0.0; width]
  for k in 0..width { search.chain[k] = 0.01 * @chain[k] }
  for k in 0..width { search.rope[k] = 0.01 * @rope[k] }
  for k in 0..width { search.water[k] = 0.01 * @water[k] }
  for k in 0..width { per_kilogram[k] = gravity / @pull[k] }
  for k in 0..width { search.chain_weight[k] = @chain_weight[k] * per_kilogram[k] }
  for k in 0..width { search.rope_weight[k] = @rope_weight[k] * per_kilogram[k] }
  for k in 0..width {
    search.chain_lightness[k] = 1.0 / search.chain_weight[k]
    search.rope_lightness[k] = 1.0 / search.rope_weight[k]
  }

  // A sagging line is steeper than a straight one at its top, and flatter at its anchor.
  for k in 0..width {
    (length, water) = (search.chain[k] + search.rope[k], search.water[k])
    straight[k] = F32(water) / F32((length - water) * (length + water)).sqrt()
  }

  for k in 0..width {
    search.low[k] = 0.999 * F64(straight[k]) - search.rope_weight[k] * search.rope[k]
    search.high[k] = 1.001 * F64(straight[k]) + search.chain_weight[k] * search.chain[k]
  }

  rough = rough_forces(search, straight)
  for k in 0..width {
    search.force[k] = lesser(greater(F64(rough[k]), search.low[k]), search.high[k])
  }

  search
}

inline fn Group.settle(self, tolerance: F64) -> Search<F64> {
  var search = @start()
  for k in 0..width { search.tension(k) }
  for _ in 0..max_iterations {
    for k in 0..width { search.step(k) }
    var are_all_settled: u64 = 1
    for k in 0..width {
      search.tension(k)
      are_all_settled &= if search.is_within(k, tolerance) { 1 } else { 0 }
    }

    if are_all_settled == 1 { break }
  }

  search
}

// How far the plain solver's line may be from a lane's in height. It's infinite if the lane didn't
// settle.
inline fn miss(search: Search<F64>, k: Lane, tolerance: F64) -> F64 {
  length = search.chain[k] + search.rope[k]
  fraction = if search.is_within(k, exact_tolerance) { assumed_miss } else { 20.0 * tolerance }
  if search.is_within(k, tolerance) { fraction * length } else { F64.infinity() }
}

// A doubt is how far the plain solver's answer may be from the lane's.
type Answers { value: Row, doubt: Row }

simd fn Group.answers(self, wanted: Quantity) -> Answers {
  tolerance = wanted.tolerance
  search = @settle(tolerance)
  var value = [0.0; width], doubt = [0.0; width]
  if wanted is :reach {
    for k in 0..width {
      (chain, rope) = search.shape(k)
      length = search.chain[k] + search.rope[k]
      value[k] = 100.0 * (
        length - shortfall(chain, search.chain_weight[k]) - shortfall(rope, search.rope_weight[k])
      )

      // A miss in height moves the top sideways by at most the line's steepest slope times as much.
      doubt[k] = 100.0 * miss(search, k, tolerance) * rope.top_tension
    }
  } else {
    for k in 0..width {
      lift = search.force[k] - search.chain_weight[k] * search.chain[k]
      growth = search.growth(k)
      value[k] = @pull[k] * lift
      doubt[k] = @pull[k]
        * (miss(search, k, tolerance) * growth.below / growth.above + assumed_miss * lift.abs())
    }
  }

  Answers { value, doubt }
}

// Returns a lane's answer rounded up, unless the plain solver might round to another.
inline fn Answers.sure_value(self, k: Lane) -> Int? {
  most = (@value[k] + @doubt[k]).ceil()
  if (@value[k] - @doubt[k]).ceil() == most { most.to_int() } else { none }
}

// Returns an item for each load. It's made by `of_value` if its value is sure, and otherwise
// by `of_hang`, which is told whether that hang is.
inline fn solve<T: Plain>(
  loads: [Load],
  wanted: Quantity,
  of_value: fn(Int) -> T,
  of_hang: fn(Hang, Bool) -> T,
) -> List<T> {
  var found = List.filled(loads.size, of_value(0))
  var group = Group {}, positions = [Size(0); width], at = 0
  while at < loads.size {
    var count = 0
    while at < loads.size and count < width {
      if catenary.without_curve(loads[at]) is some(hang) {
        found[at] = of_hang(hang, true)
      } else if wanted is :reach and catenary.straight_reach(loads[at]) is some(reach) {
        found[at] = of_value(reach.units)
      } else {
        group.put(count, loads[at])
        positions[count] = at
        count += 1
      }

      at += 1
    }

    if count == 0 { break }

    // The last group's spare lanes repeat its first load.
    for k in count..width { group.put(k, loads[positions[0]]) }
    answers = group.answers(wanted)
    for k in 0..count {
      found[positions[k]] = match answers.sure_value(k) {
        some(value) => of_value(value)
        none => of_hang(catenary.solve(loads[positions[k]]), false)
      }
    }
  }

  found
}

// An answer is sure if it's far enough from a rounding step that the plain solver can't give more
// in any lighter wind, or less in any stronger one.
pub data Reach { length: Meters, is_sure: Bool }
pub data Hold { anchor: Anchor, is_sure: Bool }

pub simd fn reaches(loads: [Load]) -> List<Reach> {
  claim result.size == loads.size
  tested claim result.map(it => it.length) == loads.map(load => catenary.solve(load).reach)

  solve(
    loads,
    :reach,
    centimeters => Reach { length: Meters.units(centimeters), is_sure: true },
    (hang, is_sure) => Reach { length: hang.reach, is_sure },
  )
}

pub fn holds(loads: [Load]) -> List<Hold> {
  claim result.size == loads.size
  tested claim result.map(it => it.anchor) == loads.map(load => catenary.solve(load).anchor)

  solve(
    loads,
    :lift,
    lift => Hold { anchor: if lift > 0 { :lifted(lift) } else { :resting }, is_sure: true },
    (hang, is_sure) => Hold { anchor: hang.anchor, is_sure },
  )
}
