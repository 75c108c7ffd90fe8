// The fast solver. Each SIMD lane takes one boat in one condition, and runs Newton's method on the
// force at the shackle, which catenary.stet explains.
//
// The answers have to be exactly the plain solver's once they're rounded. So a lane that doesn't
// settle, or that lands too near a rounding step to be sure of its side, is handed to that solver.
import ./catenary { Anchor, Hang, Load, assumed_miss, gravity }
import ./harbor { Meters }

// This is several vectors, so that one's square roots overlap with another's other work.
const width = 16
const max_iterations = 40

// A lane has settled when its line ends this near the surface, as a fraction of the line's length.
const tolerance = 1e-14

type Row = [F64; width]

// One load in each lane. Lengths are in meters, and weights in newtons per meter.
type Group {
  chain: Row = [0.0; width],
  chain_weight: Row = [0.0; width],
  rope: Row = [0.0; width],
  rope_weight: Row = [0.0; width],
  water: Row = [0.0; width],
  pull: Row = [0.0; width],
}

type Lane = Int where 0 <= it < width

fn Group.put(edit self, lane: Lane, load: Load) {
  @chain[lane] = F64(load.line.chain)
  @chain_weight[lane] = load.line.chain_weight * gravity
  @rope[lane] = F64(load.line.rope)
  @rope_weight[lane] = load.line.rope_weight * gravity
  @water[lane] = F64(load.water)
  @pull[lane] = load.pull
}

// These are one instruction each, as `min` and `max` aren't, because of their rules for NaN.
inline fn lesser(a: F64, b: F64) -> F64 {
  if a < b { a } else { b }
}

inline fn greater(a: F64, b: F64) -> F64 {
  if a > b { a } else { b }
}

// Returns ln(1 + x) / x for any x that isn't negative, with no branch or table.
inline fn log_ratio(x: F64) -> F64 {
  // Split 1 + x into 2^exponent times a mantissa between the roots of 1/2 and 2.
  bits = ((1.0 + x) * 2.0.sqrt()).bits()
  exponent = F64.from_bits((bits >> 52) | 0x4330_0000_0000_0000) - (4503599627370496.0 + 1023.0)
  power = F64.from_bits(bits & 0x7ff0_0000_0000_0000)

  // ln(mantissa) is 2 atanh(z), and z is at most 0.172, so ten terms of the series are enough.
  scale = 1.0 / (x + (1.0 + power))
  z = (x + (1.0 - power)) * scale
  squared = z * z
  var series = 2.0 / 19.0
  for term in [
    2.0 / 17.0,
    2.0 / 15.0,
    2.0 / 13.0,
    2.0 / 11.0,
    2.0 / 9.0,
    2.0 / 7.0,
    0.4,
    2.0 / 3.0,
    2.0,
  ] {
    series = series * squared + term
  }

  if exponent == 0.0 { series * scale } else { (exponent * 2.0.ln() + series * z) / x }
}

// The chain or the rope in one lane: the length that's off the seabed, and the upward force and
// the whole tension at each end of that.
type Stretch { hanging: F64, top: F64, top_tension: F64, bottom: F64, bottom_tension: F64 }

// A division takes several times as long as anything else here, so it's put off and shared.
type Fraction { above: F64, below: F64 }

inline fn Fraction.plus(self, other: Fraction) -> Fraction {
  Fraction { above: @above * other.below + other.above * @below, below: @below * other.below }
}

inline fn Stretch.height(self) -> Fraction {
  Fraction { above: @hanging * (@top + @bottom), below: @top_tension + @bottom_tension }
}

// The derivative of the height by the force at the shackle, divided by the square of the pull.
inline fn Stretch.growth(self) -> Fraction {
  below = @top_tension * @bottom_tension * (@top * @bottom_tension + @bottom * @top_tension)
  Fraction { above: @hanging * (@top + @bottom), below: if @top > 0.0 { below } else { 1.0 } }
}

// How much less ground the stretch covers than it would if it lay flat.
inline fn Stretch.shortfall(self, weight: F64, pull: F64) -> F64 {
  tensions = @top_tension + @bottom_tension
  spread = @hanging * (tensions + @top + @bottom) / (tensions * (@bottom + @bottom_tension))
  @hanging - pull * spread * log_ratio(weight * spread)
}

// Returns a lane's chain and rope, given the force at the shackle and the meters of each that weigh
// a newton.
inline fn Group.shape(
  self,
  k: Lane,
  force: F64,
  chain_per_newton: F64,
  rope_per_newton: F64,
) -> (Stretch, Stretch) {
  pull_squared = @pull[k] * @pull[k]
  top = force + @rope_weight[k] * @rope[k]
  shackle = greater(force, 0.0)
  anchor = greater(force - @chain_weight[k] * @chain[k], 0.0)
  shackle_tension = (pull_squared + shackle * shackle).sqrt()

  // If a weightless stretch carries nothing, its product is NaN, and `lesser` gives its length.
  chain = Stretch {
    hanging: lesser(shackle * chain_per_newton, @chain[k]),
    top: shackle,
    top_tension: shackle_tension,
    bottom: anchor,
    bottom_tension: (pull_squared + anchor * anchor).sqrt(),
  }

  rope = Stretch {
    hanging: lesser(top * rope_per_newton, @rope[k]),
    top,
    top_tension: (pull_squared + top * top).sqrt(),
    bottom: shackle,
    bottom_tension: shackle_tension,
  }

  (chain, rope)
}

// Where a lane's search begins. The answer is between `low` and `high`.
type Start { low: F64, guess: F64, high: F64 }

inline fn Group.start(self, k: Lane) -> Start {
  (chain, rope, water, pull) = (@chain[k], @rope[k], @water[k], @pull[k])
  (chain_total, rope_total) = (@chain_weight[k] * chain, @rope_weight[k] * rope)
  length = chain + rope

  // A sagging line is steeper than a straight one at its top, and flatter at its anchor.
  straight = pull * water / ((length - water) * (length + water)).sqrt()
  (low, high) = (straight - rope_total, straight + chain_total)

  // There's a guess for each place where the line may leave the seabed. The first is exact.
  rope_column = @rope_weight[k] * water
  in_rope = (rope_column * (rope_column + 2.0 * pull)).sqrt() - rope_total
  chain_column = @chain_weight[k] * greater(water, rope)
  in_chain = (chain_column * chain_column + 2.0 * pull * @chain_weight[k] * water).sqrt()
    - @chain_weight[k] * rope
  at_anchor = straight + (chain_total * chain - rope_total * rope) / (2.0 * length)
  guess = if in_rope < 0.0 {
    in_rope
  } else if in_chain < chain_total {
    in_chain
  } else {
    at_anchor
  }

  Start { low, guess: lesser(greater(guess, low), high), high }
}

// A doubt is how far the plain solver's answer may be from the lane's. It's infinite if the lane
// didn't settle.
type Answers { reach: Row, reach_doubt: Row, lift: Row, lift_doubt: Row }

simd fn Group.settle(self) -> Answers {
  var force = [0.0; width], low = [0.0; width], high = [0.0; width]
  var chain_per_newton = [0.0; width], rope_per_newton = [0.0; width]
  for k in 0..width {
    start = @start(k)
    (low[k], force[k], high[k]) = (start.low, start.guess, start.high)
    chain_per_newton[k] = 1.0 / @chain_weight[k]
    rope_per_newton[k] = 1.0 / @rope_weight[k]
  }

  var is_settled = [u64(0); width]
  for _ in 0..max_iterations {
    var are_all_settled: u64 = 1
    for k in 0..width {
      (chain, rope) = @shape(k, force[k], chain_per_newton[k], rope_per_newton[k])
      height = chain.height().plus(rope.height())
      growth = chain.growth().plus(rope.growth())

      // This is the height above the surface, times `height.below`.
      excess = height.above - @water[k] * height.below
      is_near = excess.abs() <= tolerance * (@chain[k] + @rope[k]) * height.below
      low[k] = if excess < 0.0 { force[k] } else { low[k] }
      high[k] = if excess < 0.0 { high[k] } else { force[k] }

      // The height bends both ways, so a step can overshoot the bracket. Then we bisect instead.
      newton =
        force[k] - excess * growth.below / (height.below * growth.above * @pull[k] * @pull[k])
      next = if (newton > low[k]) & (newton < high[k]) { newton } else { 0.5 * (low[k] + high[k]) }

      // A settled lane stays put, so that its answer doesn't depend on its neighbors.
      force[k] = if is_near { force[k] } else { next }
      is_settled[k] = if is_near { 1 } else { 0 }
      are_all_settled &= is_settled[k]
    }

    if are_all_settled == 1 { break }
  }

  var reach = [0.0; width], reach_doubt = [0.0; width]
  var lift = [0.0; width], lift_doubt = [0.0; width]
  for k in 0..width {
    (chain, rope) = @shape(k, force[k], chain_per_newton[k], rope_per_newton[k])
    (length, pull) = (@chain[k] + @rope[k], @pull[k])
    reach[k] =
      length - chain.shortfall(@chain_weight[k], pull) - rope.shortfall(@rope_weight[k], pull)
    lift[k] = force[k] - @chain_weight[k] * @chain[k]

    // A miss in height moves the top sideways by at most the line's steepest slope times as much.
    miss = if is_settled[k] == 1 { assumed_miss * length } else { F64.infinity() }
    growth = chain.growth().plus(rope.growth())
    reach_doubt[k] = miss * rope.top_tension / pull
    lift_doubt[k] =
      miss * growth.below / (growth.above * pull * pull) + assumed_miss * lift[k].abs()
  }

  Answers { reach, reach_doubt, lift, lift_doubt }
}

// Returns a lane's rounded answer, unless the plain solver might round to another.
fn Answers.sure_hang(self, k: Lane) -> Hang? {
  // These doubts span a whole rounding step, and may be too large to round.
  if not (@reach_doubt[k] < 0.01 and @lift_doubt[k] < 1.0) { return none }
  least = Hang.rounded(@reach[k] - @reach_doubt[k], @lift[k] - @lift_doubt[k])
  most = Hang.rounded(@reach[k] + @reach_doubt[k], @lift[k] + @lift_doubt[k])
  if least == most { least } else { none }
}

// An answer is sure if it's far enough from a rounding step that the plain solver can't give more
// in any lighter wind, or less in any stronger one.
type Answer { hang: Hang, is_sure: Bool }

fn solve(loads: [Load]) -> List<Answer> {
  // Only the lines that have a curve take up a lane. Their entries are filled in below.
  var hangs = List<Answer>(), curved = List<Size>()
  hangs.reserve(loads.size)
  curved.reserve(loads.size)
  for at, load in loads {
    hang = catenary.without_curve(load) else {
      curved.push(at)
      Hang { reach: 0, anchor: :taut }
    }

    hangs.push(Answer { hang, is_sure: true })
  }

  var group = Group {}
  for positions in curved.chunks(width) {
    // The last group's spare lanes repeat its last load.
    for k in 0..width { group.put(k, loads[positions[min(k, positions.size - 1)]]) }
    answers = group.settle()
    for k, at in positions {
      sure = answers.sure_hang(k)
      hangs[at] = Answer { hang: sure else catenary.solve(loads[at]), is_sure: sure is not none }
    }
  }

  hangs
}

pub data Reach { length: Meters, is_sure: Bool }
pub data Hold { anchor: Anchor, is_sure: Bool }

pub fn reaches(loads: [Load]) -> List<Reach> {
  tested claim result.map(it => it.length) == loads.map(load => catenary.solve(load).reach)

  solve(loads).map(it => Reach { length: it.hang.reach, is_sure: it.is_sure })
}

pub fn holds(loads: [Load]) -> List<Hold> {
  tested claim result.map(it => it.anchor) == loads.map(load => catenary.solve(load).anchor)

  solve(loads).map(it => Hold { anchor: it.hang.anchor, is_sure: it.is_sure })
}
