// The hanging shape of one line, solved the plain way.
//
// The line doesn't stretch, the seabed is flat and has no friction, and the wind pulls sideways at
// the surface. The sideways part of the tension is then the same all along the line, so the shape
// follows from one unknown: the upward force at the shackle between chain and rope, which counts as
// negative by the weight of any rope on the seabed. The greater it is, the higher the line stands,
// and the answer is the force that brings it just to the surface. (With the force at the top as the
// unknown, a heavy rope's weight would swamp the digits that decide a light chain's shape.)
import ./harbor { Line, Meters }

pub const gravity = 9.80665

// The faster ways to an answer are trusted only as far as if the line had missed the surface by
// this fraction of its length, which leaves plenty of room for their rounding errors and this
// solver's. The tests hold the real differences to a tenth of it.
pub const assumed_miss = 1e-12

// The wind's pull in newtons. The range covers every boat and wind that can be entered.
pub type Pull = F64 where it == 0.0 or 1e-7 <= it <= 3e9

// `water` is the depth at the anchor, and isn't positive if the seabed has dried.
pub data Load { line: Line, water: Meters, pull: Pull }

pub type Anchor =
  | resting               // The line lies flat where it meets the anchor.
  | lifted(newtons: Int)  // The line pulls upward, by this much.
  | taut                  // The line has no slack, so there's no limit to the pull.

// `reach` is how far the top of the line lies from above its anchor. It's rounded up, as a lift is.
pub data Hang { reach: Meters, anchor: Anchor }

// Rounds a solver's answer. `lift` is the force at the shackle, less the weight of the chain.
pub fn Hang.rounded(reach: F64, lift: F64) -> Hang {
  Hang {
    reach: Meters.units(round_up(reach * 100.0)),
    anchor: if lift > 0.0 { :lifted(round_up(lift)) } else { :resting },
  }
}

fn round_up(x: F64) -> Int {
  x.ceil().to_int() else panic("a solver's answer is out of range")
}

// Returns the answer if the line has no curve to solve, because it's taut, dry or becalmed.
pub inline fn without_curve(load: Load) -> Hang? {
  length = load.line.length()
  if length <= load.water { return Hang { reach: 0, anchor: :taut } }
  if load.water <= 0 { return Hang { reach: length, anchor: :resting } }
  if load.pull == 0.0 { return Hang { reach: length - load.water, anchor: :resting } }
  none
}

// Returns the reach if the line is weightless, and so straight in any wind. That's often an exact
// centimeter, which a float's last bit could round up, so it's worked out in whole numbers. It's
// only for a load that `without_curve` has no answer for.
pub inline fn straight_reach(load: Load) -> Meters? {
  line = load.line
  if line.chain > 0 and line.chain_weight > 0.0 { return none }
  if line.rope > 0 and line.rope_weight > 0.0 { return none }
  (length, water) = (line.length().units, load.water.units)
  Meters.units((length * length - water * water - 1).isqrt() + 1)
}

type Extent { across: F64, up: F64 }

// Measures a stretch of chain or rope that carries `top` newtons at its upper end. `weight` is in
// newtons per meter. The textbook's formulas are rearranged so that they subtract nothing large,
// since they lose most of their digits on a light rope.
fn stretch(length: F64, weight: F64, top: F64, pull: F64) -> Extent {
  hanging = if top >= weight * length { length } else { top / weight }
  bottom = max(top - weight * length, 0.0)
  top_tension = pull.hypot(top)
  bottom_tension = pull.hypot(bottom)
  steepness = (top + bottom) / (top_tension + bottom_tension)
  spread = hanging * (1.0 + steepness) / (bottom + bottom_tension)
  growth = weight * spread
  across = pull * spread * if growth == 0.0 { 1.0 } else { growth.log1p() / growth }
  Extent { across: length - hanging + across, up: hanging * steepness }
}

fn extent(load: Load, at_shackle: F64) -> Extent {
  line = load.line
  rope_weight = line.rope_weight * gravity
  rope = stretch(F64(line.rope), rope_weight, at_shackle + rope_weight * F64(line.rope), load.pull)
  chain = stretch(F64(line.chain), line.chain_weight * gravity, max(at_shackle, 0.0), load.pull)
  Extent { across: rope.across + chain.across, up: rope.up + chain.up }
}

// A solver's answer before it's rounded, in meters and newtons.
pub data Balance { reach: F64, lift: F64 }

// Finds the balance of a line that has a curve, by bisection to the last bit.
pub fn balance(load: Load) -> Balance {
  line = load.line
  water = F64(load.water)
  var low = -line.rope_weight * gravity * F64(line.rope), high = load.pull
  while extent(load, high).up < water { high *= 2.0 }
  loop {
    middle = (low + high) / 2.0
    if middle <= low or middle >= high { break }
    if extent(load, middle).up < water { low = middle } else { high = middle }
  }

  Balance {
    reach: extent(load, high).across,
    lift: high - line.chain_weight * gravity * F64(line.chain),
  }
}

pub fn solve(load: Load) -> Hang {
  // Any wind pulls a weightless line straight. Its reach is then Pythagoras's, rounded up to the
  // next centimeter and no farther.
  spec line = load.line
  spec water = load.water.units
  spec length = (line.chain + line.rope).units
  claim if (line.chain == 0 or line.chain_weight == 0.0)
      and (line.rope == 0 or line.rope_weight == 0.0)
      and 0 < water < length
      and load.pull > 0.0 {
    result.reach > 0
      and (result.reach.units - 1) * (result.reach.units - 1) < length * length - water * water
      and length * length - water * water <= result.reach.units * result.reach.units
  }

  if without_curve(load) is some(hang) { return hang }
  Balance { reach, lift } = balance(load)
  rounded = Hang.rounded(reach, lift)
  Hang { ..rounded, reach: straight_reach(load) else rounded.reach }
}
