// Every proof that says `if numerics.hold()` is only as good as these. Each tries the closest
// neighbor that the input allows, where rounding is likeliest to upset an order, and others too.
import random
import ./fixtures { usual_load, wild_load }
import ./harbor { Line }

// These lines are straight or nearly so, and many of them reach a whole number of centimeters.
fn round_load(edit rng: random.Rng) -> Load {
  (length, water) = [(5, 3), (5, 4), (13, 5), (13, 12), (25, 7), (101, 20), (101, 99)][rng.below(7)]
  scale = [1, 2, 10, 100, 900][rng.below(5)]
  (chain, weights) = (rng.below(length + 1) * scale, [0.0, 5e-324, 1e-12, 1e-9, 1e-6])
  line = Line {
    chain: Meters.units(chain),
    chain_weight: weights[rng.below(5)],
    rope: Meters.units(length * scale - chain),
    rope_weight: weights[rng.below(5)],
  }

  Load { line, water: Meters.units(water * scale), pull: wild_load(edit rng).pull }
}

// A chain whose last link is just leaving the seabed, or within a few digits of that.
fn load_about_to_lift(edit rng: random.Rng) -> Load {
  load = usual_load(edit rng)
  line = Line { ..load.line, chain: load.line.length(), rope: 0 }
  (length, water) = (F64(line.chain), F64(load.water))
  limit = line.chain_weight * catenary.gravity * (length * length - water * water) / (2.0 * water)
  Load { ..load, line, pull: limit * (1.0 + (rng.float() - 0.5) * 0.1.powi(8 + rng.below(8))) }
}

fn some_loads(edit rng: random.Rng) -> List<Load> {
  var loads = List<Load>()
  for _ in 0..2 {
    loads.extend([usual_load(edit rng), wild_load(edit rng), wild_load(edit rng)])
    loads.extend([round_load(edit rng), load_about_to_lift(edit rng)])
  }

  loads
}

fn lighter_pulls(load: Load) -> List<Pull> {
  [0.0, 1e-3, 0.5, 1.0 - 1e-9, 1.0 - 1e-15].filter_map(factor => Pull.of(load.pull * factor))
}

test "a lane gives the plain reach, and a sure one is no less than a lighter pull's" (seed: u32) {
  var rng = random.new(seed)
  loads = some_loads(edit rng)
  for at, found in lanes.reaches(loads) {
    for pull in lighter_pulls(loads[at]) { expect lane_is_right(loads[at], found, pull) }
  }
}

test "the formula gives the plain lift, and its no holds for a lighter pull" (seed: u32) {
  var rng = random.new(seed)
  for load in some_loads(edit rng) {
    for pull in lighter_pulls(load) { expect formula_is_right(load, pull) }
  }
}

test "more water never lengthens a reach or settles an anchor" (seed: u32) {
  var rng = random.new(seed)
  for load in some_loads(edit rng) {
    expect tide_keeps_order(load, min(load.water + 0.01, 2000))
    expect tide_keeps_order(load, min(load.water + Meters.units(rng.below(500)), 2000))

    // These steps go from dry to afloat, and from slack to taut.
    expect tide_keeps_order(Load { ..load, water: 0 }, 0.01)
    expect tide_keeps_order(Load { ..load, water: load.line.length() - 0.01 }, load.line.length())
  }
}

test "a cut never lengthens a reach" (seed: u32) {
  var rng = random.new(seed)
  for load in some_loads(edit rng) {
    any_cut = Meters.units(rng.below(load.line.length().units + 1))
    for cut in [0.01, load.line.rope, load.line.rope + 0.01, any_cut] {
      expect cut_keeps_order(load, cut)
    }
  }
}

// The proofs take the facts for every value of these types, and not just for likely ones.
test "the four facts hold of any values at all" (
  loads: List<Load>,
  pull: Pull,
  water: Water,
  cut: Meters,
) {
  for at, found in lanes.reaches(loads) {
    expect lane_is_right(loads[at], found, pull) and formula_is_right(loads[at], pull)
    expect tide_keeps_order(loads[at], water) and cut_keeps_order(loads[at], cut)
  }
}

test "the check on a lane refuses a reach that's a centimeter out" {
  var rng = random.new(1)
  load = usual_load(edit rng)
  length = solve(load).reach + each(Meters(-0.01), 0.01)
  expect not lane_is_right(load, Reach { length, is_sure: false }, 0.0)
}
