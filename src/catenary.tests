import random
import ./fixtures { usual_load, wild_load }

fn all_chain(length: Meters, water: Meters, pull: F64) -> Load {
  Load { line: Line { chain: length, chain_weight: 5.0, rope: 0, rope_weight: 0.0 }, water, pull }
}

test "a chain that touches the seabed follows the textbook's catenary" {
  a = 1000.0 / (5.0 * 9.80665)
  hanging = (6.0 * (6.0 + 2.0 * a)).sqrt()
  found = balance(all_chain(30, 6, 1000.0))
  expect found.reach.is_near(30.0 - hanging + a * (1.0 + 6.0 / a).acosh(), 1e-9)
  expect solve(all_chain(30, 6, 1000.0)) == Hang { reach: 28.53, anchor: :resting }
}

test "the anchor is lifted just when the whole chain has left the seabed" {
  limit = 5.0 * 9.80665 * (30.0 * 30.0 - 6.0 * 6.0) / (2.0 * 6.0)
  expect solve(all_chain(30, 6, limit - 0.01)).anchor == :resting
  expect solve(all_chain(30, 6, limit + 0.01)).anchor == :lifted(1)
}

test "a weightless rope is straight" {
  line = Line { chain: 0, chain_weight: 5.0, rope: 10, rope_weight: 0.0 }
  expect solve(Load { line, water: 5, pull: 1000.0 }) == Hang { reach: 8.67, anchor: :lifted(578) }
}

test "a taut, dry or becalmed line has no curve" {
  expect solve(all_chain(6, each(6, 7), each(0.0, 500.0))) == Hang { reach: 0, anchor: :taut }
  expect solve(all_chain(6, each(0, -1), each(0.0, 500.0))) == Hang { reach: 6, anchor: :resting }
  expect solve(all_chain(6, 4, 0.0)) == Hang { reach: 2, anchor: :resting }
}

// Lays the line out from the top in short straight links, each of which points along the force that
// it carries. This uses no formula for a catenary. Returns how far it goes across and up.
fn lay_links(load: Load, top: F64) -> (F64, F64) {
  line = load.line
  var carried = top, across = 0.0, up = 0.0
  for (length, weight) in [(line.rope, line.rope_weight), (line.chain, line.chain_weight)] {
    link = F64(length) / 4000.0
    for _ in 0..4000 {
      vertical = max(carried - weight * 9.80665 * link / 2.0, 0.0)
      tension = (load.pull * load.pull + vertical * vertical).sqrt()
      across += link * load.pull / tension
      up += link * vertical / tension
      carried -= weight * 9.80665 * link
    }
  }

  (across, up)
}

test "a line that's laid out link by link ends at the surface, where the solver says" (seed: u32) {
  var rng = random.new(seed)
  load = usual_load(edit rng)
  line = load.line
  found = balance(load)
  weight = (line.chain_weight * F64(line.chain) + line.rope_weight * F64(line.rope)) * 9.80665
  (across, up) = lay_links(load, found.lift + weight)
  expect up.is_near(F64(load.water), 0.005)
  expect across.is_near(found.reach, 0.005)
}

test "any line reaches at least as far as in a calm, and no farther than if it were straight" (
  seed: u32,
) {
  var rng = random.new(seed)
  load = wild_load(edit rng)
  if without_curve(load) is not none { return }
  length = F64(load.line.length())
  water = F64(load.water)
  reach = balance(load).reach
  expect length - water - 0.001 <= reach <= (length * length - water * water).sqrt() + 0.001
}

test "a boat swings farther in more wind, and in less water" (seed: u32) {
  var rng = random.new(seed)
  load = usual_load(edit rng)
  reach = solve(load).reach
  expect solve(Load { ..load, pull: load.pull * 2.0 }).reach >= reach
  expect solve(Load { ..load, water: load.water - 0.5 }).reach >= reach
}
