import random
import ./fixtures { usual_load, wild_load }
import ./harbor { Line }

test "the formula agrees with the plain solver" (seed: u32) {
  var rng = random.new(seed)
  for load in [usual_load(edit rng), wild_load(edit rng), wild_load(edit rng)] {
    expect lifts(load) == (catenary.solve(load).anchor is not :resting)
  }
}

test "the pull that just lifts the whole chain is left to the plain solver" {
  line = Line { chain: 30, chain_weight: 5.0, rope: 0, rope_weight: 0.0 }
  limit = 5.0 * 9.80665 * (30.0 * 30.0 - 6.0 * 6.0) / (2.0 * 6.0)
  expect surely_lifts(Load { line, water: 6, pull: limit - 0.001 }) == false
  expect surely_lifts(Load { line, water: 6, pull: limit + 0.001 }) == true
  load = Load { line, water: 6, pull: limit + F64(each(-5..6)) * 1e-12 }
  expect surely_lifts(load) is none
  expect lifts(load) == (catenary.solve(load).anchor is not :resting)
}

test "the spare length is right to a centimeter" (seed: u32) {
  var rng = random.new(seed)
  load = usual_load(edit rng)
  if lifts(load) { return }
  spare = harbor.Meters.from_float(spare_length(load), :half_even) else panic("out of range")
  expect not lifts(Load { ..load, line: load.line.shortened(max(spare - 0.01, 0)) })
  expect lifts(Load { ..load, line: load.line.shortened(spare + 0.01) })
}

test "an anchor that rests is pulled by less than its limit" (seed: u32) {
  var rng = random.new(seed)
  for load in [usual_load(edit rng), wild_load(edit rng), wild_load(edit rng)] {
    expect lifts(load) or F32(load.pull) <= F32(pull_limit(load))
  }
}
