// Whether a line lifts its anchor, which can nearly always be told without solving its shape.
//
// The anchor is about to lift when the whole chain is just off the seabed. That shape has a
// formula, and the anchor rests if it stands at least as high as the water is deep.
import ./catenary { Load, assumed_miss, gravity }
import ./harbor { to_float }

// Returns none if it's too close to call. An answer also holds for every lighter pull if it's
// false, and for every stronger one if it's true.
pub inline fn surely_lifts(load: Load) -> Bool? {
  if catenary.without_curve(load) is some(hang) { return hang.anchor is :taut }
  (chain, rope, pull) = (to_float(load.line.chain), to_float(load.line.rope), load.pull)
  shackle = load.line.chain_weight * gravity * chain
  top = shackle + load.line.rope_weight * gravity * rope
  shackle_tension = (pull * pull + shackle * shackle).sqrt()
  top_tension = (pull * pull + top * top).sqrt()
  height = chain * shackle / (pull + shackle_tension)
    + rope * (shackle + top) / (shackle_tension + top_tension)
  spare = height - to_float(load.water)
  if spare.abs() > assumed_miss * (chain + rope) { spare < 0.0 } else { none }
}

pub inline fn lifts(load: Load) -> Bool {
  tested claim result == (catenary.solve(load).anchor is not :resting)

  surely_lifts(load) else (catenary.solve(load).anchor is not :resting)
}

// Estimates the meters that could come off a line, rope first, before its resting anchor lifts.
pub inline fn spare_length(load: Load) -> F64 {
  (chain, rope) = (to_float(load.line.chain), to_float(load.line.rope))
  (water, pull) = (max(to_float(load.water), 0.0), load.pull)
  if water == 0.0 or pull == 0.0 { return chain + rope - water }
  chain_weight = load.line.chain_weight * gravity
  shackle = chain_weight * chain
  shackle_tension = (pull * pull + shackle * shackle).sqrt()
  climb = water - chain * shackle / (pull + shackle_tension)
  if climb <= 0.0 {
    return chain + rope - (water * (water + 2.0 * pull / chain_weight)).sqrt()
  }

  // The tension grows by the weight of a rope that's as long as the height that's climbed.
  column = load.line.rope_weight * gravity * climb
  tensions = 2.0 * shackle_tension + column
  rope - climb * tensions / (shackle + (shackle * shackle + column * tensions).sqrt())
}

// Any stronger pull than this lifts the anchor. It's the formula above with each tension taken to
// be just the pull, and a margin that's far more than an F32 loses.
pub inline fn pull_limit(load: Load) -> F64 {
  if load.water <= 0 { return F64.infinity() }
  (chain, rope) = (to_float(load.line.chain), to_float(load.line.rope))
  shackle = load.line.chain_weight * gravity * chain
  top = shackle + load.line.rope_weight * gravity * rope
  1.001 * (chain * shackle + rope * (shackle + top)) / (2.0 * to_float(load.water))
}
