// Whether a line lifts its anchor, which can nearly always be told without solving its shape.
//
// The anchor is about to lift when the whole chain is just off the seabed. That shape has a
// formula, and the anchor rests if it stands at least as high as the water is deep.
import ./catenary { Load, assumed_miss, gravity }

// Returns none if it's too close to call. An answer also holds for every lighter pull if it's
// false, and for every stronger one if it's true.
pub inline fn surely_lifts(load: Load) -> Bool? {
  if catenary.without_curve(load) is some(hang) { return hang.anchor is :taut }
  (chain, rope, pull) = (F64(load.line.chain), F64(load.line.rope), load.pull)
  shackle = load.line.chain_weight * gravity * chain
  top = shackle + load.line.rope_weight * gravity * rope
  shackle_tension = (pull * pull + shackle * shackle).sqrt()
  top_tension = (pull * pull + top * top).sqrt()
  height = chain * shackle / (pull + shackle_tension)
    + rope * (shackle + top) / (shackle_tension + top_tension)
  spare = height - F64(load.water)
  if spare.abs() > assumed_miss * (chain + rope) { spare < 0.0 } else { none }
}

pub fn lifts(load: Load) -> Bool {
  tested claim result == (catenary.solve(load).anchor is not :resting)

  surely_lifts(load) else (catenary.solve(load).anchor is not :resting)
}
