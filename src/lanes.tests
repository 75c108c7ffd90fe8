import random
import ./fixtures { usual_load, wild_load }
import ./harbor { Line }

// Returns the reach and then the lift.
fn answers_for(load: Load) -> (Answers, Answers) {
  var group = Group {}
  for k in 0..width { group.put(k, load) }
  (group.answers(:reach), group.answers(:lift))
}

fn hangs_of(loads: [Load]) -> List<Hang> {
  (lengths, anchors) = (reaches(loads), holds(loads))
  List.filled_by(loads.size, at => Hang { reach: lengths[at].length, anchor: anchors[at].anchor })
}

// This looks at the lane itself, since `solve` would hide a bad one by asking the plain solver.
fn expect_close_to_plain(load: Load, answers: (Answers, Answers)) {
  (reach, lift) = answers
  plain = catenary.balance(load)
  expect reach.value[0].is_near(100.0 * plain.reach, reach.doubt[0] / 10.0)
  expect lift.value[0].is_near(plain.lift, lift.doubt[0] / 10.0)
}

test "a usual line always settles in its lane, close to the plain answer" (seed: u32) {
  var rng = random.new(seed)
  for _ in 0..20 {
    load = usual_load(edit rng)
    answers = answers_for(load)
    expect answers.0.doubt[0] / 100.0 < 1e-6
    expect_close_to_plain(load, answers)
  }
}

test "any line that settles is close to the plain answer" (seed: u32) {
  var rng = random.new(seed)
  for _ in 0..20 {
    load = wild_load(edit rng)
    if catenary.without_curve(load) is not none { continue }
    answers = answers_for(load)
    if answers.0.doubt[0].is_finite() { expect_close_to_plain(load, answers) }
  }
}

test "a weightless rope that stands almost upright gets the plain answer" {
  line = Line { chain: 25, chain_weight: 1000.0, rope: 1000, rope_weight: 0.0 }
  load = Load { line, water: 1000, pull: 1e-7 }
  expect_close_to_plain(load, answers_for(load))
  expect hangs_of([load]) == [catenary.solve(load)]
}

test "few usual lines are handed to the plain solver" {
  var rng = random.new(1), handed_over = 0
  for _ in 0..2000 {
    (reach, lift) = answers_for(usual_load(edit rng))
    if reach.sure_value(0) is none or lift.sure_value(0) is none { handed_over += 1 }
  }

  expect handed_over <= 4
}

test "any number of mixed loads get the plain solver's answers, in order" (seed: u32) {
  var rng = random.new(seed), loads = List<Load>()
  for _ in 0..rng.below(100) {
    loads.push(if rng.below(2) == 0 { usual_load(edit rng) } else { wild_load(edit rng) })
  }

  expect hangs_of(loads) == loads.map(load => catenary.solve(load))
}

test "a lane whose reach falls exactly on a centimeter isn't trusted" {
  line = Line { chain: 0, chain_weight: 0.0, rope: 5, rope_weight: each(0.0, 1e-30) }
  load = Load { line, water: 3, pull: 1001.0 }
  expect answers_for(load).0.sure_value(0) is none
  expect hangs_of([load]) == [catenary.solve(load)]
}

// A reach that isn't sure is solved again in every wind, which is slow.
test "a weightless line's reach is sure in every wind, and exact if it's whole" (seed: u32) {
  var rng = random.new(seed)

  // These are the sides of a right triangle.
  (a, b) = (1 + rng.below(200), 1 + rng.below(100))
  (m, n) = (a + b, a)
  (legs, length) = ([m * m - n * n, 2 * m * n], m * m + n * n)
  chain = [0, length, rng.below(length + 1)][rng.below(3)].clamp(max(length - 100_000, 0), 100_000)
  line = Line {
    chain: Meters.units(chain),
    chain_weight: if chain == 0 { 14.0 } else { 0.0 },
    rope: Meters.units(length - chain),
    rope_weight: if chain == length { 3.0 } else { 0.0 },
  }

  side = each(0, 1)
  loads = [1e-7, 1.0, 1001.0, 1.0 + 1e4 * rng.float(), 3e9].map(pull => {
    Load { line, water: Meters.units(legs[side]), pull }
  })

  for at, found in reaches(loads) {
    expect found == Reach { length: Meters.units(legs[1 - side]), is_sure: true }
    expect catenary.solve(loads[at]).reach == found.length
  }
}

test "the vector logarithm matches the library's" {
  expect log_ratio(0.0) == 1.0
  for step in -400..400 {
    x = 1.1.powi(step)
    expect (log_ratio(x) / (x.log1p() / x)).is_near(1.0, 1e-15)
  }
}
