// How a moored boat lies in each condition.
import parallel
import ./catenary { Anchor, Hang, Load }
import ./discs { Disc }
import ./harbor { Boat, Meters, Mooring }
import ./lanes
import ./weather { Condition, Knots }

const air_density = 1.225
const meters_per_second_per_knot = 1852.0 / 3600.0

// A moored boat sheers from side to side, so the wind is taken to be 30 degrees off its bow.
const beam_shown = 0.75.sqrt()
const length_shown = 0.5

// Returns the area that a boat shows to the wind, in square meters.
pub fn windage(boat: Boat) -> F64 {
  F64(boat.height) * (F64(boat.beam) * beam_shown + F64(boat.length) * length_shown)
}

// Returns the wind's pull in newtons, for a drag coefficient of 1.
fn wind_pull(boat: Boat, wind: Knots) -> F64 {
  speed = wind * meters_per_second_per_knot
  0.5 * air_density * windage(boat) * speed * speed
}

// The load on a mooring's line if this boat, which needn't be its own, lies to it.
pub fn load(mooring: Mooring, boat: Boat, condition: Condition) -> Load {
  water = mooring.depth + condition.tide
  Load { line: mooring.line, water, pull: wind_pull(boat, condition.wind) }
}

// The boat lies downwind of the end of its line, so the circle is the one that its stern draws.
pub fn radius(boat: Boat, hang: Hang) -> Meters { hang.reach + boat.length }

// Sums up the conditions that lift an anchor.
pub data Lift { lightest_wind: Knots, worst: Anchor }

table is_worse(a: Anchor, b: Anchor) -> Bool {
  :taut      | _          => true
  :lifted(x) | :lifted(y) => x > y
  _          | _          => false
}

fn lift_over(conditions: [Condition], hangs: [Hang]) -> Lift? {
  claim (result is none) == hangs.all(hang => hang.anchor is :resting)

  var found: Lift? = none
  for at, hang in hangs {
    if hang.anchor is :resting { continue }
    wind = conditions[at].wind
    known = found else Lift { lightest_wind: wind, worst: hang.anchor }
    found = Lift {
      lightest_wind: min(known.lightest_wind, wind),
      worst: if is_worse(hang.anchor, known.worst) { hang.anchor } else { known.worst },
    }
  }

  found
}

// `radii` has the radius of the swing circle in each condition.
pub type Swing {
  pub readonly mooring: Mooring,
  pub readonly radii: List<Meters>,
  pub readonly widest: Meters,
  pub readonly lift: Lift?,
}
  claim every radius in @radii { radius <= @widest }

fn Swing.new(take mooring: Mooring, conditions: [Condition], hangs: [Hang]) -> Swing {
  radii = hangs.map(hang => radius(mooring.boat, hang))
  widest = radii.max() else panic("there's always a condition")
  Swing { mooring, radii, widest, lift: lift_over(conditions, hangs) }
}

pub fn Swing.widest_disc(self) -> Disc { Disc { center: @mooring.anchor, radius: @widest } }

pub fn Swing.narrowest(self) -> Meters { @radii.min() else panic("there's always a condition") }

// Enough loads to fill the lanes many times over, and few enough to stay in the cache.
const loads_per_batch = 512

fn solve_batch(moorings: [Mooring], conditions: [Condition]) -> List<Swing> {
  claim every swing in result { swing.radii.size == conditions.size }

  var loads = List<Load>()
  loads.reserve(moorings.size * conditions.size)
  for mooring in moorings {
    for condition in conditions { loads.push(load(mooring, mooring.boat, condition)) }
  }

  hangs = lanes.solve(loads)
  List.filled_by(moorings.size, at => {
    Swing(moorings[at], conditions, hangs[at * conditions.size..(at + 1) * conditions.size])
  })
}

pub fn solve_one(take mooring: Mooring, conditions: [Condition]) -> Swing {
  claim identical(result.mooring, old mooring) and result.radii.size == conditions.size

  hangs = lanes.solve(conditions.map(condition => load(mooring, mooring.boat, condition)))
  Swing(mooring, conditions, hangs)
}

// Solves every mooring in every condition, on all cores.
pub fn solve(moorings: [Mooring], conditions: [Condition]) -> List<Swing> {
  claim every swing in result { swing.radii.size == conditions.size }

  batches = moorings.chunks(loads_per_batch.ceil_div(conditions.size)).list()
  var swings = List<Swing>()
  for solved in parallel.map(batches, batch => solve_batch(batch, conditions)) {
    swings.append(solved)
  }

  swings
}
