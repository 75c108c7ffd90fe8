// How a moored boat lies, over all of the conditions.
//
// Few of them have to be solved. A line reaches farther in more wind, in less water, and if it's
// longer, and it pulls up harder in more wind and in more water. So each extreme is at one corner
// of the conditions, if the plain solver's rounding errors don't upset that order.
// - They can't for tides or lengths. Those differ by a centimeter at least, which moves the reach
//   of even the longest line by 2.5e-8 m, and the errors are some 1e-12 m.
// - They can for winds, since a line that's all but straight has much the same reach in each. So
//   where a corner's answer is too near a rounding step to be sure of, every wind is solved at its
//   tide.
// numerics.stet states what that takes for granted, and the claims here prove the rest.
import ./catenary { Anchor, Load }
import ./harbor { Boat, Level, Meters, Mooring, to_float }
import ./lanes { Reach }
import ./lifting
import ./numerics
import ./rules { could_lift, is_too_short, lifts_in, load_in, radius_in }
import ./weather { Condition, Knots, Weather, Winds }

const air_density = 1.225
const meters_per_second_per_knot = 1852.0 / 3600.0

// A moored boat sheers from side to side, so the wind is taken to be 30 degrees off its bow.
const beam_shown = 0.75.sqrt()
const length_shown = 0.5

// Returns the area that a boat shows to the wind, in square meters.
pub inline fn windage(boat: Boat) -> F64 {
  to_float(boat.height) * (to_float(boat.beam) * beam_shown + to_float(boat.length) * length_shown)
}

// Returns the wind's pull on this much windage in newtons, for a drag coefficient of 1.
pub inline fn wind_pull(area: F64, wind: Knots) -> F64 {
  speed = wind * meters_per_second_per_knot
  0.5 * air_density * area * speed * speed
}

pub inline fn load(mooring: Mooring, condition: Condition) -> Load {
  claim identical(result, load_in(mooring, condition.wind, condition.tide))

  water = mooring.depth + condition.tide
  Load { line: mooring.line, water, pull: wind_pull(windage(mooring.boat), condition.wind) }
}

fn load_by_wind(mooring: Mooring, winds: Winds, tide: Level) -> List<Load> {
  claim result.size == winds.speeds.size
  claim every at, wind in winds.speeds { identical(result[at], load_in(mooring, wind, tide)) }

  winds.speeds.map(wind => load(mooring, Condition { wind, tide }))
}

// Returns the radius in each wind. The boat lies downwind of the end of its line, so the circle is
// the one that its stern draws.
pub fn radii(mooring: Mooring, winds: Winds, tide: Level) -> List<Meters> {
  claim result.size == winds.speeds.size
  claim if numerics.hold() {
    every at, wind in winds.speeds { result[at] == radius_in(mooring, wind, tide) }
  }

  loads = load_by_wind(mooring, winds, tide)
  reaches = lanes.reaches(loads)

  reaches.map(it => it.length + mooring.boat.length)
}

// Has the radius in centimeters, above two bits for the excess and one for whether it's lifted.
pub type Swing { bits: u32 }

fn Swing.new(radius: Meters, excess: Meters, is_lifted: Bool) -> Swing {
  require 0 <= excess.units < 4
  claim result.radius() == radius and result.widest() == radius + excess
  claim result.is_lifted() == is_lifted

  Swing { bits: u32(8 * radius.units + 2 * excess.units + Int(is_lifted)) }
}

pub fn Swing.unsolved() -> Swing { Swing { bits: 0 } }

// The radius in the strongest wind at low tide.
pub fn Swing.radius(self) -> Meters { Meters.units(@bits / 8) }

// The greatest radius in any condition, which rounding can make a centimeter more than that.
pub fn Swing.widest(self) -> Meters { Meters.units(@bits / 8 + @bits / 2 % 4) }

// Whether any condition lifts the anchor.
pub fn Swing.is_lifted(self) -> Bool { @bits % 2 == 1 }

// Whether a swing sums up what the plain solver gives for a mooring in all of the conditions.
pub spec fn Swing.describes(self, mooring: Mooring, weather: Weather) -> Bool {
  opaque

  @radius() == radius_in(mooring, weather.winds.strongest(), weather.tides.low())
    and (every wind in weather.winds.speeds {
      every tide in weather.tides.heights { radius_in(mooring, wind, tide) <= @widest() }
    })
    and (any wind in weather.winds.speeds {
      radius_in(mooring, wind, weather.tides.low()) == @widest()
    })
    and @is_lifted() == could_lift(mooring, weather)
}

// `corner` is the strongest wind at high tide.
pub inline fn is_ever_lifted(mooring: Mooring, weather: Weather, corner: Condition) -> Bool {
  proved require identical(corner.wind, weather.winds.strongest()),
    corner.tide == weather.tides.high()
  claim if is_too_short(mooring, weather) { result }
  claim if numerics.hold() { result == could_lift(mooring, weather) }

  prove every wind in weather.winds.speeds {
    every tide in weather.tides.heights {
      if numerics.hold() and lifts_in(mooring, wind, tide) { lifts_in(mooring, wind, corner.tide) }
    }
  } by {
    numerics.higher_tide(mooring, wind, tide, corner.tide)
  }

  if lifting.surely_lifts(load(mooring, corner)) is some(answer) {
    proof if numerics.hold() {
      numerics.use_formula(load_in(mooring, corner.wind, corner.tide), 0.0)
    }

    prove if numerics.hold() { answer == lifts_in(mooring, corner.wind, corner.tide) }
    prove every wind in weather.winds.speeds {
      if numerics.hold() and not answer { not lifts_in(mooring, wind, corner.tide) }
    } by {
      numerics.less_wind_pulls_less(mooring, wind, corner.wind, corner.tide)
      numerics.use_formula(
        load_in(mooring, corner.wind, corner.tide),
        load_in(mooring, wind, corner.tide).pull,
      )
    }

    return answer
  }

  for wind in weather.winds.speeds {
    if lifts_at(mooring, Condition { wind, tide: corner.tide }) { return true }
  }

  false
}

fn lifts_at(mooring: Mooring, condition: Condition) -> Bool {
  claim if numerics.hold() { result == lifts_in(mooring, condition.wind, condition.tide) }

  // This rests on the tested fact that the formula agrees with the plain solver.
  proof if numerics.hold() {
    numerics.use_formula(load_in(mooring, condition.wind, condition.tide), 0.0)
  }

  lifting.lifts(load(mooring, condition))
}

// Whether a lane's reach is the plain solver's, and if it's sure, is no less than in a lighter
// wind.
spec fn is_reach_in(reach: Reach, mooring: Mooring, corner: Condition) -> Bool {
  opaque

  reach.length + mooring.boat.length == radius_in(mooring, corner.wind, corner.tide)
    and every wind: Knots {
      if reach.is_sure and wind <= corner.wind {
        radius_in(mooring, wind, corner.tide) <= reach.length + mooring.boat.length
      }
    }
}

inline fn reaches_in(moorings: [Mooring], corner: Condition) -> List<Reach> {
  claim result.size == moorings.size
  claim every at, mooring in moorings {
    if numerics.hold() { is_reach_in(result[at], mooring, corner) }
  }

  loads = moorings.map(mooring => load(mooring, corner))
  reaches = lanes.reaches(loads)
  prove every at, mooring in moorings {
    if numerics.hold() { is_reach_in(reaches[at], mooring, corner) }
  } by {
    prove reaches[at].length + mooring.boat.length == radius_in(mooring, corner.wind, corner.tide)
    prove every wind: Knots {
      if reaches[at].is_sure and wind <= corner.wind {
        radius_in(mooring, wind, corner.tide) <= reaches[at].length + mooring.boat.length
      }
    } by {
      numerics.less_wind_pulls_less(mooring, wind, corner.wind, corner.tide)
      numerics.use_lane(loads, at, load_in(mooring, wind, corner.tide).pull)
    }
  }

  reaches
}

// Returns the greatest radius in any condition, given the reach in the strongest wind at low tide.
inline fn greatest_radius(
  mooring: Mooring,
  reach: Reach,
  weather: Weather,
  corner: Condition,
) -> Meters {
  proved require identical(corner.wind, weather.winds.strongest()),
    corner.tide == weather.tides.low()
  proved require not numerics.hold() or is_reach_in(reach, mooring, corner)
  claim if numerics.hold() {
    (every wind in weather.winds.speeds {
      every tide in weather.tides.heights { radius_in(mooring, wind, tide) <= result }
    }) and any wind in weather.winds.speeds { radius_in(mooring, wind, corner.tide) == result }
  }

  prove every wind in weather.winds.speeds {
    every tide in weather.tides.heights {
      if numerics.hold() {
        radius_in(mooring, wind, tide) <= radius_in(mooring, wind, corner.tide)
      }
    }
  } by {
    numerics.higher_tide(mooring, wind, corner.tide, tide)
  }

  if reach.is_sure { return reach.length + mooring.boat.length }
  radii(mooring, weather.winds, corner.tide).max() else panic("there's always a wind")
}

inline fn sum_up(
  mooring: Mooring,
  reach: Reach,
  weather: Weather,
  widest: Condition,
  most_lifting: Condition,
) -> Swing {
  proved require identical(widest.wind, weather.winds.strongest()),
    widest.tide == weather.tides.low()
  proved require identical(most_lifting.wind, widest.wind),
    most_lifting.tide == weather.tides.high()
  proved require not numerics.hold() or is_reach_in(reach, mooring, widest)
  claim if is_too_short(mooring, weather) { result.is_lifted() }
  claim if numerics.hold() { result.describes(mooring, weather) }

  radius = reach.length + mooring.boat.length
  greatest = greatest_radius(mooring, reach, weather, widest)
  Swing(radius, greatest - radius, is_ever_lifted(mooring, weather, most_lifting))
}

pub fn solve(moorings: [Mooring], weather: Weather) -> List<Swing> {
  claim result.size == moorings.size
  claim every at, mooring in moorings {
    if is_too_short(mooring, weather) { result[at].is_lifted() }
  }

  claim every at, mooring in moorings {
    if numerics.hold() { result[at].describes(mooring, weather) }
  }

  (widest, most_lifting) = (weather.widest(), weather.most_lifting())
  reaches = reaches_in(moorings, widest)
  List.filled_by(
    moorings.size,
    at => sum_up(moorings[at], reaches[at], weather, widest, most_lifting),
  )
}

pub fn least_radii(moorings: [Mooring], weather: Weather) -> List<Meters> {
  narrowest = weather.narrowest()
  reaches = reaches_in(moorings, narrowest)
  List.filled_by(moorings.size, at => {
    if reaches[at].is_sure { return reaches[at].length + moorings[at].boat.length }
    radii(moorings[at], weather.winds, narrowest.tide).min() else panic("there's always a wind")
  })
}

// Sums up the conditions that lift an anchor. `lightest_wind` is a position among the winds.
pub data Lift { lightest_wind: Size, worst: Anchor }

table severity(anchor: Anchor) -> Int {
  :resting         => 0
  :lifted(newtons) => newtons
  :taut            => Int.max_value()
}

fn worst_anchor(mooring: Mooring, winds: Winds, tide: Level) -> Anchor {
  anchors = lanes.holds(load_by_wind(mooring, winds, tide)).map(it => it.anchor)
  anchors.max_by(anchor => severity(anchor)) else panic("there's always a wind")
}

fn lightest_lifting_wind(mooring: Mooring, winds: Winds, tide: Level) -> Size {
  safe = winds.speeds.partition_point(wind => {
    lifting.surely_lifts(load(mooring, Condition { wind, tide })) == false
  })

  rest = winds.speeds[safe..].find_where(wind => {
    lifting.lifts(load(mooring, Condition { wind, tide }))
  })

  safe + (rest else panic("some wind lifts the anchor"))
}

// Each of these moorings has to be one whose swing is lifted.
pub fn lifts(moorings: [Mooring], weather: Weather) -> List<Lift> {
  (winds, most_lifting) = (weather.winds, weather.most_lifting())
  holds = lanes.holds(moorings.map(mooring => load(mooring, most_lifting)))
  List.filled_by(moorings.size, at => {
    (mooring, hold, tide) = (moorings[at], holds[at], most_lifting.tide)
    Lift {
      lightest_wind: lightest_lifting_wind(mooring, winds, tide),
      worst: if hold.is_sure { hold.anchor } else { worst_anchor(mooring, winds, tide) },
    }
  })
}
