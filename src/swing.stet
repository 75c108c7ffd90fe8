// How a moored boat lies, over all of the conditions.
//
// Few of them have to be solved. A line reaches farther in more wind, in less water, and if it's
// longer, and it pulls up harder in more wind and in more water. So each extreme is at one corner
// of the conditions, if the plain solver's rounding errors don't upset that order.
// - They can't for tides or lengths. Those differ by a centimeter at least, which moves the reach
//   of even the longest line by 2.5e-8 m, and the errors are some 1e-12 m.
// - They can for winds, since a straight line has the same reach in all of them. So where a
//   corner's answer is too near a rounding step to be sure of, every wind is solved at its tide.
import ./catenary { Anchor, Load }
import ./harbor { Boat, Level, Meters, Mooring, to_float }
import ./lanes
import ./lifting
import ./weather { Condition, Knots, Weather, Winds }

const air_density = 1.225
const meters_per_second_per_knot = 1852.0 / 3600.0

// A moored boat sheers from side to side, so the wind is taken to be 30 degrees off its bow.
const beam_shown = 0.75.sqrt()
const length_shown = 0.5

// Returns the area that a boat shows to the wind, in square meters.
pub inline fn windage(boat: Boat) -> F64 {
  to_float(boat.height) * (to_float(boat.beam) * beam_shown + to_float(boat.length) * length_shown)
}

// Returns the wind's pull on this much windage in newtons, for a drag coefficient of 1.
pub inline fn wind_pull(area: F64, wind: Knots) -> F64 {
  speed = wind * meters_per_second_per_knot
  0.5 * air_density * area * speed * speed
}

pub inline fn load(mooring: Mooring, condition: Condition) -> Load {
  water = mooring.depth + condition.tide
  Load { line: mooring.line, water, pull: wind_pull(windage(mooring.boat), condition.wind) }
}

fn load_by_wind(mooring: Mooring, winds: Winds, tide: Level) -> List<Load> {
  winds.speeds.map(wind => load(mooring, Condition { wind, tide }))
}

// Returns the radius in each wind. The boat lies downwind of the end of its line, so the circle is
// the one that its stern draws.
pub fn radii(mooring: Mooring, winds: Winds, tide: Level) -> List<Meters> {
  lanes.reaches(load_by_wind(mooring, winds, tide)).map(it => it.length + mooring.boat.length)
}

// Has the radius in centimeters, above two bits for the excess and one for whether it's lifted.
pub type Swing { bits: u32 }

fn Swing.new(radius: Meters, excess: Meters, is_lifted: Bool) -> Swing {
  require 0 <= excess.units < 4

  Swing { bits: u32(8 * radius.units + 2 * excess.units + Int(is_lifted)) }
}

pub fn Swing.unsolved() -> Swing { Swing { bits: 0 } }

// The radius in the strongest wind at low tide.
pub fn Swing.radius(self) -> Meters { Meters.units(@bits / 8) }

// The greatest radius in any condition, which rounding can make a centimeter more than that.
pub fn Swing.widest(self) -> Meters { Meters.units(@bits / 8 + @bits / 2 % 4) }

// Whether any condition lifts the anchor.
pub fn Swing.is_lifted(self) -> Bool { @bits % 2 == 1 }

pub fn solve(moorings: [Mooring], weather: Weather) -> List<Swing> {
  claim result.size == moorings.size

  (winds, widest, most_lifting) = (weather.winds, weather.widest(), weather.most_lifting())
  reaches = lanes.reaches(moorings.map(mooring => load(mooring, widest)))
  List.filled_by(moorings.size, at => {
    mooring = moorings[at]
    radius = reaches[at].length + mooring.boat.length
    greatest = if reaches[at].is_sure {
      radius
    } else {
      radii(mooring, winds, widest.tide).max() else panic("there's always a wind")
    }

    is_lifted = lifting.surely_lifts(load(mooring, most_lifting))
      else load_by_wind(mooring, winds, most_lifting.tide).any(it => lifting.lifts(it))
    Swing(radius, greatest - radius, is_lifted)
  })
}

pub fn least_radii(moorings: [Mooring], weather: Weather) -> List<Meters> {
  narrowest = weather.narrowest()
  reaches = lanes.reaches(moorings.map(mooring => load(mooring, narrowest)))
  List.filled_by(moorings.size, at => {
    if reaches[at].is_sure { return reaches[at].length + moorings[at].boat.length }
    radii(moorings[at], weather.winds, narrowest.tide).min() else panic("there's always a wind")
  })
}

// Sums up the conditions that lift an anchor. `lightest_wind` is a position among the winds.
pub data Lift { lightest_wind: Size, worst: Anchor }

table severity(anchor: Anchor) -> Int {
  :resting         => 0
  :lifted(newtons) => newtons
  :taut            => Int.max_value()
}

fn worst_anchor(mooring: Mooring, winds: Winds, tide: Level) -> Anchor {
  anchors = lanes.holds(load_by_wind(mooring, winds, tide)).map(it => it.anchor)
  anchors.max_by(anchor => severity(anchor)) else panic("there's always a wind")
}

fn lightest_lifting_wind(mooring: Mooring, winds: Winds, tide: Level) -> Size {
  safe = winds.speeds.partition_point(wind => {
    lifting.surely_lifts(load(mooring, Condition { wind, tide })) == false
  })

  rest = winds.speeds[safe..].find_where(wind => {
    lifting.lifts(load(mooring, Condition { wind, tide }))
  })

  safe + (rest else panic("some wind lifts the anchor"))
}

// Each of these moorings has to be one whose swing is lifted.
pub fn lifts(moorings: [Mooring], weather: Weather) -> List<Lift> {
  (winds, most_lifting) = (weather.winds, weather.most_lifting())
  holds = lanes.holds(moorings.map(mooring => load(mooring, most_lifting)))
  List.filled_by(moorings.size, at => {
    (mooring, hold, tide) = (moorings[at], holds[at], most_lifting.tide)
    Lift {
      lightest_wind: lightest_lifting_wind(mooring, winds, tide),
      worst: if hold.is_sure { hold.anchor } else { worst_anchor(mooring, winds, tide) },
    }
  })
}
