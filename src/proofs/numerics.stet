// What those four facts mean for a mooring.
part of numerics

import /src/harbor { Boat, Level, Mooring }
import /src/rules { lifts_in, load_in, radius_in }
import /src/weather { Knots }

pub proof fn use_lane(loads: [Load], at: Int, pull: Pull) {
  require hold(), 0 <= at < loads.size
  claim lane_is_right(loads[at], lanes.reaches(loads)[at], pull) returns _
    and lane_is_right(loads[at], lanes.reaches(loads)[at], pull)
}

pub proof fn use_formula(load: Load, pull: Pull) {
  require hold()
  claim formula_is_right(load, pull) returns _ and formula_is_right(load, pull)
}

proof fn use_tide(load: Load, water: Water) {
  require hold()
  claim tide_keeps_order(load, water) returns _ and tide_keeps_order(load, water)
}

pub proof fn less_wind_pulls_less(mooring: Mooring, wind: Knots, stronger: Knots, tide: Level) {
  require wind <= stronger

  spec (light, strong) = (load_in(mooring, wind, tide), load_in(mooring, stronger, tide))
  claim light.pull <= strong.pull and identical(light, Load { ..strong, pull: light.pull })

  unfold load_in(mooring, wind, tide)
  unfold load_in(mooring, stronger, tide)
}

pub proof fn higher_tide(mooring: Mooring, wind: Knots, low: Level, high: Level) {
  require hold(), low <= high
  claim radius_in(mooring, wind, high) <= radius_in(mooring, wind, low)
  claim if lifts_in(mooring, wind, low) { lifts_in(mooring, wind, high) }

  // This is the fact about tides, for this mooring's load.
  use_tide(load_in(mooring, wind, low), mooring.depth + high)
}

// A line reaches its full length where the seabed has dried, and so no more in any water.
pub proof fn radius_is_bounded(mooring: Mooring, wind: Knots, tide: Level) {
  require hold()
  claim radius_in(mooring, wind, tide) <= mooring.line.length() + mooring.boat.length

  load = load_in(mooring, wind, tide)
  dry = Load { ..load, water: min(load.water, -1) }
  use_tide(dry, load.water)
}

pub proof fn shorter_line(mooring: Mooring, cut: Meters, wind: Knots, tide: Level) {
  require hold(), 0 <= cut <= mooring.line.length()

  spec shorter = Mooring { ..mooring, line: mooring.line.shortened(cut) }
  claim radius_in(shorter, wind, tide) <= radius_in(mooring, wind, tide)

  // This is the fact about cuts, for this mooring's load.
  prove cut_keeps_order(load_in(mooring, wind, tide), cut)
}
