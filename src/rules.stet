// The words that the claims are stated in. They go by the plain solver in every tested wind at
// every tested tide, and use none of the shortcuts that the program takes.
import ./catenary { Load }
import ./discs
import ./harbor { Level, Meters, Mooring }
import ./swing { wind_pull, windage }
import ./weather { Knots, Weather }

pub spec fn load_in(mooring: Mooring, wind: Knots, tide: Level) -> Load {
  opaque

  claim identical(result.line, mooring.line) and result.water == mooring.depth + tide

  pull = wind_pull(windage(mooring.boat), wind)
  Load { line: mooring.line, water: mooring.depth + tide, pull }
}

pub spec fn radius_in(mooring: Mooring, wind: Knots, tide: Level) -> Meters {
  opaque

  catenary.solve(load_in(mooring, wind, tide)).reach + mooring.boat.length
}

pub spec fn lifts_in(mooring: Mooring, wind: Knots, tide: Level) -> Bool {
  opaque

  catenary.solve(load_in(mooring, wind, tide)).anchor is not :resting
}

pub spec fn could_lift(mooring: Mooring, weather: Weather) -> Bool {
  any wind in weather.winds.speeds {
    any tide in weather.tides.heights { lifts_in(mooring, wind, tide) }
  }
}

// Whether some tide leaves a line with no slack.
pub spec fn is_too_short(mooring: Mooring, weather: Weather) -> Bool {
  any tide in weather.tides.heights {
    mooring.line.chain + mooring.line.rope <= mooring.depth + tide
  }
}

// Whether a line is less than a cut or a refit has to leave, which is 5 m, and twice the water at
// every tide.
pub spec fn is_stub(mooring: Mooring, weather: Weather) -> Bool {
  length = mooring.line.chain + mooring.line.rope
  length < 5 or any tide in weather.tides.heights { length < (mooring.depth + tide) * 2 }
}

// Whether one mooring's boat would float on another at every tide, or be in no less water there.
pub spec fn may_move(from: Mooring, to: Mooring, weather: Weather) -> Bool {
  to.depth >= from.depth
    or every tide in weather.tides.heights { to.depth + tide > from.boat.draft }
}

pub spec fn touch_in(a: Mooring, b: Mooring, wind: Knots, tide: Level) -> Bool {
  discs.distance(a.anchor, b.anchor) <= radius_in(a, wind, tide) + radius_in(b, wind, tide)
}

pub spec fn overlap_in(a: Mooring, b: Mooring, wind: Knots, tide: Level) -> Meters {
  radius_in(a, wind, tide) + radius_in(b, wind, tide) - discs.distance(a.anchor, b.anchor)
}

pub spec fn could_touch(a: Mooring, b: Mooring, weather: Weather) -> Bool {
  opaque

  any wind in weather.winds.speeds {
    any tide in weather.tides.heights { touch_in(a, b, wind, tide) }
  }
}

// Whether a mooring that's changed from `was` to `now` swings farther in some condition, and could
// touch the other in it.
pub spec fn is_in_way(other: Mooring, was: Mooring, now: Mooring, weather: Weather) -> Bool {
  opaque

  any wind in weather.winds.speeds {
    any tide in weather.tides.heights {
      radius_in(now, wind, tide) > radius_in(was, wind, tide) and touch_in(now, other, wind, tide)
    }
  }
}
