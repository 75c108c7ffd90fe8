// Why the batches find just the boats that are in the way.
part of growth

spec fn blocks_in(other: Mooring, was: Mooring, now: Mooring, it: Condition) -> Bool {
  opaque

  radius_in(now, it.wind, it.tide) > radius_in(was, it.wind, it.tide)
    and touch_in(now, other, it.wind, it.tide)
}

spec fn Growth.reaches(self, other: Mooring, now: Mooring) -> Bool {
  discs.distance(now.anchor, other.anchor)
    <= @radius + radius_in(other, @condition.wind, @condition.tide)
}

// Whether these are just the conditions in which the radius grows.
spec fn is_growth_in(found: [Growth], conditions: [Condition], was: Mooring, now: Mooring) -> Bool {
  (every it in found {
    it.radius == radius_in(now, it.condition.wind, it.condition.tide)
      and it.radius > radius_in(was, it.condition.wind, it.condition.tide)
      and any condition in conditions { identical(condition, it.condition) }
  })
    and every it in conditions {
      if radius_in(now, it.wind, it.tide) > radius_in(was, it.wind, it.tide) {
        any growth in found { identical(growth.condition, it) }
      }
    }
}

proof fn numbers_cover_the_weather(other: Mooring, was: Mooring, now: Mooring, weather: Weather) {
  require every number in 0..weather.count() {
    not blocks_in(other, was, now, weather.condition(number))
  }

  claim not is_in_way(other, was, now, weather)

  prove every column, wind in weather.winds.speeds {
    every row, tide in weather.tides.heights {
      not blocks_in(other, was, now, Condition { wind, tide })
    }
  } by {
    number = row * weather.winds.speeds.size + column
    prove identical(weather.condition(number), Condition { wind, tide })
  }
}
