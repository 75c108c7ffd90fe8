// Why the shortcuts find just the pairs that could touch.
part of conflicts

proof fn low_tide_decides(a: Mooring, b: Mooring, weather: Weather) {
  require numerics.hold()
  claim could_touch(a, b, weather)
    == any wind in weather.winds.speeds { touch_in(a, b, wind, weather.tides.low()) }

  prove every wind in weather.winds.speeds {
    every tide in weather.tides.heights {
      if touch_in(a, b, wind, tide) { touch_in(a, b, wind, weather.tides.low()) }
    }
  } by {
    numerics.higher_tide(a, wind, weather.tides.low(), tide)
    numerics.higher_tide(b, wind, weather.tides.low(), tide)
  }
}

pub proof fn swings_decide(first: Swing, second: Swing, a: Mooring, b: Mooring, weather: Weather) {
  require first.describes(a, weather), second.describes(b, weather)

  spec apart = discs.distance(a.anchor, b.anchor)
  claim if apart <= first.radius() + second.radius() { could_touch(a, b, weather) }
  claim if apart > first.widest() + second.widest() { not could_touch(a, b, weather) }
}

proof fn swing_is_bounded(it: Swing, mooring: Mooring, weather: Weather) {
  require numerics.hold(), it.describes(mooring, weather)
  claim it.widest() <= mooring.line.length() + mooring.boat.length

  prove every wind in weather.winds.speeds {
    radius_in(mooring, wind, weather.tides.low()) <= mooring.line.length() + mooring.boat.length
  } by {
    numerics.radius_is_bounded(mooring, wind, weather.tides.low())
  }
}

// Boats that could touch have widest circles that meet, and are no farther apart than their lines
// and their own lengths.
pub proof fn touching_boats_are_near(
  first: Swing,
  second: Swing,
  a: Mooring,
  b: Mooring,
  weather: Weather,
) {
  require numerics.hold(), first.describes(a, weather), second.describes(b, weather)
  require could_touch(a, b, weather)

  spec apart = discs.distance(a.anchor, b.anchor)
  claim apart <= first.widest() + second.widest()
  claim apart <= a.line.length() + a.boat.length + b.line.length() + b.boat.length

  swing_is_bounded(first, a, weather)
  swing_is_bounded(second, b, weather)
}

spec fn pair_touches(harbor: Harbor, weather: Weather, a: Int, b: Int) -> Bool {
  opaque

  0 <= a < harbor.size
    and 0 <= b < harbor.size
    and could_touch(harbor.mooring(a), harbor.mooring(b), weather)
}

spec fn is_conflict(pair: Conflict, harbor: Harbor, weather: Weather) -> Bool {
  opaque

  pair.is_in(harbor)
    and (not numerics.hold() or pair_touches(harbor, weather, pair.first, pair.second))
}

// Whether these are just the conflicts whose first mooring is from `start` up to `end`.
spec fn are_conflicts_from(
  pairs: [Conflict],
  start: Int,
  end: Int,
  harbor: Harbor,
  weather: Weather,
) -> Bool {
  is_each_once(pairs)
    and (every it in pairs { start <= it.first < end and is_conflict(it, harbor, weather) })
    and every a in start..end {
      every b in a + 1..harbor.size {
        if numerics.hold() and pair_touches(harbor, weather, a, b) { lists(pairs, a, b) }
      }
    }
}

proof fn blocks_join(blocks: [List<Conflict>], count: Int, harbor: Harbor, weather: Weather) {
  require 0 <= count <= blocks.size, blocks.size == harbor.size.ceil_div(block_size)
  require every at, it in blocks {
    are_conflicts_from(
      it,
      at * block_size,
      min((at + 1) * block_size, harbor.size),
      harbor,
      weather,
    )
  }

  claim are_conflicts_from(
    blocks[..count].flat_map(it => it),
    0,
    min(count * block_size, harbor.size),
    harbor,
    weather,
  )

  if count > 0 {
    blocks_join(blocks, count - 1, harbor, weather)
    earlier = blocks[..count - 1].flat_map(it => it)
    prove blocks[..count].flat_map(it => it) == earlier + blocks[count - 1]
  }
}

proof fn all_are_listed(pairs: [Conflict], harbor: Harbor, weather: Weather) {
  require are_conflicts_from(pairs, 0, harbor.size, harbor, weather)
  claim every it in pairs { it.is_in(harbor) }
  claim every b in 0..harbor.size {
    every a in 0..b {
      if numerics.hold() {
        lists(pairs, a, b) == could_touch(harbor.mooring(a), harbor.mooring(b), weather)
      }
    }
  }
}
