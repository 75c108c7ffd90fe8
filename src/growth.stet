// Finds the boats that are in the way of a new chain. It can widen a circle in some conditions and
// narrow it in others, so no corner decides this, and every condition may have to be solved.
part proofs/growth

import ./discs
import ./harbor { Meters, Mooring }
import ./lanes
import ./numerics
import ./rules { is_in_way, radius_in, touch_in }
import ./swing
import ./weather { Condition, Weather }

const conditions_per_batch = 64

fn radii(mooring: Mooring, conditions: [Condition]) -> List<Meters> {
  claim result.size == conditions.size
  claim every at, it in conditions {
    if numerics.hold() { result[at] == radius_in(mooring, it.wind, it.tide) }
  }

  loads = conditions.map(condition => swing.load(mooring, condition))
  lanes.reaches(loads).map(it => it.length + mooring.boat.length)
}

// A condition in which a mooring's radius has grown, and what it has grown to.
data Growth { condition: Condition, radius: Meters }

fn growth_in(conditions: [Condition], was: Mooring, now: Mooring) -> List<Growth> {
  claim if numerics.hold() { is_growth_in(result, conditions, was, now) }

  (before, after) = (radii(was, conditions), radii(now, conditions))
  var found = List<Growth>()
  for at, condition in conditions {
    if after[at] > before[at] { found.push(Growth { condition, radius: after[at] }) }
  }

  found
}

fn grows_into(other: Mooring, now: Mooring, growth: [Growth]) -> Bool {
  claim if numerics.hold() {
    result == any it in growth { it.reaches(other, now) }
  }

  apart = discs.distance(now.anchor, other.anchor)
  for at, radius in radii(other, growth.map(it => it.condition)) {
    if apart <= growth[at].radius + radius { return true }
  }

  false
}

// Returns how many of these come before the first that's in the way in one of the conditions.
fn count_clear(others: [Mooring], was: Mooring, now: Mooring, conditions: [Condition]) -> Size {
  claim result <= others.size
  claim if numerics.hold() and result < others.size {
    any it in conditions { blocks_in(others[result], was, now, it) }
  }

  claim every at in 0..result {
    every it in conditions {
      if numerics.hold() { not blocks_in(others[at], was, now, it) }
    }
  }

  growth = growth_in(conditions, was, now)
  for at, other in others {
    if grows_into(other, now, growth) { return at }
  }

  others.size
}

// Returns the position of the first of these that's in the way, if a mooring is changed from `was`
// to `now`. Low tide comes first, and often settles it.
pub fn first_in_way(others: [Mooring], was: Mooring, now: Mooring, weather: Weather) -> Size? {
  claim if result is some(at) { at < others.size }
  claim if numerics.hold() and result is some(at) { is_in_way(others[at], was, now, weather) }
  claim every at in 0..(result else others.size) {
    if numerics.hold() { not is_in_way(others[at], was, now, weather) }
  }

  var first: Size = others.size, start: Size = 0
  while first > 0 and start < weather.count() {
    // It's the first that's in the way in any of the conditions before `start`.
    invariant first <= others.size and start <= weather.count()
    invariant if numerics.hold() and first < others.size {
      is_in_way(others[first], was, now, weather)
    }

    invariant every at in 0..first {
      every number in 0..start {
        if numerics.hold() {
          not blocks_in(others[at], was, now, weather.condition(number))
        }
      }
    }

    end = min(start + conditions_per_batch, weather.count())
    batch = List.filled_by(end - start, at => weather.condition(start + at))
    first = count_clear(others[..first], was, now, batch)
    start = end
  }

  prove every at in 0..first {
    if numerics.hold() { not is_in_way(others[at], was, now, weather) }
  } by {
    numbers_cover_the_weather(others[at], was, now, weather)
  }

  if first < others.size { first } else { none }
}
