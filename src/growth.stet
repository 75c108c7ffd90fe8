// Finds the boats that are in the way of a new chain. It can widen a circle in some conditions and
// narrow it in others, so no corner decides this, and every condition may have to be solved.
import ./discs
import ./harbor { Meters, Mooring }
import ./lanes
import ./swing
import ./weather { Condition, Weather }

const conditions_per_batch = 64

fn radii(mooring: Mooring, conditions: [Condition]) -> List<Meters> {
  loads = conditions.map(condition => swing.load(mooring, condition))
  lanes.reaches(loads).map(it => it.length + mooring.boat.length)
}

// A condition in which a mooring's radius has grown, and what it has grown to.
data Growth { condition: Condition, radius: Meters }

fn growth_in(conditions: [Condition], was: Mooring, now: Mooring) -> List<Growth> {
  (before, after) = (radii(was, conditions), radii(now, conditions))
  var found = List<Growth>()
  for at, condition in conditions {
    if after[at] > before[at] { found.push(Growth { condition, radius: after[at] }) }
  }

  found
}

fn grows_into(other: Mooring, now: Mooring, growth: [Growth]) -> Bool {
  apart = discs.distance(now.anchor, other.anchor)
  for at, radius in radii(other, growth.map(it => it.condition)) {
    if apart <= growth[at].radius + radius { return true }
  }

  false
}

// Returns the position of the first of these that's in the way, if a mooring is changed from `was`
// to `now`. Low tide comes first, and often settles it.
pub fn first_in_way(others: [Mooring], was: Mooring, now: Mooring, weather: Weather) -> Size? {
  var first: Size = others.size, start: Size = 0
  while first > 0 and start < weather.count() {
    end = min(start + conditions_per_batch, weather.count())
    growth = growth_in(List.filled_by(end - start, at => weather.condition(start + at)), was, now)
    first = others[..first].find_where(other => grows_into(other, now, growth)) else first
    start = end
  }

  if first < others.size { first } else { none }
}
