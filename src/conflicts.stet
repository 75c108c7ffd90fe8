// Finds the boats that could touch: those whose swing circles meet in some condition. Boats that
// touch at any tide do at the lowest, so that's the only one that's solved here.
import parallel
import ./discs { Disc, Grid }
import ./harbor { Harbor, Meters, Mooring, block_size }
import ./lanes
import ./swing { Swing }
import ./weather { Condition, Weather }
import ./catenary

// Two moorings' numbers, and the distance between their anchors.
pub type Conflict { pub readonly first: u32, pub readonly second: u32, centimeters: i32 }

pub fn Conflict.new(first: Size, second: Size, apart: Meters) -> Conflict {
  Conflict { first: u32(first), second: u32(second), centimeters: i32(apart.units) }
}

pub fn Conflict.apart(self) -> Meters { Meters.units(@centimeters) }

pub fn Conflict.other_than(self, at: u32) -> u32 {
  if at == @first { @second } else { @first }
}

// Returns none in the rare case that it turns on how a lighter wind's circles are rounded.
pub inline fn surely_touch(a: Swing, b: Swing, apart: Meters) -> Bool? {
  if apart <= a.radius() + b.radius() { return true }
  if apart > a.widest() + b.widest() { false } else { none }
}

// Returns how far two boats' circles reach into each other in each wind.
fn overlaps(a: Mooring, b: Mooring, weather: Weather) -> List<Meters> {
  (apart, tide) = (discs.distance(a.anchor, b.anchor), weather.tides.low())
  (first, second) = (swing.radii(a, weather.winds, tide), swing.radii(b, weather.winds, tide))
  List.filled_by(first.size, wind => first[wind] + second[wind] - apart)
}

pub fn touch_in_some_wind(a: Mooring, b: Mooring, weather: Weather) -> Bool {
  overlaps(a, b, weather).any(it => it >= 0)
}

// Returns a grid of the moorings' widest circles, in which no two boats are out of range even if
// they change places.
pub fn grid_of(harbor: Harbor, swings: [Swing]) -> Grid {
  Grid(harbor.size, harbor.longest_swing() * 2, at => {
    Disc { center: harbor.mooring(at).anchor, radius: swings[at].widest() }
  })
}

// Returns the conflicts whose first mooring is in one block.
simd fn find_from(
  start: Size,
  harbor: Harbor,
  swings: [Swing],
  grid: Grid,
  weather: Weather,
) -> List<Conflict> {
  var found = List<Conflict>()
  for at in start..min(start + block_size, harbor.size) {
    known = found.size
    circle = Disc { center: harbor.mooring(at).anchor, radius: swings[at].widest() }
    number = u32(at)
    grid.each_meeting(
      circle,
      other => other > number,
      (other, _, apart) => {
        is_conflict = surely_touch(swings[at], swings[other], apart)
          else touch_in_some_wind(harbor.mooring(at), harbor.mooring(other), weather)
        if is_conflict { found.push(Conflict(at, other, apart)) }
      },
    )

    if found.size > known + 1 { found[known..].sort_by(it => it.second) }
  }

  found
}

// Returns each pair of boats that could touch, in the order of the input. `grid` is `grid_of` them.
pub fn find(harbor: Harbor, swings: [Swing], grid: Grid, weather: Weather) -> List<Conflict> {
  require swings.size == harbor.size

  tested claim every it in result {
    it.first < it.second < harbor.size
      and touch_in_some_wind(harbor.mooring(it.first), harbor.mooring(it.second), weather)
  }

  tested claim every j in 0..harbor.size {
    every i in 0..j {
      result.any(it => it.first == i and it.second == j)
        or not touch_in_some_wind(harbor.mooring(i), harbor.mooring(j), weather)
    }
  }

  tested claim every j in 0..result.size {
    every i in 0..j {
      (result[i].first, result[i].second) != (result[j].first, result[j].second)
    }
  }

  parallel
    .filled_by(harbor.size.ceil_div(block_size), block => {
      find_from(block * block_size, harbor, swings, grid, weather)
    })
    .flatten()
}

// Returns how far two circles reach into each other in the worst condition.
pub fn Conflict.overlap(self, harbor: Harbor, swings: [Swing], weather: Weather) -> Meters {
  (a, b) = (swings[@first], swings[@second])
  if a.widest() == a.radius() and b.widest() == b.radius() {
    return a.radius() + b.radius() - @apart()
  }

  overlaps(harbor.mooring(@first), harbor.mooring(@second), weather).max()
    else panic("there's always a wind")
}

// The lightest wind in which a conflict's boats touch is from `low` to `high`.
type Search { conflict: Size, low: Size, high: Size }

// A calm is tried first, since it often settles the search, and takes no lane.
fn Search.next_wind(self) -> Size {
  if @low == 0 { 0 } else { (@low + @high) / 2 }
}

// Returns the position of the lightest wind in which each conflict's boats could touch. The
// conflicts are bisected side by side, so that they fill the lanes.
pub fn first_touches(harbor: Harbor, conflicts: [Conflict], weather: Weather) -> List<Size> {
  (winds, tide) = (weather.winds.speeds, weather.tides.low())
  var found = List.filled(conflicts.size, Size(0)), loads = List<catenary.Load>()
  var searches = List.filled_by(conflicts.size, conflict => {
    Search { conflict, low: 0, high: winds.size - 1 }
  })

  while not searches.is_empty() {
    loads.clear()
    for search in searches {
      conflict = conflicts[search.conflict]
      condition = Condition { wind: winds[search.next_wind()], tide }
      loads.push(swing.load(harbor.mooring(conflict.first), condition))
      loads.push(swing.load(harbor.mooring(conflict.second), condition))
    }

    reaches = lanes.reaches(loads)
    for at, edit search in searches {
      conflict = conflicts[search.conflict]
      (a, b) = (harbor.mooring(conflict.first), harbor.mooring(conflict.second))
      (first, second) = (reaches[2 * at], reaches[2 * at + 1])
      if first.length + a.boat.length + second.length + b.boat.length >= conflict.apart() {
        search.high = search.next_wind()
      } else if first.is_sure and second.is_sure {
        search.low = search.next_wind() + 1
      } else {
        search.low =
          overlaps(a, b, weather).find_where(it => it >= 0) else panic("boats in conflict touch")
        search.high = search.low
      }

      found[search.conflict] = search.high
    }

    searches.retain(search => search.low < search.high)
  }

  found
}
