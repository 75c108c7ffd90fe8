// Finds the boats that could touch: those whose swing circles meet in some condition. Boats that
// touch at any tide do at the lowest, so that's the only one that's solved here.
import parallel
import ./discs { Disc, Grid, Meeting }
import ./harbor { Harbor, Level, Meters, Mooring, block_size }
import ./lanes
import ./swing { Swing }
import ./weather { Condition, Knots, Weather }
import ./catenary { Load }

// Two moorings' numbers, and the distance between their anchors.
pub type Conflict { pub readonly first: u32, pub readonly second: u32, centimeters: i32 }

pub fn Conflict.new(first: Size, second: Size, apart: Meters) -> Conflict {
  Conflict { first: u32(first), second: u32(second), centimeters: i32(apart.units) }
}

pub fn Conflict.apart(self) -> Meters { Meters.units(@centimeters) }

pub fn Conflict.other_than(self, at: u32) -> u32 {
  if at == @first { @second } else { @first }
}

// Returns none in the rare case that it turns on how a lighter wind's circles are rounded.
pub inline fn surely_touch(a: Swing, b: Swing, apart: Meters) -> Bool? {
  if apart <= a.radius() + b.radius() { return true }
  if apart > a.widest() + b.widest() { false } else { none }
}

// Returns how far two boats' circles reach into each other in each wind.
fn overlaps(a: Mooring, b: Mooring, weather: Weather) -> List<Meters> {
  (apart, tide) = (discs.distance(a.anchor, b.anchor), weather.tides.low())
  (first, second) = (swing.radii(a, weather.winds, tide), swing.radii(b, weather.winds, tide))
  List.filled_by(first.size, wind => first[wind] + second[wind] - apart)
}

pub fn touch_in_some_wind(a: Mooring, b: Mooring, weather: Weather) -> Bool {
  overlaps(a, b, weather).any(it => it >= 0)
}

// Returns a grid of the moorings' widest circles, in which no two boats are out of range even if
// they change places.
pub fn grid_of(harbor: Harbor, swings: [Swing]) -> Grid {
  circles = List.filled_by(harbor.size, at => {
    Disc { center: harbor.mooring(at).anchor, radius: swings[at].widest() }
  })

  Grid(circles, harbor.longest_swing() * 2)
}

// Returns the conflicts whose first mooring is in one block.
simd fn find_from(
  start: Size,
  harbor: Harbor,
  swings: [Swing],
  grid: Grid,
  weather: Weather,
) -> List<Conflict> {
  var found = List<Conflict>(), near = List<Meeting>()
  for at in start..min(start + block_size, harbor.size) {
    known = found.size
    circle = Disc { center: harbor.mooring(at).anchor, radius: swings[at].widest() }
    grid.find_meetings(circle, u32(at + 1), edit near)
    for it in near {
      is_conflict = surely_touch(swings[at], swings[it.number], it.apart)
        else touch_in_some_wind(harbor.mooring(at), harbor.mooring(it.number), weather)
      if is_conflict { found.push(Conflict(at, it.number, it.apart)) }
    }

    if found.size > known + 1 { found[known..].sort_by(it => it.second) }
  }

  found
}

// Returns each pair of boats that could touch, in the order of the input. `grid` is `grid_of` them.
pub fn find(harbor: Harbor, swings: [Swing], grid: Grid, weather: Weather) -> List<Conflict> {
  require swings.size == harbor.size

  parallel
    .filled_by(harbor.size.ceil_div(block_size), block => {
      find_from(block * block_size, harbor, swings, grid, weather)
    })
    .flatten()
}

// Returns how far two circles reach into each other in the worst condition.
pub fn Conflict.overlap(self, harbor: Harbor, swings: [Swing], weather: Weather) -> Meters {
  (a, b) = (swings[@first], swings[@second])
  if a.widest() == a.radius() and b.widest() == b.radius() {
    return a.radius() + b.radius() - @apart()
  }

  overlaps(harbor.mooring(@first), harbor.mooring(@second), weather).max()
    else panic("there's always a wind")
}

// One boat of a conflict at low tide.
type Side { load: Load, windage: F64 }

inline fn Side.new(mooring: Mooring, tide: Level) -> Side {
  Side {
    load: swing.load(mooring, Condition { wind: 0.0, tide }),
    windage: swing.windage(mooring.boat),
  }
}

inline fn Side.in_wind(self, wind: Knots) -> Load {
  Load { ..@load, pull: swing.wind_pull(@windage, wind) }
}

// The boats touch once their lines reach `needed` between them. The lightest wind in which they do
// is from `low` to `high`.
type Search { first: Side, second: Side, needed: Meters, low: Size = 0, high: Size }

// A calm is tried first, since it often settles the search, and takes no lane.
fn Search.next_wind(self) -> Size {
  if @low == 0 { 0 } else { (@low + @high) / 2 }
}

// Returns the position of the lightest wind in which each conflict's boats could touch. The
// conflicts are bisected side by side, so that they fill the lanes.
pub fn first_touches(harbor: Harbor, conflicts: [Conflict], weather: Weather) -> List<Size> {
  (winds, tide) = (weather.winds.speeds, weather.tides.low())
  var open = List.filled_by(conflicts.size, at => at), loads = List<Load>()
  var searches = conflicts.map(conflict => {
    (a, b) = (harbor.mooring(conflict.first), harbor.mooring(conflict.second))
    needed = conflict.apart() - a.boat.length - b.boat.length
    Search { first: Side(a, tide), second: Side(b, tide), needed, high: winds.size - 1 }
  })

  loop {
    open.retain(at => searches[at].low < searches[at].high)
    if open.is_empty() { return searches.map(search => search.high) }
    loads.clear()
    for at in open {
      search = searches[at]
      loads.push(search.first.in_wind(winds[search.next_wind()]))
      loads.push(search.second.in_wind(winds[search.next_wind()]))
    }

    reaches = lanes.reaches(loads)
    for rank, at in open {
      edit search = searches[at]
      (first, second, wind) = (reaches[2 * rank], reaches[2 * rank + 1], search.next_wind())
      do_touch = first.length + second.length >= search.needed
      search.high = if do_touch { wind } else { search.high }
      search.low = if do_touch { search.low } else { wind + 1 }
      if (first.is_sure & second.is_sure) | do_touch { continue }

      // Rounding might give each line a centimeter more in a lighter wind.
      if first.length + second.length + 0.02 < search.needed { continue }
      (a, b) = (harbor.mooring(conflicts[at].first), harbor.mooring(conflicts[at].second))
      search.low =
        overlaps(a, b, weather).find_where(it => it >= 0) else panic("boats in conflict touch")
      search.high = search.low
    }
  }
}
