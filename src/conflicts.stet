// Finds the boats that could touch: those whose swing circles meet in some condition. Boats that
// touch at any tide do at the lowest, so that's the only one that's solved here.
part proofs/conflicts

import parallel
import ./discs { Disc, Grid, Meeting }
import ./harbor { Harbor, Level, Meters, Mooring, block_size }
import ./lanes
import ./numerics
import ./rules { could_touch, radius_in, touch_in }
import ./swing { Swing }
import ./weather { Condition, Knots, Weather }
import ./catenary { Load }

// Two moorings' numbers, and the distance between their anchors.
pub type Conflict { pub readonly first: u32, pub readonly second: u32, centimeters: i32 }

pub fn Conflict.new(first: Size, second: Size, apart: Meters) -> Conflict {
  claim result.first == first and result.second == second and result.apart() == apart

  Conflict { first: u32(first), second: u32(second), centimeters: i32(apart.units) }
}

pub fn Conflict.apart(self) -> Meters { Meters.units(@centimeters) }

pub fn Conflict.other_than(self, at: u32) -> u32 {
  if at == @first { @second } else { @first }
}

// Returns how far two boats' circles reach into each other in each wind.
fn overlaps(a: Mooring, b: Mooring, weather: Weather) -> List<Meters> {
  claim result.size == weather.winds.speeds.size
  claim every at, wind in weather.winds.speeds {
    if numerics.hold() {
      (result[at] >= 0) == touch_in(a, b, wind, weather.tides.low())
    }
  }

  (apart, tide) = (discs.distance(a.anchor, b.anchor), weather.tides.low())
  (first, second) = (swing.radii(a, weather.winds, tide), swing.radii(b, weather.winds, tide))
  List.filled_by(first.size, wind => first[wind] + second[wind] - apart)
}

fn touch_in_some_wind(a: Mooring, b: Mooring, weather: Weather) -> Bool {
  claim if numerics.hold() { result == could_touch(a, b, weather) }

  proof if numerics.hold() { low_tide_decides(a, b, weather) }
  overlaps(a, b, weather).any(it => it >= 0)
}

// Whether two boats with these swings could touch. The swings settle that unless it turns on how a
// lighter wind's circles are rounded. That's rare, so their moorings are only fetched then.
pub inline fn swings_touch(
  first: Swing,
  second: Swing,
  apart: Meters,
  weather: Weather,
  moorings: fn() -> (Mooring, Mooring),
) -> Bool {
  claim if numerics.hold() and moorings() returns (a, b) {
    if first.describes(a, weather)
        and second.describes(b, weather)
        and apart == discs.distance(a.anchor, b.anchor) {
      result == could_touch(a, b, weather)
    }
  }

  if apart <= first.radius() + second.radius() { return true }
  if apart > first.widest() + second.widest() { return false }
  (a, b) = moorings()
  touch_in_some_wind(a, b, weather)
}

pub spec fn are_swings_of(swings: [Swing], harbor: Harbor, weather: Weather) -> Bool {
  swings.size == harbor.size and every at, it in swings {
    if numerics.hold() { it.describes(harbor.mooring(at), weather) }
  }
}

// Whether a grid has the moorings' widest circles, and a range that's wide enough for any two boats
// on any two of the lines.
pub spec fn is_grid_of(grid: Grid, harbor: Harbor, swings: [Swing]) -> Bool {
  swings.size == harbor.size
    and grid.discs.size == harbor.size
    and grid.range() >= harbor.longest_swing() * 2
    and every at, it in grid.discs {
      it.center == harbor.mooring(at).anchor and it.radius == swings[at].widest()
    }
}

pub fn grid_of(harbor: Harbor, swings: [Swing], longest_swing: Meters) -> Grid {
  require swings.size == harbor.size, longest_swing >= harbor.longest_swing()
  claim is_grid_of(result, harbor, swings) and result.range() == longest_swing * 2

  circles = List.filled_by(harbor.size, at => {
    Disc { center: harbor.mooring(at).anchor, radius: swings[at].widest() }
  })

  Grid(circles, longest_swing * 2)
}

// Whether a conflict names two of a harbor's moorings, the earlier first, and has their distance.
pub spec fn Conflict.is_in(self, harbor: Harbor) -> Bool {
  @first < @second < harbor.size
    and @apart() == discs.distance(harbor.mooring(@first).anchor, harbor.mooring(@second).anchor)
}

// Whether the pairs are in the order of the input, with none there twice.
pub spec fn is_each_once(pairs: [Conflict]) -> Bool {
  every j in 0..pairs.size {
    every i in 0..j {
      pairs[i].first < pairs[j].first
        or (pairs[i].first == pairs[j].first and pairs[i].second < pairs[j].second)
    }
  }
}

pub spec fn lists(pairs: [Conflict], a: Int, b: Int) -> Bool {
  any it in pairs { it.first == a and it.second == b }
}

// Adds the conflicts between one mooring and the later ones. `near` is scratch space.
inline fn add_conflicts_of(
  at: Size,
  harbor: Harbor,
  swings: [Swing],
  grid: Grid,
  weather: Weather,
  edit near: List<Meeting>,
  edit found: List<Conflict>,
) {
  proved require are_swings_of(swings, harbor, weather), is_grid_of(grid, harbor, swings)
  proved require at < harbor.size
  claim old found.size <= found.size and found[..old found.size] == old found
  claim are_conflicts_from(found[old found.size..], at, at + 1, harbor, weather)

  circle = Disc { center: harbor.mooring(at).anchor, radius: swings[at].widest() }
  grid.find_meetings(circle, u32(at + 1), edit near)
  prove every other in at + 1..harbor.size {
    if numerics.hold() and pair_touches(harbor, weather, at, other) {
      near.any(it => it.number == other)
    }
  } by {
    touching_boats_are_near(
      swings[at],
      swings[other],
      harbor.mooring(at),
      harbor.mooring(other),
      weather,
    )
    prove grid.is_wanted(other, circle, at + 1) and grid.is_in_range(other, circle.center)
  }

  sort_meetings(edit near)
  spec known = found
  spec var added: List<Conflict> = []
  for rank, it in near {
    // Nothing is added but this mooring's real conflicts.
    invariant every pair in added { pair.first == at and is_conflict(pair, harbor, weather) }
    invariant every pair in added {
      every later in rank..near.size { pair.second < near[later].number }
    }

    invariant every done in 0..rank {
      if numerics.hold() and pair_touches(harbor, weather, at, near[done].number) {
        lists(added, at, near[done].number)
      }
    }

    do_touch = pair_could_touch(at, it.number, it.apart, harbor, swings, weather)
    if do_touch {
      pair = Conflict(at, it.number, it.apart)
      found.push(pair)
      spec added = added + [pair]
    }
  }

  prove found[known.size..] == added
}

inline fn sort_meetings(edit near: List<Meeting>) {
  proved require every j in 0..near.size {
    every i in 0..j { near[i].number != near[j].number }
  }

  claim every j in 0..near.size {
    every i in 0..j { near[i].number < near[j].number }
  }

  claim every it in near { (old near).has(it) }
  claim every it in old near { near.has(it) }

  if near.size > 1 { near.sort_by(it => it.number) }
}

inline fn pair_could_touch(
  a: Size,
  b: Size,
  apart: Meters,
  harbor: Harbor,
  swings: [Swing],
  weather: Weather,
) -> Bool {
  proved require are_swings_of(swings, harbor, weather), a < harbor.size, b < harbor.size
  proved require apart == discs.distance(harbor.mooring(a).anchor, harbor.mooring(b).anchor)
  claim if numerics.hold() { result == pair_touches(harbor, weather, a, b) }

  swings_touch(swings[a], swings[b], apart, weather, () => (harbor.mooring(a), harbor.mooring(b)))
}

// Returns the conflicts whose first mooring is in one block.
simd fn find_from(
  start: Size,
  harbor: Harbor,
  swings: [Swing],
  grid: Grid,
  weather: Weather,
) -> List<Conflict> {
  proved require are_swings_of(swings, harbor, weather), is_grid_of(grid, harbor, swings)
  proved require start <= harbor.size
  claim are_conflicts_from(result, start, min(start + block_size, harbor.size), harbor, weather)

  var found = List<Conflict>(), near = List<Meeting>()
  for at in start..min(start + block_size, harbor.size) {
    // It has just the conflicts of the moorings before this one.
    invariant are_conflicts_from(found, start, at, harbor, weather)

    add_conflicts_of(at, harbor, swings, grid, weather, edit near, edit found)
  }

  found
}

// Returns each pair of boats that could touch, in the order of the input.
pub fn find(harbor: Harbor, swings: [Swing], grid: Grid, weather: Weather) -> List<Conflict> {
  proved require are_swings_of(swings, harbor, weather), is_grid_of(grid, harbor, swings)
  claim is_each_once(result)
  claim every it in result { it.is_in(harbor) }
  claim every b in 0..harbor.size {
    every a in 0..b {
      if numerics.hold() {
        lists(result, a, b) == could_touch(harbor.mooring(a), harbor.mooring(b), weather)
      }
    }
  }

  blocks = parallel.filled_by(harbor.size.ceil_div(block_size), block => {
    find_from(block * block_size, harbor, swings, grid, weather)
  })

  found = blocks.flatten()
  proof blocks_join(blocks, blocks.size, harbor, weather)
  proof all_are_listed(found, harbor, weather)
  found
}

// Returns how far two circles reach into each other in the worst condition.
pub fn Conflict.overlap(self, harbor: Harbor, swings: [Swing], weather: Weather) -> Meters {
  (a, b) = (swings[@first], swings[@second])
  if a.widest() == a.radius() and b.widest() == b.radius() {
    return a.radius() + b.radius() - @apart()
  }

  overlaps(harbor.mooring(@first), harbor.mooring(@second), weather).max()
    else panic("there's always a wind")
}

// One boat of a conflict at low tide.
type Side { load: Load, windage: F64 }

inline fn Side.new(mooring: Mooring, tide: Level) -> Side {
  Side {
    load: swing.load(mooring, Condition { wind: 0.0, tide }),
    windage: swing.windage(mooring.boat),
  }
}

inline fn Side.in_wind(self, wind: Knots) -> Load {
  Load { ..@load, pull: swing.wind_pull(@windage, wind) }
}

// The boats touch once their lines reach `needed` between them. The lightest wind in which they do
// is from `low` to `high`.
type Search { first: Side, second: Side, needed: Meters, low: Size = 0, high: Size }

// A calm is tried first, since it often settles the search, and takes no lane.
fn Search.next_wind(self) -> Size {
  if @low == 0 { 0 } else { (@low + @high) / 2 }
}

// Returns the position of the lightest wind in which each conflict's boats could touch. The
// conflicts are bisected side by side, so that they fill the lanes.
pub fn first_touches(harbor: Harbor, conflicts: [Conflict], weather: Weather) -> List<Size> {
  (winds, tide) = (weather.winds.speeds, weather.tides.low())
  var open = List.filled_by(conflicts.size, at => at), loads = List<Load>()
  var searches = conflicts.map(conflict => {
    (a, b) = (harbor.mooring(conflict.first), harbor.mooring(conflict.second))
    needed = conflict.apart() - a.boat.length - b.boat.length
    Search { first: Side(a, tide), second: Side(b, tide), needed, high: winds.size - 1 }
  })

  loop {
    open.retain(at => searches[at].low < searches[at].high)
    if open.is_empty() { return searches.map(search => search.high) }
    loads.clear()
    for at in open {
      search = searches[at]
      loads.push(search.first.in_wind(winds[search.next_wind()]))
      loads.push(search.second.in_wind(winds[search.next_wind()]))
    }

    reaches = lanes.reaches(loads)
    for rank, at in open {
      edit search = searches[at]
      (first, second, wind) = (reaches[2 * rank], reaches[2 * rank + 1], search.next_wind())
      do_touch = first.length + second.length >= search.needed
      search.high = if do_touch { wind } else { search.high }
      search.low = if do_touch { search.low } else { wind + 1 }
      if (first.is_sure & second.is_sure) | do_touch { continue }

      // Rounding might give each line a centimeter more in a lighter wind.
      if first.length + second.length + 0.02 < search.needed { continue }
      (a, b) = (harbor.mooring(conflicts[at].first), harbor.mooring(conflicts[at].second))
      search.low =
        overlaps(a, b, weather).find_where(it => it >= 0) else panic("boats in conflict touch")
      search.high = search.low
    }
  }
}
