// What each mooring could offer another boat, and which moorings could take a given one. These are
// quick tests that let through some boats that won't fit, but turn away none that will.
import masks
import sorted/numbers
import /src/discs { Disc, Meeting }
import /src/harbor { Boat, Harbor, Meters, Mooring, PackedCoordinate, Point, block_size }
import /src/lanes
import /src/lifting
import /src/plan { Plan }
import /src/swing

// A boat has to be shorter than `space` to fit. That's the gap to the nearest circle, which is
// `tightest`'s, less the least that the line can reach. `next_space` goes by the next nearest, for
// when it's `tightest`'s own boat that is moving. These are in centimeters.
type Berth { least_reach: i32 = 0, space: i32 = 0, tightest: u32 = 0, next_space: i32 = 0 }

inline fn Berth.add_neighbor(edit self, neighbor: Size, gap: Meters) {
  space = i32(gap.units) - @least_reach
  @tightest = if space < @space { u32(neighbor) } else { @tightest }
  (@space, @next_space) = (min(@space, space), min(@next_space, max(@space, space)))
}

inline fn Berth.space_for(self, partner: Size) -> Meters {
  Meters.units(if @tightest == partner { @next_space } else { @space })
}

simd fn measure(edit berths: [Berth], start: Size, plan: Plan, sleekest: Boat) {
  (harbor, widest) = (plan.harbor, plan.weather.widest())
  reaches = lanes.reaches(List.filled_by(berths.size, at => {
    swing.load(Mooring { ..harbor.mooring(start + at), boat: sleekest }, widest)
  }))

  var near = List<Meeting>()
  for at in 0..berths.size {
    // No boat could swing beyond this, so only the circles that meet it count.
    mooring = harbor.mooring(start + at)
    limit = Disc { center: mooring.anchor, radius: mooring.line.length() + harbor.longest_boat }
    ample = i32(limit.radius.units + 1)
    var berth = Berth {
      least_reach: i32(reaches[at].length.units),
      space: ample,
      tightest: u32(start + at),
      next_space: ample,
    }

    // A neighbor counts both with and without its refit.
    plan.grid.find_meetings(Disc { ..limit, radius: limit.radius + plan.most_growth }, 0, edit near)
    for it in near {
      radius = max(it.radius, plan.swing(it.number, :after).radius())
      if it.number != start + at { berth.add_neighbor(it.number, it.apart - radius) }
    }

    berths[at] = berth
  }
}

// Returns the boat with the least windage, and the shortest boat's length.
fn least_boats(harbor: Harbor) -> (Boat, Meters) {
  var sleekest = harbor.mooring(0).boat
  var least_windage = swing.windage(sleekest), shortest: Meters = sleekest.length
  for at in 1..harbor.size {
    boat = harbor.mooring(at).boat
    shortest = min(shortest, boat.length)
    if swing.windage(boat) < least_windage {
      (sleekest, least_windage) = (boat, swing.windage(boat))
    }
  }

  (sleekest, shortest)
}

// The hosts that are tested at once.
const width = 16

// The moorings that have space for some boat, with the most space first. Each has its place, its
// own boat's length and greatest pull, and a pull that its anchor surely can't hold. Those end in
// padding.
type Hosts {
  numbers: List<u32>,
  spaces: List<i32>,
  xs: List<PackedCoordinate>,
  ys: List<PackedCoordinate>,
  lengths: List<i32>,
  pulls: List<F32>,
  pull_limits: List<F32>,
}

fn Hosts.new(plan: Plan, berths: [Berth], shortest_boat: Meters) -> Hosts {
  // Each key is a space above a number. Every berth is stored, and kept by counting it.
  var keys = List<u64>(), kept = [u64(0); block_size]
  for start in 0..berths.size by block_size {
    var count = 0
    for at in start..min(start + block_size, berths.size) {
      kept[count] = (u64(u32.wrap(berths[at].space)) << 32) | u64(u32(at))
      count += Int(berths[at].space > shortest_boat.units)
    }

    keys.extend(kept[..count])
  }

  numbers.sort_u64s(edit keys)
  keys.reverse()
  size = keys.size + width
  var hosts = Hosts {
    numbers: keys.map(key => u32.wrap(key)),
    spaces: keys.map(key => i32(key >> 32)),
    xs: List.filled(size, 0),
    ys: List.filled(size, 0),
    lengths: List.filled(size, 0),
    pulls: List.filled(size, 0.0),
    pull_limits: List.filled(size, 0.0),
  }

  most_lifting = plan.weather.most_lifting()
  for rank, key in keys {
    mooring = plan.harbor.mooring(u32.wrap(key))
    load = swing.load(mooring, most_lifting)
    (hosts.xs[rank], hosts.ys[rank]) = (i32(mooring.anchor.x.units), i32(mooring.anchor.y.units))
    hosts.lengths[rank] = i32(mooring.boat.length.units)
    (hosts.pulls[rank], hosts.pull_limits[rank]) = (F32(load.pull), F32(lifting.pull_limit(load)))
  }

  hosts
}

pub type Berths { berths: List<Berth>, hosts: Hosts, shortest_boat: Meters }

pub fn Berths.new(plan: Plan) -> Berths {
  (sleekest, shortest_boat) = least_boats(plan.harbor)
  var berths = List.filled(plan.before.size, Berth {})
  berths.parallel_chunks(
    block_size,
    (start, edit part) => measure(edit part, start, plan, sleekest),
  )
  Berths { hosts: Hosts(plan, berths, shortest_boat), berths, shortest_boat }
}

// Whether one mooring's boat is clear of the other circles on another's line, if that reaches this
// far.
pub inline fn Berths.fits(self, from: Size, to: Size, length: Meters, reach: Meters) -> Bool {
  berth = @berths[to]
  length + max(reach - Meters.units(berth.least_reach), 0) < berth.space_for(from)
}

// A possible partner. Candidates sort by their distance, and then by their number.
pub type Candidate = u64

fn candidate(at: Size, apart: Meters) -> Candidate { (u64(u32(apart.units)) << 32) | u64(u32(at)) }

pub fn number_of(it: Candidate) -> Size { Int(it & 0xffff_ffff) }

// The distances that are over `beyond`, and at most `within`.
pub data Ring { beyond: Meters, within: Meters }

fn Ring.has(self, apart: Meters) -> Bool { @beyond < apart <= @within }

// This covers every neighbor.
pub fn Ring.first(plan: Plan) -> Ring {
  Ring { beyond: -1, within: plan.harbor.longest_swing() * 16 }
}

pub fn Ring.next(self) -> Ring { Ring { beyond: @within, within: @within * 3 } }

// Returns whether any may be farther out.
simd fn Berths.add_hosts(
  self,
  edit found: List<Candidate>,
  plan: Plan,
  at: Size,
  ring: Ring,
) -> Bool {
  (mooring, space, hosts) = (plan.harbor.mooring(at), @berths[at].space, @hosts)
  load = swing.load(mooring, plan.weather.most_lifting())
  (pull, pull_limit) = (F32(load.pull), F32(lifting.pull_limit(load)))
  (x, y) = (i32(mooring.anchor.x.units), i32(mooring.anchor.y.units))

  // The margins are far more than an F32 loses.
  (beyond, within) = (F32(ring.beyond.units), F32(ring.within.units))
  (least, most) = (0.999 * beyond * beyond.abs(), 1.001 * within * within)
  var farther: u64 = 0
  end = hosts.spaces.partition_point(it => it > mooring.boat.length.units)
  for from in 0..end by width {
    (xs, ys) = (hosts.xs[from..from + width], hosts.ys[from..from + width])
    lengths = hosts.lengths[from..from + width]
    (pulls, pull_limits) = (hosts.pulls[from..from + width], hosts.pull_limits[from..from + width])
    var squared = [F32(0.0); width]
    for k in 0..width {
      (east, north) = (F32(xs[k] -% x), F32(ys[k] -% y))
      squared[k] = east * east + north * north
    }

    suited = masks.bitmask_x16(k => {
      (lengths[k] < space)
        & (pulls[k] <= pull_limit)
        & (pull <= pull_limits[k])
        & (squared[k] >= least)
    })

    var left = u64(suited) & ((u64(1) << min(end - from, width)) - 1)
    is_near = u64(masks.bitmask_x16(k => squared[k] <= most))
    (left, farther) = (left & is_near, farther | (left & ~is_near))
    while left != 0 {
      host = from + masks.first_set_bit(left)
      left = masks.clear_first_set_bit(left)
      anchor = Point { x: Meters.units(hosts.xs[host]), y: Meters.units(hosts.ys[host]) }
      apart = discs.distance(mooring.anchor, anchor)
      if ring.has(apart) { found.push(candidate(hosts.numbers[host], apart)) }
      farther |= u64(apart > ring.within)
    }
  }

  farther != 0
}

// Returns the moorings in a ring around this one that might trade boats with it, and whether there
// may be more outside it. They're in any order. One may be there twice, and so may this one.
pub simd fn Berths.candidates(self, plan: Plan, at: Size, ring: Ring) -> (List<Candidate>, Bool) {
  (harbor, berth) = (plan.harbor, @berths[at])
  var found = List<Candidate>(), neighbors = List<Size>()
  if berth.next_space <= @shortest_boat.units { return (found, false) }
  has_space = berth.space > @shortest_boat.units
  has_more = has_space and @add_hosts(edit found, plan, at, ring)
  if ring.beyond >= 0 { return (found, has_more) }

  // This mooring has more space for one neighbor's boat, and some neighbors have more for its own.
  neighbors.push(berth.tightest)
  if has_space {
    around = Disc { center: harbor.mooring(at).anchor, radius: harbor.longest_swing() * 2 }
    var near = List<Meeting>()
    plan.grid.find_meetings(around, 0, edit near)
    for it in near {
      if @berths[it.number].tightest == at { neighbors.push(it.number) }
    }
  }

  for other in neighbors {
    (a, b) = (harbor.mooring(at), harbor.mooring(other))
    if @fits(at, other, a.boat.length, 0) and @fits(other, at, b.boat.length, 0) {
      found.push(candidate(other, discs.distance(a.anchor, b.anchor)))
    }
  }

  (found, has_more)
}
