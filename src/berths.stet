// What each mooring could offer another boat, and which moorings could take a given one. These are
// quick tests that let through some boats that won't fit, but turn away none that will.
import masks
import ./discs { Disc }
import ./harbor { Boat, Harbor, Meters, Mooring, Point, block_size }
import ./lanes
import ./lifting
import ./plan { Plan }
import ./swing

// A boat has to be shorter than `space` to fit. That's the gap to the nearest circle, which is
// `tightest`'s, less the least that the line can reach. `next_space` goes by the next nearest, for
// when it's `tightest`'s own boat that is moving. These are in centimeters.
type Berth { least_reach: i32 = 0, space: i32 = 0, tightest: u32 = 0, next_space: i32 = 0 }

inline fn Berth.add_neighbor(edit self, neighbor: Size, gap: Meters) {
  space = i32(gap.units) - @least_reach
  @tightest = if space < @space { u32(neighbor) } else { @tightest }
  (@space, @next_space) = (min(@space, space), min(@next_space, max(@space, space)))
}

inline fn Berth.space_for(self, partner: Size) -> Meters {
  Meters.units(if @tightest == partner { @next_space } else { @space })
}

simd fn measure(edit berths: [Berth], start: Size, plan: Plan, sleekest: Boat) {
  (harbor, widest) = (plan.harbor, plan.weather.widest())
  reaches = lanes.reaches(List.filled_by(berths.size, at => {
    swing.load(Mooring { ..harbor.mooring(start + at), boat: sleekest }, widest)
  }))

  for at in 0..berths.size {
    // No boat could swing beyond this, so only the circles that meet it count.
    mooring = harbor.mooring(start + at)
    limit = Disc { center: mooring.anchor, radius: mooring.line.length() + harbor.longest_boat }
    ample = i32(limit.radius.units + 1)
    var berth = Berth {
      least_reach: i32(reaches[at].length.units),
      space: ample,
      tightest: u32(start + at),
      next_space: ample,
    }

    number = u32(start + at)
    plan.grid.each_meeting(
      limit,
      other => other != number,
      (other, radius, apart) => { berth.add_neighbor(other, apart - radius) },
    )

    berths[at] = berth
  }
}

// Returns the boat with the least windage, and the shortest boat's length.
fn least_boats(harbor: Harbor) -> (Boat, Meters) {
  var sleekest = harbor.mooring(0).boat
  var least_windage = swing.windage(sleekest), shortest: Meters = sleekest.length
  for at in 1..harbor.size {
    boat = harbor.mooring(at).boat
    shortest = min(shortest, boat.length)
    if swing.windage(boat) < least_windage {
      (sleekest, least_windage) = (boat, swing.windage(boat))
    }
  }

  (sleekest, shortest)
}

// The hosts that are tested at once.
const width = 16

// The moorings that have space for some boat, with the most space first. Each has its own boat's
// length and greatest pull, and a pull that its anchor surely can't hold. Those end in padding.
type Hosts {
  numbers: List<u32>,
  anchors: List<(i32, i32)> = [],
  lengths: List<i32> = [],
  pulls: List<F32> = [],
  pull_limits: List<F32> = [],
}

pub type Berths { berths: List<Berth>, hosts: Hosts, shortest_boat: Meters }

pub fn Berths.new(plan: Plan) -> Berths {
  (sleekest, shortest_boat) = least_boats(plan.harbor)
  var berths = List.filled(plan.before.size, Berth {}), hosts = Hosts { numbers: [] }
  berths.parallel_chunks(
    block_size,
    (start, edit part) => measure(edit part, start, plan, sleekest),
  )
  for at, berth in berths {
    if berth.space > shortest_boat.units { hosts.numbers.push(u32(at)) }
  }

  hosts.numbers.sort_by_int(at => -Int(berths[at].space))
  most_lifting = plan.weather.most_lifting()
  for at in hosts.numbers {
    mooring = plan.harbor.mooring(at)
    load = swing.load(mooring, most_lifting)
    hosts.anchors.push((i32(mooring.anchor.x.units), i32(mooring.anchor.y.units)))
    hosts.lengths.push(i32(mooring.boat.length.units))
    hosts.pulls.push(F32(load.pull))
    hosts.pull_limits.push(F32(lifting.pull_limit(load)))
  }

  hosts.lengths.grow_by(width, 0)
  hosts.pulls.grow_by(width, 0.0)
  hosts.pull_limits.grow_by(width, 0.0)
  Berths { berths, hosts, shortest_boat }
}

// Whether one mooring's boat is clear of the other circles on another's line, if that reaches this
// far.
pub inline fn Berths.fits(self, from: Size, to: Size, length: Meters, reach: Meters) -> Bool {
  berth = @berths[to]
  length + max(reach - Meters.units(berth.least_reach), 0) < berth.space_for(from)
}

// A possible partner. Candidates sort by their distance, and then by their number.
pub type Candidate = u64

fn candidate(at: Size, apart: Meters) -> Candidate { (u64(u32(apart.units)) << 32) | u64(u32(at)) }

pub fn number_of(it: Candidate) -> Size { Int(it & 0xffff_ffff) }

simd fn Berths.add_hosts(self, edit found: List<Candidate>, plan: Plan, at: Size) {
  (mooring, space, hosts) = (plan.harbor.mooring(at), @berths[at].space, @hosts)
  load = swing.load(mooring, plan.weather.most_lifting())
  (pull, pull_limit) = (F32(load.pull), F32(lifting.pull_limit(load)))
  end = hosts.numbers.partition_point(it => @berths[it].space > mooring.boat.length.units)
  for from in 0..end by width {
    lengths = hosts.lengths[from..from + width]
    (pulls, pull_limits) = (hosts.pulls[from..from + width], hosts.pull_limits[from..from + width])
    suited = masks.bitmask_x16(k => {
      (lengths[k] < space) & (pulls[k] <= pull_limit) & (pull <= pull_limits[k])
    })

    var left = u64(suited) & ((u64(1) << min(end - from, width)) - 1)
    while left != 0 {
      host = from + masks.first_set_bit(left)
      left = masks.clear_first_set_bit(left)
      (x, y) = hosts.anchors[host]
      apart = discs.distance(mooring.anchor, Point { x: Meters.units(x), y: Meters.units(y) })
      found.push(candidate(hosts.numbers[host], apart))
    }
  }
}

// Returns the moorings that might trade boats with this one, in any order. One may be there twice,
// and so may the mooring itself.
pub simd fn Berths.candidates(self, plan: Plan, at: Size) -> List<Candidate> {
  (harbor, berth) = (plan.harbor, @berths[at])
  var found = List<Candidate>(), neighbors = List<Size>()

  // A neighbor may have more space for this boat than for others, and this mooring for its boat.
  if berth.next_space <= @shortest_boat.units { return found }
  neighbors.push(berth.tightest)
  if berth.space > @shortest_boat.units {
    @add_hosts(edit found, plan, at)
    around = Disc { center: harbor.mooring(at).anchor, radius: harbor.longest_swing() * 2 }
    plan.grid.each_meeting(
      around,
      _ => true,
      (other, _, _) => {
        if @berths[other].tightest == at { neighbors.push(other) }
      },
    )
  }

  for other in neighbors {
    (a, b) = (harbor.mooring(at), harbor.mooring(other))
    if @fits(at, other, a.boat.length, 0) and @fits(other, at, b.boat.length, 0) {
      found.push(candidate(other, discs.distance(a.anchor, b.anchor)))
    }
  }

  found
}
