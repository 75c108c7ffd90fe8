// Proposes that two boats trade moorings, for the conflicts that shorter lines can't clear.
import ./conflicts { Conflict }
import ./lifting
import ./discs { Disc }
import ./harbor { Meters, Mooring }
import ./lanes
import ./plan { Plan }
import ./swing
import ./weather { Weather }

// What a mooring can offer another boat. A boat has to be shorter than `space` to fit. That's the
// gap to the nearest circle, which is `tightest`'s, less the least that the line can reach.
// `next_space` goes by the next nearest, for when it's `tightest`'s own boat that is moving.
type Berth { least_reach: Meters, space: Meters, tightest: Size?, next_space: Meters }

fn Berth.add_neighbor(edit self, neighbor: Size, gap: Meters) {
  space = gap - @least_reach
  if space < @space {
    (@space, @tightest, @next_space) = (space, neighbor, @space)
  } else {
    @next_space = min(@next_space, space)
  }
}

fn Berth.space_for(self, partner: Size) -> Meters {
  if @tightest == partner { @next_space } else { @space }
}

fn measure_berths(plan: Plan) -> List<Berth> {
  (moorings, swings, widest) = (plan.harbor.moorings(), plan.before, plan.weather.widest())
  boats = moorings.map(it => it.boat)
  sleekest = boats.min_by(boat => swing.windage(boat)) else return []
  longest = boats.map(boat => boat.length).max() else return []

  // No boat could swing beyond these on any mooring, so only the circles that meet them count.
  limits = moorings.map(it => Disc { center: it.anchor, radius: it.line.length() + longest })
  reaches = lanes.reaches(moorings.map(it => swing.load(Mooring { ..it, boat: sleekest }, widest)))
  var berths = List.filled_by(swings.size, at => {
    ample = limits[at].radius + 1
    Berth { least_reach: reaches[at].length, space: ample, tightest: none, next_space: ample }
  })

  for at, edit berth in berths {
    plan.grid.each_meeting(limits[at], (other, radius, apart) => {
      if other != at { berth.add_neighbor(other, apart - radius) }
    })
  }

  berths
}

// One half of a swap: the boat from one mooring goes to another.
type Move { from: Size, to: Size }

type Search { weather: Weather, berths: List<Berth>, boat_lengths: List<Meters> }

fn Search.may_fit(self, move: Move) -> Bool {
  @boat_lengths[move.from] < @berths[move.to].space_for(move.from)
}

// Keeps the partners for which a move fits its berth and leaves the anchor at rest. Only the worst
// condition for each is solved, with a partner in each lane.
fn Search.screen(
  self,
  plan: Plan,
  take partners: List<Size>,
  move_for: fn(Size) -> Move,
) -> List<Size> {
  for condition in [@weather.most_lifting(), @weather.widest()] {
    moves = partners.map(partner => move_for(partner))
    loads = moves.map(move => {
      boat = plan.harbor.mooring(move.from).boat
      swing.load(Mooring { ..plan.harbor.mooring(move.to), boat }, condition)
    })

    reaches = lanes.reaches(loads)
    var kept = List<Size>()
    for at, move in moves {
      berth = @berths[move.to]
      needed = reaches[at].length - berth.least_reach + @boat_lengths[move.from]
      if not lifting.lifts(loads[at]) and needed < berth.space_for(move.from) {
        kept.push(partners[at])
      }
    }

    partners = kept
  }

  partners
}

// Swaps a boat with the nearest one that will do, if there is one.
fn Search.rehome(self, edit plan: Plan, at: Size) {
  var partners = List<Size>()
  for other in 0..@berths.size {
    if @may_fit(Move { from: at, to: other })
        and @may_fit(Move { from: other, to: at })
        and plan.change_at(other) is none {
      partners.push(other)
    }
  }

  partners = @screen(plan, partners, other => Move { from: other, to: at })
  partners = @screen(plan, partners, other => Move { from: at, to: other })
  anchor = plan.harbor.mooring(at).anchor
  partners.sort_by_int(other => discs.distance(anchor, plan.harbor.mooring(other).anchor).units)
  for other in partners {
    if plan.swap(at, other) { return }
  }
}

// Tries to clear each of these conflicts by moving one of its boats.
pub fn propose(edit plan: Plan, pairs: [Conflict]) {
  if pairs.is_empty() { return }
  boat_lengths = plan.harbor.moorings().map(it => Meters(it.boat.length))
  search = Search { weather: plan.weather, berths: measure_berths(plan), boat_lengths }
  var tried = Set<Size>()
  for pair in pairs {
    for at in [pair.first, pair.second] {
      if tried.has(at) or plan.clears(pair) { continue }
      tried.add(at)
      search.rehome(edit plan, at)
    }
  }
}
