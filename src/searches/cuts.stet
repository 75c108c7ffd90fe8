// Proposes shorter lines.
import /src/catenary { Load }
import /src/conflicts { Conflict }
import /src/harbor { Meters, block_size }
import /src/lanes
import /src/lifting
import /src/plan { CutLength, Plan, cut_limit }
import /src/swing { Swing }
import /src/weather { Condition }

const step: Meters = 0.1

inline fn cut(load: Load, steps: Size) -> Load {
  Load { ..load, line: load.line.shortened(step * steps) }
}

// A number of steps off a line, and its boat's greatest radius after that, in centimeters.
data Cut { steps: u16, radius: i32 }

fn Cut.new(steps: Size, radius: Meters) -> Cut {
  Cut { steps: u16(steps), radius: i32(radius.units) }
}

fn uncut(present: Swing) -> Cut {
  Cut(0, if present.is_lifted() { present.widest() } else { present.radius() })
}

// Returns the most steps that come to no more than `limit`, and leave a resting anchor at rest.
fn most_steps(load: Load, limit: Meters) -> Size {
  last = limit.units / step.units
  var steps = (lifting.spare_length(load) / F64(step)).to_int_clamped(0, last)
  while steps < last and not lifting.lifts(cut(load, steps + 1)) { steps += 1 }
  while steps > 0 and lifting.lifts(cut(load, steps)) { steps -= 1 }
  steps
}

// How far the moorings that are in conflict could be drawn in. One that has a refit isn't cut, and
// counts with that made.
pub type Cuts { deepest: List<Cut> }

pub fn Cuts.new(plan: Plan, is_in_conflict: [Bool]) -> Cuts {
  (widest, most_lifting) = (plan.weather.widest(), plan.weather.most_lifting())
  var deepest = List.filled(plan.before.size, Cut { steps: 0, radius: 0 })
  deepest.parallel_chunks(block_size, (start, edit part) => {
    var places = List<Size>(), loads = List<Load>()
    for at, edit it in part {
      it = uncut(plan.swing(start + at, :after))
      if not is_in_conflict[start + at] or plan.before[start + at].is_lifted() { continue }
      mooring = plan.harbor.mooring(start + at)
      limit = cut_limit(mooring, most_lifting.tide)
      it.steps = u16(most_steps(swing.load(mooring, most_lifting), limit))
      places.push(at)
      loads.push(cut(swing.load(mooring, widest), it.steps))
    }

    for rank, reach in lanes.reaches(loads) {
      at = places[rank]
      part[at] = Cut(part[at].steps, reach.length + plan.harbor.mooring(start + at).boat.length)
    }
  })

  Cuts { deepest }
}

// Whether the deepest safe cuts to both lines would clear a conflict.
pub inline fn Cuts.can_clear(self, pair: Conflict) -> Bool {
  Int(@deepest[pair.first].radius) + @deepest[pair.second].radius < pair.apart().units
}

// Looks for the least cut that brings a mooring's radius under `room`. It's deeper than
// `too_little`, and no deeper than `enough`.
data Search { at: u32, room: i32, too_little: Cut, enough: Cut }

fn Search.is_over(self) -> Bool { @too_little.steps + 1 == @enough.steps }

// The radius falls almost in proportion to the cut, so two or three rounds usually settle it.
// Where they don't, the rest bisect.
fn Search.next_steps(self, round: Int) -> Size {
  (low, high) = (Int(@too_little.steps), Int(@enough.steps))
  if round >= 4 { return (low + high) / 2 }
  excess = Int(@too_little.radius) - @room
  guess = low + 1 + excess * (high - low) / (Int(@too_little.radius) - @enough.radius)
  min(guess, high - 1)
}

// Runs searches side by side, so that they fill the lanes.
fn finish(edit searches: [Search], plan: Plan, widest: Condition) {
  var open = List.filled_by(searches.size, at => at), round = 0
  loop {
    open.retain(at => not searches[at].is_over())
    if open.is_empty() { return }
    reaches = lanes.reaches(open.map(at => {
      cut(swing.load(plan.harbor.mooring(searches[at].at), widest), searches[at].next_steps(round))
    }))

    for rank, at in open {
      edit search = searches[at]
      radius = reaches[rank].length + plan.harbor.mooring(search.at).boat.length
      tried = Cut(search.next_steps(round), radius)
      if tried.radius < search.room { search.enough = tried } else { search.too_little = tried }
    }

    round += 1
  }
}

const searches_per_job = 64
const unlimited = i32.max_value()

// A mooring's turn comes when it has no more neighbors to wait for. `room` is what they've left
// it, and `followers` starts a chain of the conflicts in which it goes first.
data Turn { room: i32 = unlimited, waiting_for: u32 = 0, followers: Link = 0 }

// One more than a conflict's position, or 0 at the end of a chain.
type Link = u32

type Queue { turns: List<Turn>, links: List<Link>, ready: List<u32> }

fn Cuts.queue(self, plan: Plan, pairs: [Conflict]) -> Queue {
  var turns = List.filled(plan.before.size, Turn {}), links = List.filled(pairs.size, Link(0))
  for at, pair in pairs {
    if plan.clears(pair) or not @can_clear(pair) { continue }
    is_in_order = @deepest[pair.first].steps <= @deepest[pair.second].steps
    leader = if is_in_order { pair.first } else { pair.second }
    follower = pair.other_than(leader)
    turns[follower].waiting_for += 1
    edit turn = turns[leader]
    turn.room = min(turn.room, i32(pair.apart().units) - @deepest[follower].radius)
    links[at] = replace(edit turn.followers, u32(at + 1))
  }

  var ready = List<u32>()
  for at, turn in turns {
    if (turn.waiting_for == 0) & (turn.followers != 0) { ready.push(u32(at)) }
  }

  Queue { turns, links, ready }
}

// Tells a mooring's followers what its radius has become.
fn Queue.settle(edit self, at: u32, radius: i32, pairs: [Conflict]) {
  var link = @turns[at].followers
  while link != 0 {
    pair = pairs[link - 1]
    follower = pair.other_than(at)
    edit turn = @turns[follower]
    turn.room = min(turn.room, i32(pair.apart().units) - radius)
    turn.waiting_for -= 1
    if turn.waiting_for == 0 { @ready.push(follower) }
    link = @links[link - 1]
  }
}

// Clears each of these conflicts that remains, if cuts can. It starts from the deepest safe cuts,
// and gives each line back all that its neighbors allow. The lines that have least to spare go
// first, so they're the likeliest to be left alone. That order only matters between neighbors, so
// all of the moorings whose turns have come are searched together.
pub fn Cuts.propose(self, edit plan: Plan, pairs: [Conflict]) {
  claim identical(plan.harbor, old plan.harbor) and identical(plan.weather, old plan.weather)

  var queue = @queue(plan, pairs), lengths = List.filled(plan.before.size, CutLength(0))
  var searches = List<Search>()
  widest = plan.weather.widest()
  while not queue.ready.is_empty() {
    searches.clear()
    while queue.ready.pop() is some(at) {
      (room, present) = (queue.turns[at].room, uncut(plan.swing(at, :after)))
      if present.radius < room {
        queue.settle(at, present.radius, pairs)
      } else {
        searches.push(Search { at, room, too_little: present, enough: @deepest[at] })
      }
    }

    searches.parallel_chunks(searches_per_job, (_, edit part) => finish(edit part, plan, widest))
    for search in searches {
      lengths[search.at] = i32(search.enough.steps * step.units)
      queue.settle(search.at, search.enough.radius, pairs)
    }
  }

  // If the plan refuses one, its conflicts are reported as remaining.
  plan.shorten(lengths)
}
