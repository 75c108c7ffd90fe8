// Proposes that two boats trade moorings, for the conflicts that shorter lines can't clear.
import parallel
import sorted/numbers
import /src/catenary
import /src/conflicts { Conflict }
import /src/harbor { Harbor, Mooring }
import /src/lanes
import /src/lifting
import /src/plan { Plan, is_deep_enough }
import /src/swing
import ./berths { Berths, Candidate, Ring, number_of }

// The first batch fills the lanes once, and each after it is twice as large.
const first_batch_size = 16

// A search for one mooring's partner, which works outward a ring at a time. The ring's candidates
// are nearest first, and those before `next` have been screened.
type Search {
  at: Size,
  ring: Ring,
  candidates: List<Candidate>,
  next: Size = 0,
  is_last_ring: Bool,
}

fn Search.new(berths: Berths, plan: Plan, at: Size, ring: Ring) -> Search {
  var (candidates, has_more) = berths.candidates(plan, at, ring)
  numbers.sort_u64s(edit candidates)
  Search { at, ring, candidates, is_last_ring: not has_more }
}

// Returns the ring where the search goes on.
fn Search.rest(self) -> Ring? {
  if @next < @candidates.size { @ring } else if @is_last_ring { none } else { @ring.next() }
}

inline fn moved(harbor: Harbor, from: Size, to: Size) -> Mooring {
  Mooring { ..harbor.mooring(to), boat: harbor.mooring(from).boat }
}

// Keeps the candidates for which both boats float, fit their berths and leave the anchors at rest.
// Only the worst condition for each is solved, with a boat in each lane.
fn screen(berths: Berths, plan: Plan, at: Size, candidates: [Candidate]) -> List<Size> {
  (harbor, widest, most_lifting) = (plan.harbor, plan.weather.widest(), plan.weather.most_lifting())
  var others = List<Size>(), loads = List<catenary.Load>(), kept = List<Size>()
  for candidate in candidates {
    other = number_of(candidate)
    if other == at or plan.change_at(other) is not none { continue }
    (a, b) = (harbor.mooring(at), harbor.mooring(other))
    if not is_deep_enough(a, b, widest.tide) or not is_deep_enough(b, a, widest.tide) { continue }
    (here, there) = (moved(harbor, other, at), moved(harbor, at, other))
    if lifting.lifts(swing.load(there, most_lifting)) { continue }
    if lifting.lifts(swing.load(here, most_lifting)) { continue }
    others.push(other)
    loads.extend([swing.load(here, widest), swing.load(there, widest)])
  }

  reaches = lanes.reaches(loads)
  for rank, other in others {
    if berths.fits(other, at, harbor.mooring(other).boat.length, reaches[2 * rank].length)
        and berths.fits(at, other, harbor.mooring(at).boat.length, reaches[2 * rank + 1].length) {
      kept.push(other)
    }
  }

  kept
}

// Returns the next few partners that are worth proposing, or none if there are no more.
fn Search.next_partners(edit self, berths: Berths, plan: Plan) -> List<Size>? {
  loop {
    if @next == @candidates.size {
      self = Search(berths, plan, @at, try @rest())
      continue
    }

    batch = @candidates[@next..].first_items(@next + first_batch_size)
    partners = screen(berths, plan, @at, batch)
    @next += batch.size
    if not partners.is_empty() { return partners }
  }
}

// A shortlist has several partners if it can, since the earlier swaps often take the first few.
const min_shortlist = 6
const max_shortlist = 24

// A mooring's nearest partners in the harbor as it stands, and the ring where any others begin.
data Shortlist { at: Size, partners: List<u32>, rest: Ring? }

fn shortlist(berths: Berths, plan: Plan, at: Size) -> Shortlist? {
  if plan.change_at(at) is not none { return none }
  var search = Search(berths, plan, at, Ring.first(plan)), partners = List<u32>()
  while partners.size < min_shortlist and search.next_partners(berths, plan) is some(more) {
    for other in more {
      if partners.size == max_shortlist { return Shortlist { at, partners, rest: search.ring } }
      partners.push(u32(other))
    }
  }

  if partners.is_empty() { none } else { Shortlist { at, partners, rest: search.rest() } }
}

// Swaps a boat with the nearest one that will do, if there is one.
fn rehome(berths: Berths, edit plan: Plan, list: Shortlist) {
  claim identical(plan.harbor, old plan.harbor) and identical(plan.weather, old plan.weather)

  if list.partners.any(other => plan.swap(list.at, other)) { return }
  var search = Search(berths, plan, list.at, list.rest else return)
  while search.next_partners(berths, plan) is some(partners) {
    if partners.any(other => plan.swap(list.at, other)) { return }
  }
}

const movers_per_job = 64

fn moorings_in(pairs: [Conflict], harbor_size: Size) -> List<u32> {
  var is_listed = List.filled(harbor_size, false), found = List<u32>()
  for pair in pairs {
    for at in [pair.first, pair.second] {
      if not replace(edit is_listed[at], true) { found.push(at) }
    }
  }

  found
}

// Tries to clear each of these conflicts by moving one of its boats. A swap can only take partners
// away from the later ones, so their shortlists are all made first, on all cores.
pub fn propose(edit plan: Plan, pairs: [Conflict]) {
  claim identical(plan.harbor, old plan.harbor) and identical(plan.weather, old plan.weather)

  if pairs.is_empty() { return }
  (berths, movers) =
    parallel.both_complete(() => Berths(plan), () => moorings_in(pairs, plan.before.size))

  var untried = Map<Size, Shortlist>()
  for lists in take parallel.map(movers.chunks(movers_per_job).list(), job => {
    job.filter_map(at => shortlist(berths, plan, at))
  }) {
    for list in take lists { untried[list.at] = list }
  }

  for pair in pairs {
    for at in [pair.first, pair.second] {
      if not plan.clears(pair) and untried.swap_remove(at) is some(list) {
        rehome(berths, edit plan, list)
      }
    }
  }
}
