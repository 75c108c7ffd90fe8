// Proposes that two boats trade moorings, for the conflicts that shorter lines can't clear.
import parallel
import sorted/numbers
import ./berths { Berths, Candidate, Ring, number_of }
import ./conflicts { Conflict }
import ./harbor { Harbor, Mooring }
import ./lanes
import ./lifting
import ./plan { Plan, is_deep_enough }
import ./swing
import ./catenary

// The first batch fills the lanes once, and each after it is twice as large.
const first_batch_size = 16

// A search for one mooring's partner, which works outward a ring at a time. The present ring's
// candidates are nearest first, and those before `next` have been screened.
type Search { at: Size, next_ring: Ring?, candidates: List<Candidate> = [], next: Size = 0 }

fn Search.new(plan: Plan, at: Size) -> Search { Search { at, next_ring: Ring.first(plan) } }

fn Search.is_over(self) -> Bool { @next == @candidates.size and @next_ring is none }

fn Search.widen(edit self, berths: Berths, plan: Plan, ring: Ring) {
  (candidates, has_more) = berths.candidates(plan, @at, ring)
  (@candidates, @next, @next_ring) = (candidates, 0, if has_more { ring.next() } else { none })
  numbers.sort_u64s(edit @candidates)
}

inline fn moved(harbor: Harbor, from: Size, to: Size) -> Mooring {
  Mooring { ..harbor.mooring(to), boat: harbor.mooring(from).boat }
}

// Keeps the candidates for which both boats float, fit their berths and leave the anchors at rest.
// Only the worst condition for each is solved, with a boat in each lane.
fn screen(berths: Berths, plan: Plan, at: Size, candidates: [Candidate]) -> List<Size> {
  (harbor, widest, most_lifting) = (plan.harbor, plan.weather.widest(), plan.weather.most_lifting())
  var others = List<Size>(), loads = List<catenary.Load>(), kept = List<Size>()
  for candidate in candidates {
    other = number_of(candidate)
    if other == at or plan.change_at(other) is not none { continue }
    (a, b) = (harbor.mooring(at), harbor.mooring(other))
    if not is_deep_enough(a, b, widest.tide) or not is_deep_enough(b, a, widest.tide) { continue }
    (here, there) = (moved(harbor, other, at), moved(harbor, at, other))
    if lifting.lifts(swing.load(there, most_lifting)) { continue }
    if lifting.lifts(swing.load(here, most_lifting)) { continue }
    others.push(other)
    loads.extend([swing.load(here, widest), swing.load(there, widest)])
  }

  reaches = lanes.reaches(loads)
  for rank, other in others {
    if berths.fits(other, at, harbor.mooring(other).boat.length, reaches[2 * rank].length)
        and berths.fits(at, other, harbor.mooring(at).boat.length, reaches[2 * rank + 1].length) {
      kept.push(other)
    }
  }

  kept
}

// Returns the next few partners that are worth proposing, or none if there are no more.
fn Search.next_partners(edit self, berths: Berths, plan: Plan) -> List<Size>? {
  while not @is_over() {
    if @next == @candidates.size and @next_ring is some(ring) {
      @widen(berths, plan, ring)
      continue
    }

    batch = @candidates[@next..].first_items(@next + first_batch_size)
    partners = screen(berths, plan, @at, batch)
    @next += batch.size
    if not partners.is_empty() { return partners }
  }

  none
}

const shortlist_size = 16

// A mooring's nearest partners in the harbor as it stands, and whether it may have more.
data Shortlist { at: Size, partners: List<Size>, has_more: Bool }

fn shortlist(berths: Berths, plan: Plan, at: Size) -> Shortlist? {
  var search = Search(plan, at)
  var partners = try search.next_partners(berths, plan)

  // The earlier swaps often take the first few.
  while partners.size < 4 and search.next_partners(berths, plan) is some(more) {
    partners.append(more)
  }

  has_more = partners.size > shortlist_size or not search.is_over()
  Shortlist { at, partners: partners.first_items(shortlist_size).list(), has_more }
}

// Swaps a boat with the nearest one that will do, if there is one.
fn rehome(berths: Berths, edit plan: Plan, list: Shortlist) {
  if list.partners.any(other => plan.swap(list.at, other)) or not list.has_more { return }
  var search = Search(plan, list.at)
  while search.next_partners(berths, plan) is some(partners) {
    if partners.any(other => plan.swap(list.at, other)) { return }
  }
}

const movers_per_job = 64

fn moorings_in(pairs: [Conflict], harbor_size: Size) -> List<u32> {
  var is_listed = List.filled(harbor_size, false), found = List<u32>()
  for pair in pairs {
    for at in [pair.first, pair.second] {
      if not replace(edit is_listed[at], true) { found.push(at) }
    }
  }

  found
}

// Tries to clear each of these conflicts by moving one of its boats. A swap can only take partners
// away from the later ones, so their shortlists are all made first, on all cores.
pub fn propose(edit plan: Plan, pairs: [Conflict]) {
  if pairs.is_empty() { return }
  (berths, movers) =
    parallel.both_complete(() => Berths(plan), () => moorings_in(pairs, plan.before.size))

  var untried = Map<Size, Shortlist>()
  for lists in take parallel.map(movers.chunks(movers_per_job).list(), job => {
    job.filter_map(at => shortlist(berths, plan, at))
  }) {
    for list in take lists { untried[list.at] = list }
  }

  for pair in pairs {
    for at in [pair.first, pair.second] {
      if not plan.clears(pair) and untried.swap_remove(at) is some(list) {
        rehome(berths, edit plan, list)
      }
    }
  }
}
