// The changes that are suggested for a harbor. The searches only propose them, by shortcuts that
// needn't be trusted. A Plan solves each proposal for itself, and refuses one that could do harm.
import parallel
import ./conflicts {
  Conflict, are_swings_of, is_each_once, is_grid_of, lists, surely_touch, touch_in_some_wind,
}
import ./harbor { Harbor, Meters, Mooring, block_size }
import ./numerics
import ./rules { could_touch }
import ./swing { Swing }
import ./weather { Weather }
import ./discs { Disc, Grid, Meeting }

// In centimeters. A cut can take all of the longest rope, and go on into the longest chain.
pub type CutLength = i32 where 0 <= it <= 200_000

// A mooring with its change made. `partner` is the one that it swaps boats with, which is itself
// if it keeps its boat, and `cut` is what comes off its line.
pub data Outcome { swing: Swing, partner: u32, cut: CutLength = 0 }

// `before` is the harbor as it stands, and `after` is the harbor with every change made.
pub type Plan {
  pub readonly harbor: Harbor,
  pub readonly weather: Weather,
  pub readonly before: List<Swing>,
  pub readonly after: List<Outcome>,
  pub readonly grid: Grid,
  most_growth: Meters = 0,  // No circle is wider after its change by more than this.
}
  claim @before.size == @harbor.size and @after.size == @before.size
  claim are_swings_of(@before, @harbor, @weather) and is_grid_of(@grid, @harbor, @before)
  claim every at, it in @after {
    it.partner < @after.size and @after[it.partner].partner == at
  }
  // A mooring that's changed holds its anchor down in every condition.
  claim every at, it in @after {
    (it.partner == at and it.cut == 0) or not it.swing.is_lifted()
  }
  // A boat that stays swings no farther than it did.
  claim every at, it in @after {
    it.partner != at or it.swing.widest() <= @before[at].widest()
  }

fn solve_all(harbor: Harbor, weather: Weather) -> List<Swing> {
  claim are_swings_of(result, harbor, weather)

  var swings = List.filled(harbor.size, Swing.unsolved())
  swings.parallel_chunks(block_size, (start, edit part) => {
    invariant every at in 0..min(start, harbor.size) {
      if numerics.hold() { swings[at].describes(harbor.mooring(at), weather) }
    }

    part.copy_from(
      swing.solve(List.filled_by(part.size, at => harbor.mooring(start + at)), weather)
    )
  })

  swings
}

// Returns a plan that changes nothing.
pub fn Plan.new(take harbor: Harbor, take weather: Weather) -> Plan {
  claim identical(result.harbor, harbor) and identical(result.weather, weather)

  before = solve_all(harbor, weather)
  (grid, after) = parallel.both_complete(
    () => conflicts.grid_of(harbor, before),
    () => List.filled_by(before.size, at => Outcome { swing: before[at], partner: u32(at) }),
  )
  Plan { harbor, weather, before, after, grid }
}

// Returns each pair of boats that could touch as the harbor stands, in the order of the input.
pub fn Plan.find_conflicts(self) -> List<Conflict> {
  claim is_each_once(result)
  claim every it in result { it.is_in(@harbor) }
  claim every b in 0..@harbor.size {
    every a in 0..b {
      if numerics.hold() {
        lists(result, a, b) == could_touch(@harbor.mooring(a), @harbor.mooring(b), @weather)
      }
    }
  }

  conflicts.find(@harbor, @before, @grid, @weather)
}

pub type Stage = before | after

pub inline fn Plan.swing(self, at: Size, stage: Stage) -> Swing {
  if stage is :before { @before[at] } else { @after[at].swing }
}

pub fn Plan.mooring(self, at: Size, stage: Stage) -> Mooring {
  present = @harbor.mooring(at)
  if stage is :before { return present }
  Mooring {
    ..present,
    line: present.line.shortened(Meters.units(@after[at].cut)),
    boat: @harbor.mooring(@after[at].partner).boat,
  }
}

// Takes these centimeters off each mooring's line, apart from any that has another change, or whose
// anchor would then lift. A shorter line reaches less far in every condition, as swing.stet says.
pub fn Plan.shorten(edit self, cuts: [CutLength]) {
  require cuts.size == @after.size

  claim identical(@before, old @before)

  (harbor, weather) = (@harbor, @weather)
  @after.parallel_chunks(block_size, (start, edit part) => {
    var places = List<Size>(), proposals = List<Mooring>()
    for at, outcome in part {
      if cuts[start + at] == 0 or outcome.cut != 0 or outcome.partner != start + at { continue }
      (present, cut) = (harbor.mooring(start + at), Meters.units(cuts[start + at]))
      if cut > present.line.length() { continue }
      places.push(at)
      proposals.push(Mooring { ..present, line: present.line.shortened(cut) })
    }

    for rank, proposed in swing.solve(proposals, weather) {
      edit outcome = part[places[rank]]
      if proposed.is_lifted() or proposed.widest() > outcome.swing.widest() { continue }
      (outcome.swing, outcome.cut) = (proposed, cuts[start + places[rank]])
    }
  })
}

// A boat may move to a mooring where it always floats, or to one that's no shallower than its own.
pub inline fn is_deep_enough(from: Mooring, to: Mooring, low_tide: Meters) -> Bool {
  to.depth >= from.depth or to.depth + low_tide > from.boat.draft
}

// Whether a mooring with this swing is clear of every other but a and b, whether or not that one's
// change is made.
simd fn Plan.is_clear_of_others(self, proposed: Mooring, swing: Swing, a: Size, b: Size) -> Bool {
  var near = List<Meeting>()
  around = Disc { center: proposed.anchor, radius: swing.widest() + @most_growth }
  @grid.find_meetings(around, 0, edit near)
  for it in near {
    if it.number == a or it.number == b { continue }
    for stage in Stage.all {
      do_touch = surely_touch(swing, @swing(it.number, stage), it.apart)
        else touch_in_some_wind(proposed, @mooring(it.number, stage), @weather)
      if do_touch { return false }
    }
  }

  true
}

// Has two boats trade moorings, if both then float, touch nobody, and leave their anchors at rest.
pub fn Plan.swap(edit self, a: Size, b: Size) -> Bool {
  require a < @before.size, b < @before.size

  claim identical(@before, old @before)

  // A boat that moves is clear of every other, whether or not that one's change is made.
  tested claim not result or [a, b].all(moved => {
    every other in 0..@before.size {
      other == moved or Stage.all.all(stage => {
        (stage is :before and (other == a or other == b))
          or not touch_in_some_wind(@mooring(moved, :after), @mooring(other, stage), @weather)
      })
    }
  })

  if a == b or @change_at(a) is not none or @change_at(b) is not none { return false }
  (first, second, low_tide) = (@harbor.mooring(a), @harbor.mooring(b), @weather.tides.low())
  if not is_deep_enough(first, second, low_tide) or not is_deep_enough(second, first, low_tide) {
    return false
  }

  (at_a, at_b) = (Mooring { ..first, boat: second.boat }, Mooring { ..second, boat: first.boat })
  [swing_a, swing_b] = swing.solve([at_a, at_b], @weather) else panic("there are two")
  if swing_a.is_lifted() or swing_b.is_lifted() { return false }
  do_touch = surely_touch(swing_a, swing_b, discs.distance(first.anchor, second.anchor))
    else touch_in_some_wind(at_a, at_b, @weather)
  if do_touch
      or not @is_clear_of_others(at_a, swing_a, a, b)
      or not @is_clear_of_others(at_b, swing_b, a, b) {
    return false
  }

  @after[a] = Outcome { swing: swing_a, partner: u32(b) }
  @after[b] = Outcome { swing: swing_b, partner: u32(a) }
  growth = max(swing_a.widest() - @before[a].widest(), swing_b.widest() - @before[b].widest())
  @most_growth = max(@most_growth, growth)
  true
}

pub type Change = shorten(at: Size) | swap(first: Size, second: Size)

// Returns the change that affects a mooring.
pub inline fn Plan.change_at(self, at: Size) -> Change? {
  partner: Size = @after[at].partner
  if partner != at { return :swap(min(at, partner), max(at, partner)) }
  if @after[at].cut == 0 { none } else { :shorten(at) }
}

// Returns each change once, in the order of the moorings.
pub fn Plan.changes(self) -> List<Change> {
  var changes = List<Change>()
  for at, outcome in @after {
    if at <= outcome.partner and @change_at(at) is some(change) { changes.push(change) }
  }

  changes
}

inline fn Plan.could_touch(self, conflict: Conflict, first: Stage, second: Stage) -> Bool {
  (a, b) = (conflict.first, conflict.second)
  surely_touch(@swing(a, first), @swing(b, second), conflict.apart())
    else touch_in_some_wind(@mooring(a, first), @mooring(b, second), @weather)
}

pub inline fn Plan.clears(self, conflict: Conflict) -> Bool {
  not @could_touch(conflict, :after, :after)
}

// The changes that it takes to clear a conflict.
pub type Remedy = one(Change) | either(Change, Change) | both(Change, Change)

// Returns none if the conflict remains.
pub fn Plan.remedy(self, conflict: Conflict) -> Remedy? {
  if not @clears(conflict) { return none }
  match (@change_at(conflict.first), @change_at(conflict.second)) {
    (none, none) => panic("a conflict doesn't clear by itself")
    (some(only), none) | (none, some(only)) => :one(only)
    (some(first), some(second)) if first == second => :one(first)
    (some(first), some(second)) => {
      is_first_enough = not @could_touch(conflict, :after, :before)
      is_second_enough = not @could_touch(conflict, :before, :after)
      match (is_first_enough, is_second_enough) {
        (true, true) => :either(first, second)
        (true, false) => :one(first)
        (false, true) => :one(second)
        (false, false) => :both(first, second)
      }
    }
  }
}
