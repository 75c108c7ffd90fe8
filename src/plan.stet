// The changes that are suggested for a harbor. The code in searches/ only proposes them, by
// shortcuts that needn't be trusted. A Plan solves each proposal for itself, in safety/, and
// refuses one that could do harm.
part promises, safety/cuts, safety/refits, safety/swaps, proofs/plan

import parallel
import ./chains { Chain }
import ./conflicts { Conflict, are_swings_of, is_each_once, is_grid_of, lists, swings_touch }
import ./discs { Disc, Grid, Meeting }
import ./growth
import ./harbor { Harbor, Level, Meters, Mooring, block_size }
import ./numerics
import ./rules {
  could_lift, could_touch, is_in_way, is_stub, is_too_short, may_move, radius_in, touch_in,
}
import ./swing { Swing }
import ./weather { Weather }

// In centimeters. A cut can take all of the longest rope, and go on into the longest chain.
pub type CutLength = i32 where 0 <= it <= 200_000

// A mooring with its change made. `partner` is the one that it swaps boats with, which is itself
// if it keeps its boat. `cut` is what comes off its line, and `chain` is what it's refitted with.
pub data Outcome { swing: Swing, partner: u32, cut: CutLength = 0, chain: Chain? = none }

// `before` is the harbor as it stands, and `after` is the harbor with every change made.
pub type Plan {
  pub readonly harbor: Harbor,
  pub readonly weather: Weather,
  pub readonly before: List<Swing>,
  pub readonly after: List<Outcome>,
  pub readonly grid: Grid,
  pub readonly most_growth: Meters = 0,  // No circle is wider after its change by more than this.
  longest_swing: Meters,  // The grid has the range for any two circles that are this wide.
}
  claim @before.size == @harbor.size and @after.size == @before.size
  claim are_swings_of(@before, @harbor, @weather) and is_grid_of(@grid, @harbor, @before)
  claim every at, it in @after {
    it.partner < @after.size and @after[it.partner].partner == at
  }
  claim every at, it in @after { is_safe(it, at, @harbor, @weather) }
  // A boat that stays swings no farther than it did, unless it has a new chain.
  claim every at, it in @after {
    it.partner != at or it.chain is not none or it.swing.widest() <= @before[at].widest()
  }
  claim @most_growth >= 0
  claim every at, it in @after { it.swing.widest() <= @before[at].widest() + @most_growth }
  claim moved_boats_are_clear(@after, @harbor, @weather)
  claim refits_fit(@after, @harbor, @weather)
  claim @longest_swing >= @harbor.longest_swing() and @grid.range() == @longest_swing * 2
  claim every at, it in @after {
    it.chain is none or changed(it, at, @harbor).longest_swing() <= @longest_swing
  }

// A mooring with its change made. It's only meant for an outcome that `is_safe`.
spec fn changed(it: Outcome, at: Int, harbor: Harbor) -> Mooring {
  opaque

  require 0 <= at < harbor.size

  present = harbor.mooring(at)
  if it.chain is some(chain) { return chain.fitted_to(present) }
  if it.partner >= harbor.size or it.cut > present.line.length().units { return present }
  Mooring {
    ..present,
    line: present.line.shortened(Meters.units(it.cut)),
    boat: harbor.mooring(it.partner).boat,
  }
}

// A mooring has one change at most, and its swing is that of the mooring with the change made. If
// it has one, its line is long enough and holds its anchor down, and its water is deep enough. A
// cut or a refit leaves more than a stub.
spec fn is_safe(it: Outcome, at: Int, harbor: Harbor, weather: Weather) -> Bool {
  0 <= at < harbor.size
    and it.partner < harbor.size
    and it.cut <= harbor.mooring(at).line.length().units
    and (it.cut == 0 or it.chain is none)
    and ((it.cut == 0 and it.chain is none)
      or (it.partner == at and not is_stub(changed(it, at, harbor), weather)))
    and may_move(harbor.mooring(it.partner), harbor.mooring(at), weather)
    and (not numerics.hold() or it.swing.describes(changed(it, at, harbor), weather))
    and ((it.partner == at and it.cut == 0 and it.chain is none)
      or (not it.swing.is_lifted() and not is_too_short(changed(it, at, harbor), weather)))
}

// A boat that moves is clear of every other, whether or not that one's change is made.
spec fn moved_boats_are_clear(after: [Outcome], harbor: Harbor, weather: Weather) -> Bool {
  after.size == harbor.size and every at, it in after {
    every other in 0..after.size {
      if numerics.hold() and it.partner != at and other != at {
        not could_touch(changed(it, at, harbor), changed(after[other], other, harbor), weather)
          and (other == it.partner
            or not could_touch(changed(it, at, harbor), harbor.mooring(other), weather))
      }
    }
  }
}

// Nobody is in the way of a refit, whether or not their own refit is made.
spec fn refits_fit(after: [Outcome], harbor: Harbor, weather: Weather) -> Bool {
  after.size == harbor.size and every at, it in after {
    every other in 0..after.size {
      if numerics.hold() and it.chain is not none and other != at {
        not is_in_way(harbor.mooring(other), harbor.mooring(at), changed(it, at, harbor), weather)
          and (after[other].chain is none
            or not is_in_way(
              changed(after[other], other, harbor),
              harbor.mooring(at),
              changed(it, at, harbor),
              weather,
            ))
      }
    }
  }
}

fn solve_all(harbor: Harbor, weather: Weather) -> List<Swing> {
  claim are_swings_of(result, harbor, weather)

  var swings = List.filled(harbor.size, Swing.unsolved())
  swings.parallel_chunks(block_size, (start, edit part) => {
    part.copy_from(
      swing.solve(List.filled_by(part.size, at => harbor.mooring(start + at)), weather)
    )
  })

  swings
}

// Returns a plan that changes nothing.
pub fn Plan.new(take harbor: Harbor, take weather: Weather) -> Plan {
  claim identical(result.harbor, harbor) and identical(result.weather, weather)

  (before, longest_swing) = (solve_all(harbor, weather), harbor.longest_swing())
  (grid, after) = parallel.both_complete(
    () => conflicts.grid_of(harbor, before, longest_swing),
    () => List.filled_by(before.size, at => Outcome { swing: before[at], partner: u32(at) }),
  )
  prove every at, it in after { identical(changed(it, at, harbor), harbor.mooring(at)) }

  Plan { harbor, weather, before, after, grid, longest_swing }
}

// Returns each pair of boats that could touch as the harbor stands, in the order of the input.
pub fn Plan.find_conflicts(self) -> List<Conflict> {
  claim is_each_once(result)
  claim every it in result { it.is_in(@harbor) }
  claim every b in 0..@harbor.size {
    every a in 0..b {
      if numerics.hold() {
        lists(result, a, b) == could_touch(@harbor.mooring(a), @harbor.mooring(b), @weather)
      }
    }
  }

  conflicts.find(@harbor, @before, @grid, @weather)
}

pub type Stage = before | after

pub inline fn Plan.swing(self, at: Size, stage: Stage) -> Swing {
  if stage is :before { @before[at] } else { @after[at].swing }
}

pub fn Plan.mooring(self, at: Size, stage: Stage) -> Mooring {
  require at < @harbor.size
  claim identical(
    result,
    if stage is :before { @harbor.mooring(at) } else { changed(@after[at], at, @harbor) },
  )

  present = @harbor.mooring(at)
  if stage is :before { return present }
  if @after[at].chain is some(chain) { return chain.fitted_to(present) }
  Mooring {
    ..present,
    line: present.line.shortened(Meters.units(@after[at].cut)),
    boat: @harbor.mooring(@after[at].partner).boat,
  }
}

// Whether a mooring is clear of another, whether or not that one's change is made.
spec fn Plan.is_clear_of(self, proposed: Mooring, other: Int) -> Bool {
  require 0 <= other < @harbor.size

  not could_touch(proposed, @harbor.mooring(other), @weather)
    and not could_touch(proposed, changed(@after[other], other, @harbor), @weather)
}

// Returns every mooring that a proposal could touch, with or without that one's change, and perhaps
// some others.
inline fn Plan.circles_near(self, proposed: Mooring, swing: Swing) -> List<Meeting> {
  proved require not numerics.hold() or swing.describes(proposed, @weather)
  proved require proposed.longest_swing() <= @longest_swing
  claim every it in result {
    it.number < @harbor.size
      and it.apart == discs.distance(proposed.anchor, @harbor.mooring(it.number).anchor)
  }

  claim every other in 0..@harbor.size {
    if numerics.hold() and not @is_clear_of(proposed, other) {
      result.any(it => it.number == other)
    }
  } by {
    search_is_wide_enough(self, proposed, swing, other, :before)
    search_is_wide_enough(self, proposed, swing, other, :after)
  }

  var near = List<Meeting>()
  around = Disc { center: proposed.anchor, radius: swing.widest() + @most_growth }
  @grid.find_meetings(around, 0, edit near)
  near
}

pub type Change = shorten(at: Size) | refit(at: Size) | swap(first: Size, second: Size)

// Returns the change that affects a mooring.
pub inline fn Plan.change_at(self, at: Size) -> Change? {
  claim if result is some(change) { @suggests(change) }

  partner: Size = @after[at].partner
  if partner != at { return :swap(min(at, partner), max(at, partner)) }
  if @after[at].chain is not none { return :refit(at) }
  if @after[at].cut == 0 { none } else { :shorten(at) }
}

// Whether a change is one of the plan's.
pub spec fn Plan.suggests(self, change: Change) -> Bool {
  match change {
    :shorten(at) => at < @after.size and @after[at].cut > 0
    :refit(at) => at < @after.size and @after[at].chain is not none
    :swap(first, second) => first < second < @after.size and @after[first].partner == second
  }
}

// The mooring that a change is listed under.
pub inline fn Change.first(self) -> Size {
  match self {
    :shorten(at) | :refit(at) | :swap(at, _) => at
  }
}

// Returns the change that's listed under a mooring.
pub inline fn Plan.suggestion_at(self, at: Size) -> Change? {
  claim every change: Change {
    (result == change) == (@suggests(change) and change.first() == at)
  }

  claim (result is not none)
    == (@after[at].cut != 0 or @after[at].chain is not none or @after[at].partner > at)

  if @after[at].partner < at { none } else { @change_at(at) }
}

// Whether a conflict's boats could touch, with each of its moorings at one of the stages.
spec fn Plan.remains(self, conflict: Conflict, first: Stage, second: Stage) -> Bool {
  conflict.is_in(@harbor)
    and could_touch(@mooring(conflict.first, first), @mooring(conflict.second, second), @weather)
}

inline fn Plan.could_touch(self, conflict: Conflict, first: Stage, second: Stage) -> Bool {
  claim if numerics.hold() and conflict.is_in(@harbor) {
    result == @remains(conflict, first, second)
  }

  (a, b) = (conflict.first, conflict.second)
  swings_touch(@swing(a, first), @swing(b, second), conflict.apart(), @weather, () => {
    (@mooring(a, first), @mooring(b, second))
  })
}

pub inline fn Plan.clears(self, conflict: Conflict) -> Bool {
  claim if numerics.hold() and conflict.is_in(@harbor) {
    result != @remains(conflict, :after, :after)
  }

  not @could_touch(conflict, :after, :after)
}

// The changes that it takes to clear a conflict.
pub type Remedy = one(Change) | either(Change, Change) | both(Change, Change)

// Whether a change is suggested, and clears a conflict with or without any change to the other
// boat.
spec fn Plan.is_enough(self, change: Change, conflict: Conflict) -> Bool {
  (first, second) = (@change_at(conflict.first), @change_at(conflict.second))
  (first == change
      and (second is none or second == change or not @remains(conflict, :after, :before)))
    or (second == change and (first is none or not @remains(conflict, :before, :after)))
}

spec fn Plan.is_remedy(self, remedy: Remedy, conflict: Conflict) -> Bool {
  match remedy {
    :one(change) => @is_enough(change, conflict)
    :either(a, b) => @is_enough(a, conflict) and @is_enough(b, conflict)
    :both(a, b) => @change_at(conflict.first) == a and @change_at(conflict.second) == b
  }
}

// Returns none if the conflict remains.
pub fn Plan.remedy(self, conflict: Conflict) -> Remedy? {
  claim if numerics.hold() and conflict.is_in(@harbor) {
    (result is none) == @remains(conflict, :after, :after)
  }

  claim if numerics.hold() and conflict.is_in(@harbor) and result is some(remedy) {
    @is_remedy(remedy, conflict)
  }

  if not @clears(conflict) { return none }
  match (@change_at(conflict.first), @change_at(conflict.second)) {
    (none, none) => panic("a conflict doesn't clear by itself")
    (some(only), none) | (none, some(only)) => :one(only)
    (some(first), some(second)) if first == second => :one(first)
    (some(first), some(second)) => {
      is_first_enough = not @could_touch(conflict, :after, :before)
      is_second_enough = not @could_touch(conflict, :before, :after)
      match (is_first_enough, is_second_enough) {
        (true, true) => :either(first, second)
        (true, false) => :one(first)
        (false, true) => :one(second)
        (false, false) => :both(first, second)
      }
    }
  }
}
