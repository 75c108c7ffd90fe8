// How a plan checks a new chain. It's the one change that can widen the circle of a boat that
// stays.
part of plan

// Widens the grid's range, if this mooring could swing farther than it allows for. It's at least
// doubled, so that the grid is only made again a few times.
pub fn Plan.make_room_for(edit self, mooring: Mooring) {
  claim mooring.longest_swing() <= @longest_swing
  claim identical(@before, old @before) and @after == old @after
  claim identical(@harbor, old @harbor) and identical(@weather, old @weather)

  if mooring.longest_swing() <= @longest_swing { return }
  @longest_swing = max(mooring.longest_swing(), @longest_swing * 2)
  @grid = conflicts.grid_of(@harbor, @before, @longest_swing)
}

// Another mooring, with or without its change.
data Neighbor { at: Size, stage: Stage }

// Returns the others whose widest circles meet that of a mooring's proposal, in the order of the
// input.
fn Plan.neighbors(self, at: Size, proposed: Mooring, swing: Swing) -> List<Neighbor> {
  proved require not numerics.hold() or swing.describes(proposed, @weather)
  proved require proposed.longest_swing() <= @longest_swing
  claim every it in result { it.at < @harbor.size and it.at != at }
  claim every other in 0..@harbor.size {
    if numerics.hold() and other != at { @is_covered(other, result, proposed) }
  }

  near = @circles_near(proposed, swing)
  var found = List<Neighbor>()
  for rank, it in near {
    invariant every neighbor in found { neighbor.at < @harbor.size and neighbor.at != at }
    invariant every done in near[..rank] {
      if numerics.hold() and done.number != at { @is_covered(done.number, found, proposed) }
    }

    proof if numerics.hold() {
      conflicts.swings_decide(
        swing,
        @swing(it.number, :before),
        proposed,
        @mooring(it.number, :before),
        @weather,
      )
      conflicts.swings_decide(
        swing,
        @swing(it.number, :after),
        proposed,
        @mooring(it.number, :after),
        @weather,
      )
    }

    if it.number == at { continue }
    gap = it.apart - swing.widest()
    if gap <= @before[it.number].widest() { found.push(Neighbor { at: it.number, stage: :before }) }
    if @change_at(it.number) is not none and gap <= @after[it.number].swing.widest() {
      found.push(Neighbor { at: it.number, stage: :after })
    }
  }

  found.sorted_by(it => it.at)
}

// Returns the first mooring that's in the way of a new chain, with or without its own change.
fn Plan.first_in_way(self, at: Size, proposed: Mooring, swing: Swing) -> Size? {
  proved require at < @harbor.size, proposed.longest_swing() <= @longest_swing
  proved require not numerics.hold() or swing.describes(proposed, @weather)
  claim if numerics.hold() and result is none { @fits(at, proposed) }

  neighbors = @neighbors(at, proposed, swing)
  others = neighbors.map(it => @mooring(it.at, it.stage))
  neighbors[try growth.first_in_way(others, @harbor.mooring(at), proposed, @weather)].at
}

pub type Fit =
  | fitted
  | blocked(by: Size)  // This is the first mooring that's in the way.
  | unsuitable         // The mooring has another change, or would be left a stub or lifting.

// Gives a mooring this chain, in place of any that was planned for it, if that's safe.
fn Plan.try_chain(edit self, at: Size, chain: Chain) -> Fit {
  proved require at < @before.size, @after[at].partner == at

  claim identical(@before, old @before)
  claim identical(@harbor, old @harbor) and identical(@weather, old @weather)
  claim if result is :fitted { @after[at].chain == chain } else { @after == old @after }
  claim every other, it in @after { other == at or it == (old @after)[other] }

  proposed = chain.fitted_to(@harbor.mooring(at))
  [solved] = swing.solve([proposed], @weather) else panic("there's one")
  if solved.is_lifted() or proposed.line.length() < proposed.least_line(@weather.tides.high()) {
    return :unsuitable
  }

  @make_room_for(proposed)
  if @first_in_way(at, proposed, solved) is some(other) { return :blocked(other) }
  outcome = Outcome { swing: solved, partner: u32(at), chain }
  prove identical(changed(outcome, at, @harbor), proposed)
  proof refit_keeps_boats_clear(self, at, outcome)
  proof refit_keeps_others_fitting(self, at, outcome)
  @most_growth = max(@most_growth, solved.widest() - @before[at].widest())
  @after[at] = outcome
  :fitted
}

// Replaces a mooring's whole chain, if it has no change yet and that's safe.
pub fn Plan.refit(edit self, at: Size, chain: Chain) -> Fit {
  require at < @before.size

  claim identical(@before, old @before)
  claim identical(@harbor, old @harbor) and identical(@weather, old @weather)
  claim if result is :fitted { @after[at].chain == chain } else { @after == old @after }

  if @change_at(at) is not none { return :unsuitable }
  @try_chain(at, chain)
}

// Whether a mooring has been left alone, or has had its new chain rounded up.
spec fn is_same_or_rounded(now: Outcome, was: Outcome) -> Bool {
  now == was or (was.chain is some(chain) and now.chain == chain.rounded_up())
}

// Rounds each new chain up to a whole meter, in the order of the input. More chain swings farther,
// so each is checked again, and keeps its length if a boat would then be in its way.
pub fn Plan.round_up_chains(edit self) {
  claim identical(@harbor, old @harbor) and identical(@weather, old @weather)
  claim every at, it in @after { is_same_or_rounded(it, (old @after)[at]) }

  for at in 0..@after.size {
    chain = @after[at].chain else continue
    rounded = chain.rounded_up()
    if rounded != chain { _ = @try_chain(at, rounded) }
  }
}
