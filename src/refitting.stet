// How a plan checks a new chain. It's the one change that can widen the circle of a boat that
// stays.
part of plan

// Widens the grid's range, if this mooring could swing farther than it allows for. It's at least
// doubled, so that the grid is only made again a few times.
pub fn Plan.make_room_for(edit self, mooring: Mooring) {
  if mooring.longest_swing() <= @longest_swing { return }
  @longest_swing = max(mooring.longest_swing(), @longest_swing * 2)
  @grid = conflicts.grid_of(@harbor, @before, @longest_swing)
}

// Another mooring, with or without its change.
data Neighbor { at: Size, stage: Stage }

// Returns the others whose widest circles meet that of a swing on this mooring, in the order of the
// input.
fn Plan.neighbors(self, at: Size, swing: Swing) -> List<Neighbor> {
  var near = List<Meeting>(), found = List<Neighbor>()
  around = Disc { center: @harbor.mooring(at).anchor, radius: swing.widest() + @most_growth }
  @grid.find_meetings(around, 0, edit near)
  for it in near {
    if it.number == at { continue }
    gap = it.apart - swing.widest()
    if gap <= @before[it.number].widest() { found.push(Neighbor { at: it.number, stage: :before }) }
    if @change_at(it.number) is not none and gap <= @after[it.number].swing.widest() {
      found.push(Neighbor { at: it.number, stage: :after })
    }
  }

  found.sorted_by(it => it.at)
}

// Returns the first mooring that's in the way of a new chain, with or without its own change.
fn Plan.first_in_way(self, at: Size, proposed: Mooring, swing: Swing) -> Size? {
  neighbors = @neighbors(at, swing)
  others = neighbors.map(it => @mooring(it.at, it.stage))
  neighbors[try growth.first_in_way(others, @harbor.mooring(at), proposed, @weather)].at
}

pub type Fit =
  | fitted
  | blocked(by: Size)  // This is the first mooring that's in the way.
  | unsuitable         // The mooring has another change, or would be left a stub or lifting.

// Replaces a mooring's whole chain, if that's safe.
pub fn Plan.refit(edit self, at: Size, chain: Chain) -> Fit {
  require at < @before.size

  claim identical(@before, old @before)
  claim identical(@harbor, old @harbor) and identical(@weather, old @weather)

  proposed = chain.fitted_to(@harbor.mooring(at))
  [solved] = swing.solve([proposed], @weather) else panic("there's one")
  if @change_at(at) is not none
      or solved.is_lifted()
      or proposed.line.length() < proposed.least_line(@weather.tides.high()) {
    return :unsuitable
  }

  @make_room_for(proposed)
  if @first_in_way(at, proposed, solved) is some(other) { return :blocked(other) }
  @most_growth = max(@most_growth, solved.widest() - @before[at].widest())
  @after[at] = Outcome { swing: solved, partner: u32(at), chain }
  :fitted
}
