// Proposes a new chain for each anchor that's lifted.
import /src/chains { Chains }
import /src/conflicts { swings_touch }
import /src/discs { Disc, Meeting }
import /src/harbor { Mooring }
import /src/plan { Plan }
import /src/swing { Swing }

// Whether a mooring's proposal could touch any other boat, as the harbor stands. The plan has to
// have made room for it.
fn could_touch_anybody(plan: Plan, at: Size, proposed: Mooring, swing: Swing) -> Bool {
  var near = List<Meeting>()
  plan.grid.find_meetings(Disc { center: proposed.anchor, radius: swing.widest() }, 0, edit near)
  near.any(it => {
    it.number != at and swings_touch(swing, plan.before[it.number], it.apart, plan.weather, () => {
      (proposed, plan.harbor.mooring(it.number))
    })
  })
}

// Takes the lightest chain that fits and touches nobody, or else the heaviest that fits. If there
// are chains but none fits, it returns the first mooring that's in the way of the heaviest.
fn refit(edit plan: Plan, at: Size, chains: Chains) -> Size? {
  claim identical(plan.harbor, old plan.harbor) and identical(plan.weather, old plan.weather)

  present = plan.harbor.mooring(at)
  choices = chains.choices_for(present, plan.weather)
  proposals = choices.map(chain => chain.fitted_to(present))
  for rank, solved in swing.solve(proposals, plan.weather) {
    plan.make_room_for(proposals[rank])
    if could_touch_anybody(plan, at, proposals[rank], solved) { continue }
    if plan.refit(at, choices[rank]) is :fitted { return none }
  }

  var blocker: Size? = none
  for chain in reverse choices {
    match plan.refit(at, chain) {
      :fitted => return none
      :blocked(other) => blocker = blocker else other
      :unsuitable => panic("each choice holds its anchor, and refits are settled first")
    }
  }

  blocker
}

// Tries a refit for each of these moorings in turn, in a plan that has no changes yet. Returns
// those that are blocked, each with the mooring that's in its way.
pub fn propose(edit plan: Plan, lifted: [u32], chains: Chains) -> Map<Size, Size> {
  claim identical(plan.harbor, old plan.harbor) and identical(plan.weather, old plan.weather)

  var blockers = Map<Size, Size>()
  for at in lifted {
    if refit(edit plan, at, chains) is some(other) { blockers[at] = other }
  }

  blockers
}
