// Everything that's worked out about a harbor.
import ./chains { Chains }
import ./conflicts { Conflict, is_each_once, lists }
import ./harbor { Harbor, Meters, block_size }
import ./numerics
import ./plan { Plan }
import ./rules { could_lift, could_touch, is_too_short }
import ./searches/cuts { Cuts }
import ./searches/refits
import ./searches/swaps
import ./short_lines
import ./swing
import ./weather { Weather }

// Moorings are named by their positions in the input. `chains` is none if no refits were asked for,
// and `blockers` has the mooring that's in the way of each one that's blocked. `least_radii` are in
// centimeters.
pub type Survey {
  pub readonly too_short: List<Size>,
  pub readonly lifted: List<u32>,
  pub readonly conflicts: List<Conflict>,
  pub readonly is_in_conflict: List<Bool>,
  pub readonly plan: Plan,
  pub readonly chains: Chains?,
  pub readonly whole_meters: Bool,
  pub readonly blockers: Map<Size, Size>,
  least_radii: List<i32>,
}
  // Rule 1. Each pair of boats that could touch is listed once, and no other pair is.
  claim is_each_once(@conflicts)
  claim every it in @conflicts { it.is_in(@plan.harbor) }
  claim every b in 0..@plan.harbor.size {
    every a in 0..b {
      if numerics.hold() {
        lists(@conflicts, a, b)
          == could_touch(@plan.harbor.mooring(a), @plan.harbor.mooring(b), @plan.weather)
      }
    }
  }
  // Rule 4. A line is listed just if it's too short at some tide.
  claim every at in @too_short { at < @plan.harbor.size }
  claim every at in 0..@plan.harbor.size {
    @too_short.has(at) == is_too_short(@plan.harbor.mooring(at), @plan.weather)
  }
  // Rule 5. An anchor is listed just if some condition lifts it.
  claim are_lifted(@lifted, @plan.harbor, @plan.weather)

spec fn are_lifted(listed: [u32], harbor: Harbor, weather: Weather) -> Bool {
  (every at in listed { at < harbor.size }) and every at in 0..harbor.size {
    if numerics.hold() {
      listed.any(it => it == at) == could_lift(harbor.mooring(at), weather)
    }
  }
}

fn find_lifted(plan: Plan) -> List<u32> {
  claim are_lifted(result, plan.harbor, plan.weather)

  var found = List<u32>()
  prove every at, it in plan.before {
    if numerics.hold() {
      it.is_lifted() == could_lift(plan.harbor.mooring(at), plan.weather)
    }
  }

  for at, swing in plan.before {
    invariant every it in found { it < at }

    if swing.is_lifted() { found.push(u32(at)) }
  }

  found
}

fn least_radii(harbor: Harbor, weather: Weather) -> List<i32> {
  var radii = List.filled(harbor.size, i32(0))
  radii.parallel_chunks(block_size, (start, edit part) => {
    moorings = List.filled_by(part.size, at => harbor.mooring(start + at))
    for at, radius in swing.least_radii(moorings, weather) { part[at] = i32(radius.units) }
  })

  radii
}

pub fn Survey.new(
  take harbor: Harbor,
  weather: Weather,
  chains: Chains? = none,
  whole_meters: Bool = false,
) -> Survey {
  claim identical(result.plan.harbor, harbor) and identical(result.plan.weather, weather)

  var plan = Plan(harbor, weather), is_in_conflict = List.filled(plan.before.size, false)
  pairs = plan.find_conflicts()
  for pair in pairs {
    (is_in_conflict[pair.first], is_in_conflict[pair.second]) = (true, true)
  }

  // Refits are settled first, and the other changes are for the conflicts that they leave.
  lifted = find_lifted(plan)
  var blockers = Map<Size, Size>()
  if chains is some(it) { blockers = refits.propose(edit plan, lifted, it) }

  // This waits until every chain is chosen, so that it can't take the room for another refit.
  if whole_meters { plan.round_up_chains() }
  cuts = Cuts(plan, is_in_conflict)

  // Moving a boat upsets more people than shortening a line, so it's only tried where that can't
  // work. But it's settled first, since it clears all of both boats' conflicts.
  swaps.propose(edit plan, pairs.filter(pair => not cuts.can_clear(pair)))
  cuts.propose(edit plan, pairs)
  Survey {
    too_short: short_lines.find(plan.harbor, weather.tides),
    lifted,
    least_radii: least_radii(plan.harbor, weather),
    conflicts: pairs,
    is_in_conflict,
    plan,
    chains,
    whole_meters,
    blockers,
  }
}

pub fn Survey.narrowest(self, at: Size) -> Meters { Meters.units(@least_radii[at]) }

pub fn Survey.has_problems(self) -> Bool {
  // All is clear just if no line is too short, no anchor could lift and no two boats could touch.
  claim if numerics.hold() {
    result != every b in 0..@plan.harbor.size {
      not is_too_short(@plan.harbor.mooring(b), @plan.weather)
        and not could_lift(@plan.harbor.mooring(b), @plan.weather)
        and every a in 0..b {
          not could_touch(@plan.harbor.mooring(a), @plan.harbor.mooring(b), @plan.weather)
        }
    }
  }

  proof if @too_short.first() is some(at) {
    prove is_too_short(@plan.harbor.mooring(at), @plan.weather)
  }

  proof if numerics.hold() and @lifted.first() is some(at) {
    prove could_lift(@plan.harbor.mooring(at), @plan.weather)
  }

  proof if numerics.hold() and @conflicts.first() is some(it) {
    prove lists(@conflicts, it.first, it.second)
    prove could_touch(
      @plan.harbor.mooring(it.first),
      @plan.harbor.mooring(it.second),
      @plan.weather,
    )
  }

  not @too_short.is_empty() or not @conflicts.is_empty() or not @lifted.is_empty()
}
