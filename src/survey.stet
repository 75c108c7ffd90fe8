// Everything that's worked out about a harbor.
import ./conflicts { Conflict }
import ./cuts { Cuts }
import ./harbor { Harbor, Meters, block_size }
import ./plan { Plan }
import ./short_lines
import ./swaps
import ./swing
import ./weather { Weather }

// Moorings are named by their positions in the input. `least_radii` are in centimeters.
pub type Survey {
  pub readonly too_short: List<Size>,
  pub readonly conflicts: List<Conflict>,
  pub readonly is_in_conflict: List<Bool>,
  pub readonly plan: Plan,
  least_radii: List<i32>,
}

fn least_radii(harbor: Harbor, weather: Weather) -> List<i32> {
  var radii = List.filled(harbor.size, i32(0))
  radii.parallel_chunks(block_size, (start, edit part) => {
    moorings = List.filled_by(part.size, at => harbor.mooring(start + at))
    for at, radius in swing.least_radii(moorings, weather) { part[at] = i32(radius.units) }
  })

  radii
}

pub fn Survey.new(take harbor: Harbor, weather: Weather) -> Survey {
  var plan = Plan(harbor, weather), is_in_conflict = List.filled(plan.before.size, false)
  pairs = plan.find_conflicts()
  for pair in pairs {
    (is_in_conflict[pair.first], is_in_conflict[pair.second]) = (true, true)
  }

  cuts = Cuts(plan, is_in_conflict)

  // Moving a boat upsets more people than shortening a line, so it's only tried where that can't
  // work. But it's settled first, since it clears all of both boats' conflicts.
  swaps.propose(edit plan, pairs.filter(pair => not cuts.can_clear(pair)))
  cuts.propose(edit plan, pairs)
  Survey {
    too_short: short_lines.find(plan.harbor, weather.tides),
    least_radii: least_radii(plan.harbor, weather),
    conflicts: pairs,
    is_in_conflict,
    plan,
  }
}

pub fn Survey.narrowest(self, at: Size) -> Meters { Meters.units(@least_radii[at]) }

pub fn Survey.has_problems(self) -> Bool {
  not @too_short.is_empty() or not @conflicts.is_empty() or @plan.before.any(it => it.is_lifted())
}
