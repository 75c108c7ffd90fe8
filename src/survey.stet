// Everything that's worked out about a harbor.
import ./conflicts
import ./cuts { Cuts }
import ./discs { Pair }
import ./harbor { Harbor }
import ./plan { Plan }
import ./short_lines
import ./swaps
import ./swing { Swing }
import ./weather { Weather }

// Moorings are named by their positions in the input.
pub data Survey {
  harbor: Harbor,
  weather: Weather,
  too_short: List<Size>,
  conflicts: List<Pair>,
  plan: Plan,
}

pub fn Survey.new(take harbor: Harbor, weather: Weather) -> Survey {
  moorings = harbor.moorings()
  var plan = Plan(moorings, weather.conditions())
  pairs = conflicts.find(plan.before)
  cuts = Cuts(plan.before, pairs, weather)

  // Moving a boat upsets more people than shortening a line, so it's only tried where that can't
  // work. But it's settled first, since it clears all of both boats' conflicts.
  swaps.propose(edit plan, pairs.filter(pair => not cuts.can_clear(plan.before, pair)), weather)
  cuts.propose(edit plan, pairs.filter(pair => plan.remedy(pair) is none))
  Survey {
    harbor,
    weather,
    too_short: short_lines.find(moorings, weather.tides),
    conflicts: pairs,
    plan,
  }
}

// The harbor as it stands.
pub fn Survey.swings(self) -> [Swing] { @plan.before }

pub fn Survey.has_problems(self) -> Bool {
  not @too_short.is_empty() or not @conflicts.is_empty() or @swings().any(it => it.lift is not none)
}

pub fn Survey.moorings_in_conflict(self) -> Set<Size> {
  var found = Set<Size>()
  for pair in @conflicts { found.extend([pair.first, pair.second]) }
  found
}
