// Everything that's worked out about a harbor.
import ./conflicts
import ./discs { Pair }
import ./harbor { Mooring }
import ./short_lines
import ./swing { Swing }
import ./weather { Weather }

// Moorings are named by their positions in `swings`, which are those of the input.
pub data Survey {
  weather: Weather,
  swings: List<Swing>,
  too_short: List<Size>,
  conflicts: List<Pair>,
}

pub fn Survey.new(moorings: [Mooring], weather: Weather) -> Survey {
  swings = swing.solve(moorings, weather.conditions())
  too_short = short_lines.find(moorings, weather.tides)
  pairs = conflicts.find(swings)
  Survey { weather, swings, too_short, conflicts: pairs }
}

pub fn Survey.has_problems(self) -> Bool {
  not @too_short.is_empty() or not @conflicts.is_empty() or @swings.any(it => it.lift is not none)
}
