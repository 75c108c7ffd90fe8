// Everything that's worked out about a harbor.
import ./harbor { Mooring }
import ./short_lines
import ./weather { Weather }

pub data Survey { moorings: List<Mooring>, weather: Weather, too_short: List<Size> }

pub fn Survey.new(take moorings: List<Mooring>, weather: Weather) -> Survey {
  too_short = short_lines.find(moorings, weather.tides)
  Survey { moorings, weather, too_short }
}

pub fn Survey.has_problems(self) -> Bool { not @too_short.is_empty() }
