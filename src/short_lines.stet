// Finds the lines that can't reach the surface. This is exact, and doesn't depend on any solver.
import ./harbor { Mooring }
import ./weather { Tides }

// Returns the positions of the moorings whose lines are too short at high tide.
pub fn find(moorings: [Mooring], tides: Tides) -> List<Size> {
  // A line is listed just if some tide leaves it with no slack.
  claim every at, mooring in moorings {
    result.has(at) == any tide in tides.heights {
      mooring.line.chain + mooring.line.rope <= mooring.depth + tide
    }
  }

  high_tide = tides.high()
  var found = List<Size>()
  for at, mooring in moorings {
    if mooring.line.length() <= mooring.depth + high_tide { found.push(at) }
  }

  found
}
