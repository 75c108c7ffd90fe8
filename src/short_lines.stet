// Finds the lines that can't reach the surface. This is exact, and doesn't depend on any solver.
import ./harbor { Harbor }
import ./weather { Tides }

// Returns the positions of the moorings whose lines are too short at high tide.
pub fn find(harbor: Harbor, tides: Tides) -> List<Size> {
  // A line is listed just if some tide leaves it with no slack.
  claim every at in 0..harbor.size {
    result.has(at) == any tide in tides.heights {
      harbor.mooring(at).line.chain + harbor.mooring(at).line.rope
        <= harbor.mooring(at).depth + tide
    }
  }

  claim every at in result { at < harbor.size }

  high_tide = tides.high()
  var found = List<Size>()
  for at in 0..harbor.size {
    mooring = harbor.mooring(at)
    if mooring.line.length() <= mooring.depth + high_tide { found.push(at) }
  }

  found
}
