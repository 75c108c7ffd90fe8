// A slow model of which boats touch, for the tests to judge a harbor by. It solves one line at a
// time by bisection, and tries every pair in every condition. It suggests nothing, unlike
// plain/planner.tests.
import ./catenary { Hang, Load }
import ./harbor { Boat, Mooring }
import ./weather { Condition }

pub fn hang(mooring: Mooring, condition: Condition) -> Hang {
  boat = mooring.boat
  yaw = 30.0.to_radians()
  area = F64(boat.height) * (F64(boat.beam) * yaw.cos() + F64(boat.length) * yaw.sin())
  pull = 1.225 / 2.0 * area * (condition.wind * 1852.0 / 3600.0).powi(2)
  catenary.solve(Load { line: mooring.line, water: mooring.depth + condition.tide, pull })
}

// Whether a cut may leave a line this long.
pub fn has_enough_line(mooring: Mooring, conditions: [Condition]) -> Bool {
  length = mooring.line.length()
  length >= 5 and conditions.all(it => length >= (mooring.depth + it.tide) * 2)
}

// Two moorings' positions, the boats on them, and the position of a condition in which they touch.
pub data Touch { moorings: (Int, Int), boats: (Boat, Boat), condition: Int }

pub fn touches(moorings: [Mooring], conditions: [Condition]) -> List<Touch> {
  radii =
    moorings.map(it => conditions.map(condition => hang(it, condition).reach + it.boat.length))
  var found = List<Touch>()
  for i, a in moorings {
    for j in i + 1..moorings.size {
      b = moorings[j]
      squared = (a.anchor.x - b.anchor.x).units.pow(2) + (a.anchor.y - b.anchor.y).units.pow(2)
      for condition in 0..conditions.size {
        if squared <= (radii[i][condition] + radii[j][condition]).units.pow(2) {
          found.push(Touch { moorings: (i, j), boats: (a.boat, b.boat), condition })
        }
      }
    }
  }

  found
}

pub fn conflicting_pairs(moorings: [Mooring], conditions: [Condition]) -> List<(Int, Int)> {
  var pairs = List<(Int, Int)>()
  for touch in touches(moorings, conditions) { pairs.push_unique(touch.moorings) }
  pairs
}
