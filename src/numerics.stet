// The four facts about floating-point solvers that the proofs take as given. They're beyond the
// prover, so numerics.tests tries each one, just as it's written here. A claim that rests on them
// says `if numerics.hold()`.
part proofs/numerics

import ./catenary { Load, Pull, solve }
import ./harbor { Meters }
import ./lanes { Reach }
import ./lifting

// A lane gives the plain solver's reach. If it's sure, no lighter pull gives more.
pub fn lane_is_right(load: Load, found: Reach, pull: Pull) -> Bool {
  found.length == solve(load).reach
    and (not found.is_sure
      or pull > load.pull
      or solve(Load { ..load, pull }).reach <= found.length)
}

// The formula for a lift agrees with the plain solver, where it gives an answer. If that's no, no
// lighter pull lifts the anchor either.
pub fn formula_is_right(load: Load, pull: Pull) -> Bool {
  lifts = lifting.surely_lifts(load) else return true
  lifts == (solve(load).anchor is not :resting)
    and (lifts or pull > load.pull or solve(Load { ..load, pull }).anchor is :resting)
}

// Any depth plus any tide.
type Water = Meters where -2000 <= it <= 2000

// In more water, a line reaches no farther, and an anchor that was lifted still is.
pub fn tide_keeps_order(load: Load, water: Water) -> Bool {
  if water < load.water { return true }
  (shallow, deep) = (solve(load), solve(Load { ..load, water }))
  deep.reach <= shallow.reach and (shallow.anchor is :resting or deep.anchor is not :resting)
}

// A line that's been cut reaches no farther.
pub fn cut_keeps_order(load: Load, cut: Meters) -> Bool {
  if cut < 0 or cut > load.line.length() { return true }
  solve(Load { ..load, line: load.line.shortened(cut) }).reach <= solve(load).reach
}

pub spec fn hold() -> Bool {
  opaque

  (every loads: List<Load> {
    lanes.reaches(loads) returns _ and every at in 0..loads.size {
      every pull: Pull {
        lane_is_right(loads[at], lanes.reaches(loads)[at], pull) returns _
          and lane_is_right(loads[at], lanes.reaches(loads)[at], pull)
      }
    }
  })
    and (every load: Load {
      every pull: Pull {
        formula_is_right(load, pull) returns _ and formula_is_right(load, pull)
      }
    })
    and (every load: Load {
      every water: Water {
        tide_keeps_order(load, water) returns _ and tide_keeps_order(load, water)
      }
    })
    and (every load: Load {
      every cut: Meters {
        cut_keeps_order(load, cut) returns _ and cut_keeps_order(load, cut)
      }
    })
}
