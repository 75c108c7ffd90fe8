// Proposes shorter lines.
import parallel
import ./catenary { Hang }
import ./conflicts
import ./discs { Pair }
import ./harbor { Line, Meters, Mooring }
import ./lanes
import ./plan { Plan }
import ./swing { Swing }
import ./weather { Condition, Weather }

const step: Meters = 0.1
const steps_per_batch = 32

// Rope comes off first, since it's the chain's weight that keeps the pull on the anchor flat.
fn cut(line: Line, steps: Size) -> Line {
  from_rope = min(step * steps, line.rope)
  Line { ..line, rope: line.rope - from_rope, chain: line.chain - (step * steps - from_rope) }
}

// Solves a mooring with each number of steps cut from its line, from `first` up to `end`.
fn solve_cuts(mooring: Mooring, first: Size, end: Size, condition: Condition) -> List<Hang> {
  whole = swing.load(mooring, mooring.boat, condition)
  lanes.solve(List.filled_by(end - first, at => catenary.Load {
    ..whole,
    line: cut(whole.line, first + at),
  }))
}

// Returns a mooring's greatest radius with no cut, and after each further step that leaves its
// anchor at rest.
fn radii_by_cut(present: Swing, weather: Weather) -> List<Meters> {
  if present.lift is not none { return [present.widest] }
  mooring = present.mooring

  // This ends before the line does, even on a mooring that's always dry.
  end = mooring.line.length().units.ceil_div(step.units)
  var safe_end = 1
  while safe_end < end {
    batch =
      solve_cuts(mooring, safe_end, min(safe_end + steps_per_batch, end), weather.most_lifting())
    first_lifted = batch.find_where(hang => hang.anchor is not :resting)
    safe_end += first_lifted else batch.size
    if first_lifted is not none { break }
  }

  solve_cuts(mooring, 0, safe_end, weather.widest()).map(hang => swing.radius(mooring.boat, hang))
}

// How far the moorings that are in conflict could be drawn in.
pub type Cuts { radii: List<List<Meters>> }

pub fn Cuts.new(swings: [Swing], pairs: [Pair], weather: Weather) -> Cuts {
  var is_involved = List.filled(swings.size, false)
  for pair in pairs {
    (is_involved[pair.first], is_involved[pair.second]) = (true, true)
  }

  radii = parallel.filled_by(swings.size, at => {
    if is_involved[at] { radii_by_cut(swings[at], weather) } else { List<Meters>() }
  })

  Cuts { radii }
}

fn Cuts.most_steps(self, at: Size) -> Size { @radii[at].size - 1 }

// Whether the deepest safe cuts to both lines would clear one of the conflicts given to `new`.
pub fn Cuts.can_clear(self, swings: [Swing], pair: Pair) -> Bool {
  (a, b) = (pair.first, pair.second)
  @radii[a][@most_steps(a)] + @radii[b][@most_steps(b)] < conflicts.distance(swings[a], swings[b])
}

// Clears each of these conflicts that cuts can clear. It starts from the deepest safe cuts, and
// gives each line back all that its neighbors allow. The lines that have least to spare go first,
// so they're the likeliest to be left alone.
pub fn Cuts.propose(self, edit plan: Plan, pairs: [Pair]) {
  var neighbors = Map<Size, List<Size>>(), steps = List.filled(plan.before.size, 0)
  for pair in pairs {
    if not @can_clear(plan.before, pair) { continue }
    for (at, other) in [(pair.first, pair.second), (pair.second, pair.first)] {
      neighbors.get_or_insert(at, []).push(other)
      steps[at] = @most_steps(at)
    }
  }

  for at in neighbors.keys().sorted_by(it => (@most_steps(it), it)) {
    others = neighbors.get(at) else panic("that's one of its keys")
    gaps = others.map(other => {
      conflicts.distance(plan.before[at], plan.before[other]) - @radii[other][steps[other]]
    })

    room = gaps.min() else panic("a conflict has two sides")
    steps[at] = @radii[at].find_where(radius => radius < room) else panic("the deepest cut fits")

    // If the plan refuses, its conflicts are reported as remaining.
    if steps[at] > 0 {
      _ = plan.shorten(at, cut(plan.before[at].mooring.line, steps[at]))
    }
  }
}
