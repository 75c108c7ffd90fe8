// Proposes shorter lines.
import parallel
import ./conflicts { Conflict }
import ./harbor { Meters, Mooring, PackedLength }
import ./lanes
import ./lifting
import ./plan { Plan }
import ./swing { Swing }
import ./weather { Weather }

const step: Meters = 0.1

fn cut(mooring: Mooring, steps: Size) -> Mooring {
  Mooring { ..mooring, line: mooring.line.shortened(step * steps) }
}

// Returns a mooring's greatest radius with no cut, and after each further step that leaves its
// anchor at rest.
fn radii_by_cut(mooring: Mooring, present: Swing, weather: Weather) -> List<Meters> {
  if present.is_lifted { return [present.widest()] }
  (widest, most_lifting) = (weather.widest(), weather.most_lifting())

  // This ends before the line does, even on a mooring that's always dry.
  end = mooring.line.length().units.ceil_div(step.units)
  var safe_end = 1
  while safe_end < end and not lifting.lifts(swing.load(cut(mooring, safe_end), most_lifting)) {
    safe_end += 1
  }

  loads = List.filled_by(safe_end, steps => swing.load(cut(mooring, steps), widest))
  lanes.reaches(loads).map(reach => reach.length + mooring.boat.length)
}

// How far the moorings that are in conflict could be drawn in.
pub type Cuts { radii: List<List<Meters>> }

pub fn Cuts.new(plan: Plan, is_in_conflict: [Bool]) -> Cuts {
  radii = parallel.filled_by(plan.before.size, at => {
    if not is_in_conflict[at] { return List<Meters>() }
    radii_by_cut(plan.harbor.mooring(at), plan.before[at], plan.weather)
  })

  Cuts { radii }
}

fn Cuts.most_steps(self, at: Size) -> Size { @radii[at].size - 1 }

// Whether the deepest safe cuts to both lines would clear a conflict.
pub fn Cuts.can_clear(self, pair: Conflict) -> Bool {
  (a, b) = (pair.first, pair.second)
  @radii[a][@most_steps(a)] + @radii[b][@most_steps(b)] < pair.apart()
}

// Clears each of these conflicts that remains, if cuts can. It starts from the deepest safe cuts,
// and gives each line back all that its neighbors allow. The lines that have least to spare go
// first, so they're the likeliest to be left alone.
pub fn Cuts.propose(self, edit plan: Plan, pairs: [Conflict]) {
  var neighbors = Map<u32, List<(u32, Meters)>>(), steps = List.filled(plan.before.size, 0)
  for pair in pairs {
    if plan.clears(pair) or not @can_clear(pair) { continue }
    for (at, other) in [(pair.first, pair.second), (pair.second, pair.first)] {
      neighbors.get_or_insert(at, []).push((other, pair.apart()))
      steps[at] = @most_steps(at)
    }
  }

  for at in neighbors.keys().sorted_by(it => (@most_steps(it), it)) {
    others = neighbors.get(at) else panic("that's one of its keys")
    gaps = others.map(((other, apart)) => apart - @radii[other][steps[other]])
    room = gaps.min() else panic("a conflict has two sides")
    steps[at] = @radii[at].find_where(radius => radius < room) else panic("the deepest cut fits")
  }

  // If the plan refuses one, its conflicts are reported as remaining.
  plan.shorten(steps.map(it => PackedLength(i32(it * step.units))))
}
