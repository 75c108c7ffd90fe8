// The plain planner. It solves every line in every condition by bisection, compares every pair of
// moorings, and tries every chain, cut and partner. The real one has to give just its answers.
import /src/catenary { Anchor, Hang, Load }
import /src/discs
import /src/fixtures { conditions_by_wind }
import /src/harbor { Line, Meters }
import /src/weather { Condition, Knots, Weather }
import ./register { Boat, Mooring }

fn windage(boat: Boat) -> F64 {
  F64(boat.height) * (F64(boat.beam) * 0.75.sqrt() + F64(boat.length) * 0.5)
}

fn hang(mooring: Mooring, condition: Condition) -> Hang {
  speed = condition.wind * (1852.0 / 3600.0)
  pull = 0.5 * 1.225 * windage(mooring.boat) * speed * speed
  catenary.solve(Load { line: mooring.line, water: mooring.depth + condition.tide, pull })
}

fn radius(mooring: Mooring, condition: Condition) -> Meters {
  hang(mooring, condition).reach + mooring.boat.length
}

// The lists have an item for each condition.
pub data Swing { mooring: Mooring, radii: List<Meters>, lifts: List<Lift> }
pub data Lift { lightest_wind: Knots, worst: Anchor }

fn swing_of(mooring: Mooring, weather: Weather) -> Swing {
  var swing = Swing { mooring, radii: [], lifts: [] }
  for condition in conditions_by_wind(weather) {
    Hang { reach, anchor } = hang(mooring, condition)
    swing.radii.push(reach + mooring.boat.length)
    swing.lifts.push(Lift { lightest_wind: condition.wind, worst: anchor })
  }

  swing
}

pub fn Swing.widest(self) -> Meters { @radii.max() else panic("there's always a condition") }
pub fn Swing.narrowest(self) -> Meters { @radii.min() else panic("there's always a condition") }

table severity(anchor: Anchor) -> Int {
  :resting         => 0
  :lifted(newtons) => newtons
  :taut            => Int.max_value()
}

pub fn Swing.lift(self) -> Lift? {
  lifts = @lifts.filter(it => it.worst is not :resting)
  Lift {
    lightest_wind: (try lifts.min_by(it => it.lightest_wind)).lightest_wind,
    worst: (try lifts.max_by(it => severity(it.worst))).worst,
  }
}

pub fn distance(a: Swing, b: Swing) -> Meters { discs.distance(a.mooring.anchor, b.mooring.anchor) }

fn overlaps(a: Swing, b: Swing) -> List<Meters> {
  apart = distance(a, b)
  List.filled_by(a.radii.size, at => a.radii[at] + b.radii[at] - apart)
}

pub fn first_touch(a: Swing, b: Swing) -> Int? { overlaps(a, b).find_where(it => it >= 0) }

pub fn overlap(a: Swing, b: Swing) -> Meters {
  overlaps(a, b).max() else panic("there's always a condition")
}

fn could_touch(a: Swing, b: Swing) -> Bool { first_touch(a, b) is not none }

pub data Pair { first: Size, second: Size }

pub type Change = shorten(at: Size) | refit(at: Size) | swap(first: Size, second: Size)
pub type Remedy = one(Change) | either(Change, Change) | both(Change, Change)

pub data Survey {
  weather: Weather,
  too_short: List<Size> = [],
  conflicts: List<Pair> = [],
  before: List<Swing>,
  after: List<Swing>,
  partners: List<Size>,
  weights: List<F64>,  // It's empty if no refits were asked for.
  whole_meters: Bool,
  refitted: Set<Size> = Set(),
  blockers: Map<Size, Size> = Map(),
}

pub fn Survey.change_at(self, at: Size) -> Change? {
  partner = @partners[at]
  if partner != at { return :swap(min(at, partner), max(at, partner)) }
  if @refitted.has(at) { return :refit(at) }
  if @after[at].mooring.line == @before[at].mooring.line { none } else { :shorten(at) }
}

pub fn Survey.changes(self) -> List<Change> {
  var changes = List<Change>()
  for at in 0..@partners.size {
    if @change_at(at) is some(change) { changes.push_unique(change) }
  }

  changes
}

pub fn Survey.remedy(self, pair: Pair) -> Remedy? {
  (a, b) = (pair.first, pair.second)
  if could_touch(@after[a], @after[b]) { return none }
  match (@change_at(a), @change_at(b)) {
    (none, none) => panic("a conflict doesn't clear by itself")
    (some(only), none) | (none, some(only)) => :one(only)
    (some(first), some(second)) if first == second => :one(first)
    (some(first), some(second)) => {
      match (could_touch(@after[a], @before[b]), could_touch(@before[a], @after[b])) {
        (false, false) => :either(first, second)
        (false, true) => :one(first)
        (true, false) => :one(second)
        (true, true) => :both(first, second)
      }
    }
  }
}

pub fn Survey.moorings_in_conflict(self) -> Set<Size> {
  var found = Set<Size>()
  for pair in @conflicts { found.extend([pair.first, pair.second]) }
  found
}

// Returns the swing of one mooring's boat on another's line, if it's safe there.
fn Survey.moved(self, from: Size, to: Size) -> Swing? {
  (home, berth) = (@before[from].mooring, @before[to].mooring)
  floats = berth.depth + @weather.tides.low() > home.boat.draft
  if @change_at(to) is not none or not (floats or berth.depth >= home.depth) { return none }

  // The boat has to stay out of the others' widest circles, even with the least windage of any.
  mooring = Mooring { ..berth, boat: home.boat }
  sleekest = (try @before.min_by(it => windage(it.mooring.boat))).mooring.boat
  reach = max(
    hang(mooring, @weather.widest()).reach,
    hang(Mooring { ..berth, boat: sleekest }, @weather.widest()).reach,
  )
  for at, other in @before {
    if at == from or at == to { continue }
    if reach + home.boat.length + other.widest() >= distance(@before[to], other) { return none }
  }

  swing = swing_of(mooring, @weather)
  for at, other in @before {
    if at == from or at == to { continue }
    if could_touch(swing, other) or could_touch(swing, @after[at]) { return none }
  }

  if swing.lift() is none { swing } else { none }
}

fn Survey.rehome(edit self, at: Size) {
  everyone = List.filled_by(@before.size, other => other)
  for other in everyone.sorted_by(it => distance(@before[at], @before[it])) {
    if other == at { continue }
    here = @moved(other, at) else continue
    there = @moved(at, other) else continue
    if could_touch(here, there) { continue }
    (@after[at], @after[other]) = (here, there)
    (@partners[at], @partners[other]) = (other, at)
    return
  }
}

const step: Meters = 0.1

fn has_enough_line(mooring: Mooring, weather: Weather) -> Bool {
  length = mooring.line.chain + mooring.line.rope
  length >= 5 and length >= (mooring.depth + weather.tides.high()) * 2
}

fn with_shortest_chain(mooring: Mooring, weight: F64, weather: Weather) -> Swing? {
  var tried = Mooring {
    ..mooring,
    line: Line { ..mooring.line, chain: 1000, chain_weight: weight },
  }

  if hang(tried, weather.most_lifting()).anchor is not :resting { return none }
  for steps in 0..=10_000 {
    tried.line.chain = step * steps
    if not has_enough_line(tried, weather) { continue }
    if hang(tried, weather.most_lifting()).anchor is not :resting { continue }
    swing = swing_of(tried, weather)
    if swing.lift() is none { return swing }
  }

  none
}

fn is_in_way(other: Swing, was: Swing, now: Swing) -> Bool {
  for at, it in overlaps(now, other) {
    if it >= 0 and now.radii[at] > was.radii[at] { return true }
  }

  false
}

fn Survey.refit(edit self, at: Size) {
  was = @before[at]
  choices = @weights
    .sorted_by(weight => weight)
    .filter(weight => was.mooring.line.chain == 0 or weight >= was.mooring.line.chain_weight)
    .filter_map(weight => with_shortest_chain(was.mooring, weight, @weather))
  others = List.filled_by(@before.size, other => Size(other)).filter(other => other != at)
  var fitting = List<Swing>(), blocker: Size? = none
  for now in choices {
    blocker = others.first_where(other => {
      is_in_way(@before[other], was, now) or is_in_way(@after[other], was, now)
    })

    if blocker is none { fitting.push(now) }
  }

  clear = fitting.filter(now => others.all(other => not could_touch(now, @before[other])))
  if (clear.first() else fitting.last()) is some(chosen) {
    @after[at] = chosen
    @refitted.add(at)
  } else if blocker is some(other) {
    @blockers[at] = other
  }
}

fn Survey.round_up(edit self, at: Size) {
  var mooring = copy @after[at].mooring, whole: Meters = 0
  while whole < mooring.line.chain { whole += 1 }
  mooring.line.chain = whole
  (was, now) = (@before[at], swing_of(mooring, @weather))
  for other in 0..@before.size {
    if other == at { continue }
    if is_in_way(@before[other], was, now) or is_in_way(@after[other], was, now) { return }
  }

  @after[at] = now
}

fn cut(mooring: Mooring, steps: Int) -> Mooring {
  line = mooring.line
  from_rope = min(step * steps, line.rope)
  chain = line.chain - (step * steps - from_rope)
  Mooring { ..mooring, line: Line { ..line, rope: line.rope - from_rope, chain } }
}

// Returns a mooring's radius with no cut, and after each step that leaves enough line, and its
// anchor at rest.
fn radii_by_cut(swing: Swing, weather: Weather) -> List<Meters> {
  if swing.lift() is not none { return [swing.widest()] }
  var radii: List<Meters> = [radius(swing.mooring, weather.widest())]
  while step * radii.size < swing.mooring.line.length() {
    shorter = cut(swing.mooring, radii.size)
    if not has_enough_line(shorter, weather) { break }
    if hang(shorter, weather.most_lifting()).anchor is not :resting { break }
    radii.push(radius(shorter, weather.widest()))
  }

  radii
}

fn Survey.shorten_lines(edit self, pairs: [Pair], radii: [List<Meters>]) {
  var neighbors = Map<Size, List<Size>>(), steps = radii.map(it => it.size - 1)
  for pair in pairs {
    neighbors.get_or_insert(pair.first, []).push(pair.second)
    neighbors.get_or_insert(pair.second, []).push(pair.first)
  }

  for at in neighbors.keys().sorted_by(it => (radii[it].size, it)) {
    others = neighbors.get(at) else panic("that's one of its keys")
    gaps = others.map(other => distance(@before[at], @before[other]) - radii[other][steps[other]])
    steps[at] = radii[at].find_where(radius => gaps.all(gap => radius < gap))
      else panic("the deepest cut fits")
    proposed = swing_of(cut(@before[at].mooring, steps[at]), @weather)
    growth = List.filled_by(proposed.radii.size, it => proposed.radii[it] - @before[at].radii[it])
    if proposed.lift() is none and growth.all(it => it <= 0) { @after[at] = proposed }
  }
}

pub fn survey(
  moorings: [Mooring],
  weather: Weather,
  weights: [F64] = [],
  whole_meters: Bool = false,
) -> Survey {
  swings = moorings.map(mooring => swing_of(mooring, weather))
  partners = List.filled_by(swings.size, at => Size(at))
  var found = Survey { weather, before: swings, after: swings, partners, weights, whole_meters }
  for first, swing in swings {
    if swing.lifts.any(it => it.worst is :taut) { found.too_short.push(first) }
    for second in first + 1..swings.size {
      if could_touch(swing, swings[second]) { found.conflicts.push(Pair { first, second }) }
    }
  }

  for at, swing in swings {
    if swing.lift() is not none { found.refit(at) }
  }

  for at in 0..swings.size {
    if whole_meters and found.refitted.has(at) { found.round_up(at) }
  }

  crowded = found.moorings_in_conflict()
  radii = List.filled_by(swings.size, at => {
    if found.refitted.has(at) {
      return List.filled(1, radius(found.after[at].mooring, weather.widest()))
    }

    if crowded.has(at) { radii_by_cut(swings[at], weather) } else { List<Meters>() }
  })

  var cuttable = List<Pair>(), tried = Set<Size>()
  for pair in copy found.conflicts {
    (a, b) = (pair.first, pair.second)
    if radii[a][radii[a].size - 1] + radii[b][radii[b].size - 1] < distance(swings[a], swings[b]) {
      cuttable.push(pair)
      continue
    }

    for at in [a, b] {
      if found.remedy(pair) is none and tried.add(at) { found.rehome(at) }
    }
  }

  found.shorten_lines(cuttable.filter(pair => found.remedy(pair) is none), radii)
  found
}
