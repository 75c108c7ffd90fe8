// The changes that are suggested for a harbor. The searches only propose them, by shortcuts that
// needn't be trusted. A Plan solves each proposal in every condition, and refuses one that could do
// harm.
import ./conflicts
import ./discs { Pair }
import ./harbor { Line, Mooring }
import ./swing { Swing }
import ./weather { Condition }

// `before` is the harbor as it stands, and `after` is the harbor with every change made.
// `partners` says which mooring each one swaps boats with, which is itself if it keeps its boat.
pub type Plan {
  conditions: List<Condition>,
  pub readonly before: List<Swing>,
  pub readonly after: List<Swing>,
  pub readonly partners: List<Size>,
}

// Returns a plan that changes nothing.
pub fn Plan.new(moorings: [Mooring], take conditions: List<Condition>) -> Plan {
  swings = swing.solve(moorings, conditions)
  Plan {
    conditions,
    before: swings,
    after: swings,
    partners: List.filled_by(swings.size, at => at),
  }
}

// Gives a mooring another line, unless that would lift its anchor or widen any of its circles.
pub fn Plan.shorten(edit self, at: Size, line: Line) -> Bool {
  require at < @before.size

  if @partners[at] != at { return false }
  present = @before[at]
  proposed = swing.solve_one(Mooring { ..present.mooring, line }, @conditions)
  if proposed.lift is not none { return false }
  for condition, radius in proposed.radii {
    if radius > present.radii[condition] { return false }
  }

  @after[at] = proposed
  true
}

// A boat may move to a mooring where it always floats, or to one that's no shallower than its own.
fn Plan.is_deep_enough(self, from: Mooring, to: Mooring) -> Bool {
  to.depth >= from.depth or @conditions.all(it => to.depth + it.tide > from.boat.draft)
}

// Makes the tests on a swap that need nothing solved.
pub fn Plan.may_swap(self, a: Size, b: Size) -> Bool {
  (first, second) = (@before[a].mooring, @before[b].mooring)
  a != b
    and @change_at(a) is none
    and @change_at(b) is none
    and @is_deep_enough(first, second)
    and @is_deep_enough(second, first)
}

// Whether a swing is clear of every mooring but a and b, whether or not that one's change is made.
fn Plan.is_clear_of_others(self, proposed: Swing, a: Size, b: Size) -> Bool {
  for other in 0..@before.size {
    if other == a or other == b { continue }
    if conflicts.could_touch(proposed, @before[other]) { return false }
    if conflicts.could_touch(proposed, @after[other]) { return false }
  }

  true
}

// Has two boats trade moorings, if both then float, touch nobody, and leave their anchors at rest.
pub fn Plan.swap(edit self, a: Size, b: Size) -> Bool {
  require a < @before.size, b < @before.size

  if not @may_swap(a, b) { return false }
  (first, second) = (@before[a].mooring, @before[b].mooring)
  at_a = swing.solve_one(Mooring { ..first, boat: second.boat }, @conditions)
  at_b = swing.solve_one(Mooring { ..second, boat: first.boat }, @conditions)
  if at_a.lift is not none or at_b.lift is not none { return false }
  if conflicts.could_touch(at_a, at_b) { return false }
  if not @is_clear_of_others(at_a, a, b) or not @is_clear_of_others(at_b, a, b) { return false }

  (@after[a], @after[b]) = (at_a, at_b)
  (@partners[a], @partners[b]) = (b, a)
  true
}

pub type Change = shorten(at: Size) | swap(first: Size, second: Size)

// Returns the change that affects a mooring.
pub fn Plan.change_at(self, at: Size) -> Change? {
  partner = @partners[at]
  if partner != at { return :swap(min(at, partner), max(at, partner)) }
  if @after[at].mooring.line == @before[at].mooring.line { none } else { :shorten(at) }
}

// Returns each change once, in the order of the moorings.
pub fn Plan.changes(self) -> List<Change> {
  var changes = List<Change>()
  for at, partner in @partners {
    if at <= partner and @change_at(at) is some(change) { changes.push(change) }
  }

  changes
}

// The changes that it takes to clear a conflict.
pub type Remedy = one(Change) | either(Change, Change) | both(Change, Change)

// Returns none if the conflict remains.
pub fn Plan.remedy(self, pair: Pair) -> Remedy? {
  (a, b) = (pair.first, pair.second)
  if conflicts.could_touch(@after[a], @after[b]) { return none }
  match (@change_at(a), @change_at(b)) {
    (none, none) => panic("a conflict doesn't clear by itself")
    (some(only), none) | (none, some(only)) => :one(only)
    (some(first), some(second)) if first == second => :one(first)
    (some(first), some(second)) => {
      is_first_enough = not conflicts.could_touch(@after[a], @before[b])
      is_second_enough = not conflicts.could_touch(@before[a], @after[b])
      match (is_first_enough, is_second_enough) {
        (true, true) => :either(first, second)
        (true, false) => :one(first)
        (false, true) => :one(second)
        (false, false) => :both(first, second)
      }
    }
  }
}
