// The changes that are suggested for a harbor. The searches only propose them, by shortcuts that
// needn't be trusted. A Plan solves each proposal in every condition, and refuses one that could do
// harm.
import ./conflicts { never_touch, touch_in }
import ./discs { Pair }
import ./harbor { Line, Mooring }
import ./swing { Swing }
import ./weather { Condition }

// `before` is the harbor as it stands, and `after` is the harbor with every change made.
// `partners` says which mooring each one swaps boats with, which is itself if it keeps its boat.
pub type Plan {
  conditions: List<Condition>,
  pub readonly before: List<Swing>,
  pub readonly after: List<Swing>,
  pub readonly partners: List<Size>,
}
  claim every swing in @before { swing.radii.size == @conditions.size }
  claim @after.size == @before.size and @partners.size == @before.size
  claim every at, partner in @partners { partner < @partners.size and @partners[partner] == at }
  // A mooring that's changed holds its anchor down in every condition.
  claim every at, swing in @after { identical(swing, @before[at]) or swing.lift is none }
  // A boat that stays swings no farther than it did.
  claim every at, partner in @partners { partner != at or is_within(@after[at], @before[at]) }
  // A boat that moves is clear of every other, whether or not that one's change is made.
  claim every at, partner in @partners {
    partner == at or every other in 0..@partners.size {
      other == at
        or (never_touch(@after[at], @after[other])
          and (other == partner or never_touch(@after[at], @before[other])))
    }
  }

spec fn is_within(inner: Swing, outer: Swing) -> Bool {
  inner.mooring.anchor == outer.mooring.anchor
    and inner.mooring.boat == outer.mooring.boat
    and inner.radii.size == outer.radii.size
    and every condition, radius in inner.radii { radius <= outer.radii[condition] }
}

// Whichever changes are made, two boats can touch in a condition only if those same boats, on the
// same moorings, could touch in it before. `is_made` says whether each mooring's change was made.
pub proof fn makes_no_new_conflict(plan: Plan, is_made: [Bool], a: Size, b: Size, condition: Int) {
  require is_made.size == plan.before.size, a < is_made.size, b < is_made.size, a != b
  require every at, partner in plan.partners { is_made[at] == is_made[partner] }

  spec first = if is_made[a] { plan.after[a] } else { plan.before[a] }
  spec second = if is_made[b] { plan.after[b] } else { plan.before[b] }
  claim if touch_in(first, second, condition) {
    touch_in(plan.before[a], plan.before[b], condition)
      and first.mooring.boat == plan.before[a].mooring.boat
      and second.mooring.boat == plan.before[b].mooring.boat
  }
}

// Returns a plan that changes nothing.
pub fn Plan.new(moorings: [Mooring], take conditions: List<Condition>) -> Plan {
  swings = swing.solve(moorings, conditions)
  Plan {
    conditions,
    before: swings,
    after: swings,
    partners: List.filled_by(swings.size, at => at),
  }
}

// Gives a mooring another line, unless that would lift its anchor or widen any of its circles.
pub fn Plan.shorten(edit self, at: Size, line: Line) -> Bool {
  require at < @before.size

  claim identical(@before, old @before)

  if @partners[at] != at { return false }
  present = @before[at]
  proposed = swing.solve_one(Mooring { ..present.mooring, line }, @conditions)
  if proposed.lift is not none { return false }
  for condition, limit in present.radii {
    if proposed.radii[condition] > limit { return false }
  }

  @after[at] = proposed
  true
}

// A boat may move to a mooring where it always floats, or to one that's no shallower than its own.
fn Plan.is_deep_enough(self, from: Mooring, to: Mooring) -> Bool {
  to.depth >= from.depth or @conditions.all(it => to.depth + it.tide > from.boat.draft)
}

// Makes the tests on a swap that need nothing solved.
pub fn Plan.may_swap(self, a: Size, b: Size) -> Bool {
  (first, second) = (@before[a].mooring, @before[b].mooring)
  a != b
    and @change_at(a) is none
    and @change_at(b) is none
    and @is_deep_enough(first, second)
    and @is_deep_enough(second, first)
}

// Whether a swing is clear of every mooring but a and b, whether or not that one's change is made.
fn Plan.is_clear_of_others(self, proposed: Swing, a: Size, b: Size) -> Bool {
  claim result == every other in 0..@before.size {
    other == a
      or other == b
      or (never_touch(proposed, @before[other]) and never_touch(proposed, @after[other]))
  }

  for other in 0..@before.size {
    if other == a or other == b { continue }
    if conflicts.could_touch(proposed, @before[other]) { return false }
    if conflicts.could_touch(proposed, @after[other]) { return false }
  }

  true
}

// Has two boats trade moorings, if both then float, touch nobody, and leave their anchors at rest.
pub fn Plan.swap(edit self, a: Size, b: Size) -> Bool {
  require a < @before.size, b < @before.size

  claim identical(@before, old @before)

  if not @may_swap(a, b) { return false }
  (first, second) = (@before[a].mooring, @before[b].mooring)
  at_a = swing.solve_one(Mooring { ..first, boat: second.boat }, @conditions)
  at_b = swing.solve_one(Mooring { ..second, boat: first.boat }, @conditions)
  if at_a.lift is not none or at_b.lift is not none { return false }
  if conflicts.could_touch(at_a, at_b) { return false }
  if not @is_clear_of_others(at_a, a, b) or not @is_clear_of_others(at_b, a, b) { return false }

  (@after[a], @after[b]) = (at_a, at_b)
  (@partners[a], @partners[b]) = (b, a)
  true
}

pub type Change = shorten(at: Size) | swap(first: Size, second: Size)

// Returns the change that affects a mooring.
pub fn Plan.change_at(self, at: Size) -> Change? {
  partner = @partners[at]
  if partner != at { return :swap(min(at, partner), max(at, partner)) }
  if @after[at].mooring.line == @before[at].mooring.line { none } else { :shorten(at) }
}

// Returns each change once, in the order of the moorings.
pub fn Plan.changes(self) -> List<Change> {
  var changes = List<Change>()
  for at, partner in @partners {
    if at <= partner and @change_at(at) is some(change) { changes.push(change) }
  }

  changes
}

// The changes that it takes to clear a conflict.
pub type Remedy = one(Change) | either(Change, Change) | both(Change, Change)

// Returns none if the conflict remains.
pub fn Plan.remedy(self, pair: Pair) -> Remedy? {
  (a, b) = (pair.first, pair.second)
  if conflicts.could_touch(@after[a], @after[b]) { return none }
  match (@change_at(a), @change_at(b)) {
    (none, none) => panic("a conflict doesn't clear by itself")
    (some(only), none) | (none, some(only)) => :one(only)
    (some(first), some(second)) if first == second => :one(first)
    (some(first), some(second)) => {
      is_first_enough = not conflicts.could_touch(@after[a], @before[b])
      is_second_enough = not conflicts.could_touch(@before[a], @after[b])
      match (is_first_enough, is_second_enough) {
        (true, true) => :either(first, second)
        (true, false) => :one(first)
        (false, true) => :one(second)
        (false, false) => :both(first, second)
      }
    }
  }
}
