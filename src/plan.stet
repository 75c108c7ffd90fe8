// The changes that are suggested for a harbor. The searches only propose them, by shortcuts that
// needn't be trusted. A Plan solves each proposal in every condition, and refuses one that could do
// harm.
import ./conflicts
import ./discs { Pair }
import ./harbor { Line, Mooring }
import ./swing { Swing }
import ./weather { Condition }

// `before` is the harbor as it stands, and `after` is the harbor with every change made.
pub type Plan {
  conditions: List<Condition>,
  pub readonly before: List<Swing>,
  pub readonly after: List<Swing>,
}

// Returns a plan that changes nothing.
pub fn Plan.new(moorings: [Mooring], take conditions: List<Condition>) -> Plan {
  swings = swing.solve(moorings, conditions)
  Plan { conditions, before: swings, after: swings }
}

// Gives a mooring another line, unless that would lift its anchor or widen any of its circles.
pub fn Plan.shorten(edit self, at: Size, line: Line) -> Bool {
  require at < @before.size

  present = @before[at]
  proposed = swing.solve_one(Mooring { ..present.mooring, line }, @conditions)
  if proposed.lift is not none { return false }
  for condition, radius in proposed.radii {
    if radius > present.radii[condition] { return false }
  }

  @after[at] = proposed
  true
}

pub type Change = shorten(at: Size)

// Returns the change that affects a mooring.
pub fn Plan.change_at(self, at: Size) -> Change? {
  if @after[at].mooring.line == @before[at].mooring.line { none } else { :shorten(at) }
}

// Returns each change once, in the order of the moorings.
pub fn Plan.changes(self) -> List<Change> {
  var changes = List<Change>()
  for at in 0..@before.size {
    if @change_at(at) is some(change) { changes.push(change) }
  }

  changes
}

// The changes that it takes to clear a conflict.
pub type Remedy = one(Change) | either(Change, Change) | both(Change, Change)

// Returns none if the conflict remains.
pub fn Plan.remedy(self, pair: Pair) -> Remedy? {
  (a, b) = (pair.first, pair.second)
  if conflicts.could_touch(@after[a], @after[b]) { return none }
  match (@change_at(a), @change_at(b)) {
    (none, none) => panic("a conflict doesn't clear by itself")
    (some(only), none) | (none, some(only)) => :one(only)
    (some(first), some(second)) => {
      is_first_enough = not conflicts.could_touch(@after[a], @before[b])
      is_second_enough = not conflicts.could_touch(@before[a], @after[b])
      match (is_first_enough, is_second_enough) {
        (true, true) => :either(first, second)
        (true, false) => :one(first)
        (false, true) => :one(second)
        (false, false) => :both(first, second)
      }
    }
  }
}
