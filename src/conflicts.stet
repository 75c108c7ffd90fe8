// Finds the boats that could touch: those whose swing circles meet in some condition.
import ./discs { Pair }
import ./harbor { Meters }
import ./swing { Swing }

pub fn distance(a: Swing, b: Swing) -> Meters { discs.distance(a.mooring.anchor, b.mooring.anchor) }

// Returns the first condition in which two boats could touch.
pub fn first_touch(a: Swing, b: Swing) -> Size? {
  require a.radii.size == b.radii.size

  if not a.widest_disc().meets(b.widest_disc()) { return none }
  apart = distance(a, b)
  for condition, radius in a.radii {
    if apart <= radius + b.radii[condition] { return condition }
  }

  none
}

pub fn could_touch(a: Swing, b: Swing) -> Bool { first_touch(a, b) is not none }

// Returns how far two circles reach into each other in the worst condition.
pub fn overlap(a: Swing, b: Swing) -> Meters {
  var together: Meters = 0
  for condition, radius in a.radii { together = max(together, radius + b.radii[condition]) }
  together - distance(a, b)
}

// Returns each pair of boats that could touch, in the order of the input.
pub fn find(swings: [Swing]) -> List<Pair> {
  near = discs.meeting_pairs(swings.map(swing => swing.widest_disc()))
  near.filter(pair => could_touch(swings[pair.first], swings[pair.second]))
}
