// Finds the boats that could touch: those whose swing circles meet in some condition.
import ./discs { Pair }
import ./harbor { Meters }
import ./swing { Swing }

pub fn distance(a: Swing, b: Swing) -> Meters { discs.distance(a.mooring.anchor, b.mooring.anchor) }

pub spec fn touch_in(a: Swing, b: Swing, condition: Int) -> Bool {
  0 <= condition < min(a.radii.size, b.radii.size)
    and discs.distance(a.mooring.anchor, b.mooring.anchor)
      <= a.radii[condition] + b.radii[condition]
}

pub spec fn never_touch(a: Swing, b: Swing) -> Bool {
  every condition in 0..a.radii.size { not touch_in(a, b, condition) }
}

pub proof fn touching_is_mutual(a: Swing, b: Swing) { claim never_touch(a, b) == never_touch(b, a) }

// Returns the first condition in which two boats could touch.
pub fn first_touch(a: Swing, b: Swing) -> Size? {
  require a.radii.size == b.radii.size

  claim (result is none) == never_touch(a, b)
  claim if result is some(first) {
    touch_in(a, b, first) and every earlier in 0..first { not touch_in(a, b, earlier) }
  }

  if not a.widest_disc().meets(b.widest_disc()) { return none }
  apart = distance(a, b)
  for condition, radius in a.radii {
    if apart <= radius + b.radii[condition] { return condition }
  }

  none
}

pub fn could_touch(a: Swing, b: Swing) -> Bool {
  claim result == not never_touch(a, b)

  first_touch(a, b) is not none
}

// Returns how far two circles reach into each other in the worst condition.
pub fn overlap(a: Swing, b: Swing) -> Meters {
  var together: Meters = 0
  for condition, radius in a.radii { together = max(together, radius + b.radii[condition]) }
  together - distance(a, b)
}

// Returns each pair of boats that could touch, in the order of the input.
pub fn find(swings: [Swing]) -> List<Pair> {
  claim every pair in result {
    pair.second < swings.size and not never_touch(swings[pair.first], swings[pair.second])
  }

  claim every j in 0..swings.size {
    every i in 0..j {
      never_touch(swings[i], swings[j]) or result.has(Pair { first: i, second: j })
    }
  }

  claim every j in 0..result.size {
    every i in 0..j { result[i] != result[j] }
  }

  near = discs.meeting_pairs(swings.map(swing => swing.widest_disc()))
  near.filter(pair => could_touch(swings[pair.first], swings[pair.second]))
}
