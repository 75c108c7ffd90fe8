// How a plan checks a swap. Both boats have to end up clear of everybody.
part of plan

// A boat may move to a mooring where it always floats, or to one that's no shallower than its own.
pub inline fn is_deep_enough(from: Mooring, to: Mooring, low_tide: Meters) -> Bool {
  to.depth >= from.depth or to.depth + low_tide > from.boat.draft
}

// Whether one mooring, at either stage, could touch another that has this swing.
inline fn Plan.could_reach(
  self,
  at: Size,
  stage: Stage,
  other: Mooring,
  swing: Swing,
  apart: Meters,
) -> Bool {
  proved require at < @harbor.size,
    apart == discs.distance(other.anchor, @harbor.mooring(at).anchor)
  proved require not numerics.hold() or swing.describes(other, @weather)
  claim if numerics.hold() { result == could_touch(other, @mooring(at, stage), @weather) }

  swings_touch(swing, @swing(at, stage), apart, @weather, () => (other, @mooring(at, stage)))
}

// Whether a mooring with this swing is clear of every other but a and b.
simd fn Plan.is_clear_of_others(self, proposed: Mooring, swing: Swing, a: Size, b: Size) -> Bool {
  proved require not numerics.hold() or swing.describes(proposed, @weather)
  proved require proposed.line.length() + proposed.boat.length <= @harbor.longest_swing()
  claim if numerics.hold() {
    result == every other in 0..@harbor.size {
      other == a or other == b or @is_clear_of(proposed, other)
    }
  }

  for it in @circles_near(proposed, swing) {
    if it.number == a or it.number == b { continue }
    if @could_reach(it.number, :before, proposed, swing, it.apart) { return false }
    if @could_reach(it.number, :after, proposed, swing, it.apart) { return false }
  }

  true
}

// Returns the outcomes of a swap, if both boats then float, touch nobody, and leave their anchors
// at rest.
fn Plan.try_swap(self, a: Size, b: Size) -> (Outcome, Outcome)? {
  proved require a < @harbor.size, b < @harbor.size, a != b
  claim if result is some((at_a, at_b)) {
    at_a.partner == b
      and at_b.partner == a
      and is_safe(at_a, a, @harbor, @weather)
      and is_safe(at_b, b, @harbor, @weather)
  }

  claim if numerics.hold() and result is some((at_a, at_b)) {
    @is_clear_swap(changed(at_a, a, @harbor), changed(at_b, b, @harbor), a, b)
  }

  (first, second, low_tide) = (@harbor.mooring(a), @harbor.mooring(b), @weather.tides.low())
  if not is_deep_enough(first, second, low_tide) or not is_deep_enough(second, first, low_tide) {
    return none
  }

  (at_a, at_b) = (Mooring { ..first, boat: second.boat }, Mooring { ..second, boat: first.boat })
  [swing_a, swing_b] = swing.solve([at_a, at_b], @weather) else panic("there are two")
  if swing_a.is_lifted() or swing_b.is_lifted() { return none }

  apart = discs.distance(first.anchor, second.anchor)
  if swings_touch(swing_a, swing_b, apart, @weather, () => (at_a, at_b))
      or not @is_clear_of_others(at_a, swing_a, a, b)
      or not @is_clear_of_others(at_b, swing_b, a, b) {
    return none
  }

  outcomes =
    (Outcome { swing: swing_a, partner: u32(b) }, Outcome { swing: swing_b, partner: u32(a) })
  prove identical(changed(outcomes.0, a, @harbor), at_a)

  prove identical(changed(outcomes.1, b, @harbor), at_b)

  outcomes
}

// Has two boats trade moorings, if neither has a change yet and the swap is safe.
pub fn Plan.swap(edit self, a: Size, b: Size) -> Bool {
  require a < @before.size, b < @before.size

  claim identical(@before, old @before)
  claim identical(@harbor, old @harbor) and identical(@weather, old @weather)
  claim if result { @after[a].partner == b } else { @after == old @after }

  if a == b or @change_at(a) is not none or @change_at(b) is not none { return false }
  (at_a, at_b) = @try_swap(a, b) else return false
  proof swap_keeps_boats_clear(self, a, b, at_a, at_b)
  growth = max(at_a.swing.widest() - @before[a].widest(), at_b.swing.widest() - @before[b].widest())
  @most_growth = max(@most_growth, growth)
  @after[a] = at_a
  @after[b] = at_b
  true
}
