// Why a cut, a swap or a refit keeps a Plan's claims.
part of plan

proof fn touching_is_mutual(a: Mooring, b: Mooring, weather: Weather) {
  claim could_touch(a, b, weather) == could_touch(b, a, weather)

  prove discs.distance(a.anchor, b.anchor) == discs.distance(b.anchor, a.anchor)
}

proof fn search_is_wide_enough(
  plan: Plan,
  proposed: Mooring,
  swing: Swing,
  other: Size,
  stage: Stage,
) {
  require numerics.hold(), other < plan.harbor.size, swing.describes(proposed, plan.weather)
  require proposed.longest_swing() <= plan.longest_swing

  spec apart = discs.distance(proposed.anchor, plan.harbor.mooring(other).anchor)
  claim if could_touch(proposed, plan.mooring(other, stage), plan.weather) {
    apart <= swing.widest() + plan.most_growth + plan.before[other].widest()
      and apart <= plan.longest_swing * 2
  }

  if could_touch(proposed, plan.mooring(other, stage), plan.weather) {
    conflicts.touching_boats_are_near(
      swing,
      plan.swing(other, stage),
      proposed,
      plan.mooring(other, stage),
      plan.weather,
    )
  }
}

// A boat that stays on its old chain swings no farther than it did, in any condition.
proof fn cut_draws_in(it: Outcome, at: Size, harbor: Harbor, weather: Weather) {
  require numerics.hold(), is_safe(it, at, harbor, weather), it.partner == at, it.chain is none

  spec (now, was) = (changed(it, at, harbor), harbor.mooring(at))
  claim now.anchor == was.anchor and now.boat == was.boat
  claim every wind in weather.winds.speeds {
    every tide in weather.tides.heights { radius_in(now, wind, tide) <= radius_in(was, wind, tide) }
  } by {
    numerics.shorter_line(was, Meters.units(it.cut), wind, tide)
  }
}

proof fn cut_stays_clear(boat: Mooring, it: Outcome, at: Size, harbor: Harbor, weather: Weather) {
  require numerics.hold(), is_safe(it, at, harbor, weather), it.partner == at, it.chain is none
  require not could_touch(boat, harbor.mooring(at), weather)
  claim not could_touch(boat, changed(it, at, harbor), weather)

  cut_draws_in(it, at, harbor, weather)
}

proof fn cuts_keep_boats_clear(was: [Outcome], now: [Outcome], harbor: Harbor, weather: Weather) {
  require moved_boats_are_clear(was, harbor, weather), now.size == was.size
  require every at, it in was { it.partner < was.size and was[it.partner].partner == at }
  require every at, it in now { is_same_or_cut(it, was[at], at, harbor, weather) }
  claim moved_boats_are_clear(now, harbor, weather)

  prove every at, it in now {
    every other in 0..now.size {
      if numerics.hold() and it.partner != at and now[other] != was[other] {
        not could_touch(changed(it, at, harbor), changed(now[other], other, harbor), weather)
      }
    }
  } by {
    cut_stays_clear(changed(it, at, harbor), now[other], other, harbor, weather)
  }
}

// Whether these two, on moorings a and b, are clear of each other and of all the rest.
spec fn Plan.is_clear_swap(self, at_a: Mooring, at_b: Mooring, a: Int, b: Int) -> Bool {
  not could_touch(at_a, at_b, @weather) and every other in 0..@harbor.size {
    other == a or other == b or (@is_clear_of(at_a, other) and @is_clear_of(at_b, other))
  }
}

proof fn swap_keeps_boats_clear(plan: Plan, a: Size, b: Size, at_a: Outcome, at_b: Outcome) {
  spec harbor = plan.harbor

  require a < harbor.size, b < harbor.size, a != b, at_a.partner == b, at_b.partner == a
  require plan.after[a].partner == a, plan.after[b].partner == b
  require not numerics.hold()
    or plan.is_clear_swap(changed(at_a, a, harbor), changed(at_b, b, harbor), a, b)

  claim moved_boats_are_clear(
    plan.after.with_item_at(a, at_a).with_item_at(b, at_b),
    harbor,
    plan.weather,
  )

  touching_is_mutual(changed(at_a, a, harbor), changed(at_b, b, harbor), plan.weather)

  // The two boats are clear of those that moved earlier, so those are still clear too.
  prove every at, it in plan.after {
    if numerics.hold() and at != a and at != b {
      not could_touch(changed(it, at, harbor), changed(at_a, a, harbor), plan.weather)
        and not could_touch(changed(it, at, harbor), changed(at_b, b, harbor), plan.weather)
    }
  }
}

// Whether a mooring is among the neighbors at each stage in which it could touch the proposal.
spec fn Plan.is_covered(self, other: Int, neighbors: [Neighbor], proposed: Mooring) -> Bool {
  require 0 <= other < @harbor.size

  (not could_touch(proposed, @harbor.mooring(other), @weather)
      or any it in neighbors { it.at == other and it.stage is :before })
    and (@change_at(other) is none
      or not could_touch(proposed, changed(@after[other], other, @harbor), @weather)
      or any it in neighbors { it.at == other and it.stage is :after })
}

// Whether nobody is in the way of a mooring's proposal, with or without their own change.
spec fn Plan.fits(self, at: Int, proposed: Mooring) -> Bool {
  require 0 <= at < @harbor.size

  was = @harbor.mooring(at)
  every other in 0..@harbor.size {
    other == at
      or (not is_in_way(@harbor.mooring(other), was, proposed, @weather)
        and not is_in_way(changed(@after[other], other, @harbor), was, proposed, @weather))
  }
}

// If a boat isn't in the way of a refit, it only touches the new circle where it touched the old.
proof fn refit_comes_no_nearer(other: Mooring, was: Mooring, now: Mooring, weather: Weather) {
  require now.anchor == was.anchor, not is_in_way(other, was, now, weather)
  claim every wind in weather.winds.speeds {
    every tide in weather.tides.heights {
      if touch_in(other, now, wind, tide) { touch_in(other, was, wind, tide) }
    }
  }

  prove discs.distance(other.anchor, now.anchor) == discs.distance(now.anchor, other.anchor)
}

proof fn refit_keeps_boats_clear(plan: Plan, at: Size, outcome: Outcome) {
  spec (harbor, weather) = (plan.harbor, plan.weather)

  require at < harbor.size, plan.after[at].partner == at, outcome.partner == at
  require not numerics.hold() or plan.fits(at, changed(outcome, at, harbor))

  claim moved_boats_are_clear(plan.after.with_item_at(at, outcome), harbor, weather)

  (was, now) = (harbor.mooring(at), changed(outcome, at, harbor))
  prove every other, it in plan.after {
    if numerics.hold() and it.partner != other {
      not could_touch(changed(it, other, harbor), now, weather)
    }
  } by {
    refit_comes_no_nearer(changed(it, other, harbor), was, now, weather)
  }
}

proof fn refit_keeps_others_fitting(plan: Plan, at: Size, outcome: Outcome) {
  spec (harbor, weather) = (plan.harbor, plan.weather)

  require at < harbor.size
  require not numerics.hold() or plan.fits(at, changed(outcome, at, harbor))

  claim refits_fit(plan.after.with_item_at(at, outcome), harbor, weather)

  (was, now) = (harbor.mooring(at), changed(outcome, at, harbor))
  prove every other, it in plan.after {
    if numerics.hold() and it.chain is not none and other != at {
      not is_in_way(now, harbor.mooring(other), changed(it, other, harbor), weather)
    }
  } by {
    refit_comes_no_nearer(changed(it, other, harbor), was, now, weather)
  }
}

// Whether a mooring's change is among those that are made.
spec fn Plan.stage(self, made: [Change], at: Size) -> Stage {
  require at < @harbor.size

  if @change_at(at) is some(change) and made.has(change) { :after } else { :before }
}

proof fn no_change_is_no_change(plan: Plan, at: Size) {
  require at < plan.harbor.size
  claim if plan.change_at(at) is none {
    identical(plan.mooring(at, :after), plan.mooring(at, :before))
  }
}

proof fn following_picks_stages(plan: Plan, made: [Change], at: Size) {
  require plan.is_choice(made), at < plan.harbor.size
  decreases made.size
  claim identical(plan.followed(made, at), plan.mooring(at, plan.stage(made, at)))

  last = made.last() else return
  earlier = made[..made.size - 1]
  partner = plan.after[at].partner
  following_picks_stages(plan, earlier, at)
  following_picks_stages(plan, earlier, partner)
  prove plan.suggests(last) and not earlier.has(last)
}

proof fn only_boats_that_stay_touch(plan: Plan, made: [Change], a: Size, b: Size) {
  require numerics.hold(), a < plan.harbor.size, b < plan.harbor.size, a != b

  spec (first, second) = (plan.stage(made, a), plan.stage(made, b))
  claim if first is :after and plan.after[a].partner != a {
    not could_touch(plan.mooring(a, first), plan.mooring(b, second), plan.weather)
  }
}

// In a condition where a boat touches another, it swings no farther than it did.
proof fn touching_boat_has_not_grown(
  plan: Plan,
  made: [Change],
  a: Size,
  b: Size,
  wind: Knots,
  tide: Level,
) {
  require numerics.hold(), a < plan.harbor.size, b < plan.harbor.size, a != b
  require any it in plan.weather.winds.speeds { identical(it, wind) }
  require plan.weather.tides.heights.has(tide)

  spec (now, was) = (plan.mooring(a, plan.stage(made, a)), plan.harbor.mooring(a))
  spec other = plan.mooring(b, plan.stage(made, b))

  require touch_in(now, other, wind, tide)

  claim radius_in(now, wind, tide) <= radius_in(was, wind, tide)
  claim now.anchor == was.anchor and now.boat == was.boat

  // The two could touch, so neither has been swapped.
  prove could_touch(now, other, plan.weather)
  only_boats_that_stay_touch(plan, made, a, b)
  touching_is_mutual(now, other, plan.weather)
  only_boats_that_stay_touch(plan, made, b, a)
  prove plan.stage(made, a) is :before or plan.after[a].partner == a
  prove plan.stage(made, b) is :before or plan.after[b].partner == b
  if plan.stage(made, a) is :after and plan.after[a].chain is none {
    cut_draws_in(plan.after[a], a, plan.harbor, plan.weather)
  }

  // If the other's line is cut, it touches no more than it did, so it's still not in the way.
  if plan.stage(made, b) is :after and plan.after[b].chain is none {
    cut_draws_in(plan.after[b], b, plan.harbor, plan.weather)
    prove touch_in(now, plan.harbor.mooring(b), wind, tide)
  }

  // Nobody is in the way of a refit.
  if plan.stage(made, a) is :after and plan.after[a].chain is not none {
    uncut = if plan.after[b].chain is none { plan.harbor.mooring(b) } else { other }
    prove touch_in(now, uncut, wind, tide) and not is_in_way(uncut, was, now, plan.weather)
    unfold is_in_way(uncut, was, now, plan.weather)
  }
}
