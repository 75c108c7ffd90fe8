// Why a cut or a swap keeps a Plan's claims.
part of plan

proof fn touching_is_mutual(a: Mooring, b: Mooring, weather: Weather) {
  claim could_touch(a, b, weather) == could_touch(b, a, weather)

  prove discs.distance(a.anchor, b.anchor) == discs.distance(b.anchor, a.anchor)
}

proof fn search_is_wide_enough(
  plan: Plan,
  proposed: Mooring,
  swing: Swing,
  other: Size,
  stage: Stage,
) {
  require numerics.hold(), other < plan.harbor.size, swing.describes(proposed, plan.weather)
  require proposed.line.length() + proposed.boat.length <= plan.harbor.longest_swing()

  spec apart = discs.distance(proposed.anchor, plan.harbor.mooring(other).anchor)
  claim if could_touch(proposed, plan.mooring(other, stage), plan.weather) {
    apart <= swing.widest() + plan.most_growth + plan.before[other].widest()
      and apart <= plan.harbor.longest_swing() * 2
  }

  if could_touch(proposed, plan.mooring(other, stage), plan.weather) {
    conflicts.touching_boats_are_near(
      swing,
      plan.swing(other, stage),
      proposed,
      plan.mooring(other, stage),
      plan.weather,
    )
  }
}

// A boat that stays swings no farther than it did, in any condition.
proof fn cut_draws_in(it: Outcome, at: Size, harbor: Harbor, weather: Weather) {
  require numerics.hold(), is_safe(it, at, harbor, weather), it.partner == at

  spec (now, was) = (changed(it, at, harbor), harbor.mooring(at))
  claim now.anchor == was.anchor and now.boat == was.boat
  claim every wind in weather.winds.speeds {
    every tide in weather.tides.heights { radius_in(now, wind, tide) <= radius_in(was, wind, tide) }
  } by {
    numerics.shorter_line(was, Meters.units(it.cut), wind, tide)
  }
}

proof fn cut_stays_clear(boat: Mooring, it: Outcome, at: Size, harbor: Harbor, weather: Weather) {
  require numerics.hold(), is_safe(it, at, harbor, weather), it.partner == at
  require not could_touch(boat, harbor.mooring(at), weather)
  claim not could_touch(boat, changed(it, at, harbor), weather)

  cut_draws_in(it, at, harbor, weather)
}

proof fn cuts_keep_boats_clear(was: [Outcome], now: [Outcome], harbor: Harbor, weather: Weather) {
  require moved_boats_are_clear(was, harbor, weather), now.size == was.size
  require every at, it in was { it.partner < was.size and was[it.partner].partner == at }
  require every at, it in now { is_same_or_cut(it, was[at], at, harbor, weather) }
  claim moved_boats_are_clear(now, harbor, weather)

  prove every at, it in now {
    every other in 0..now.size {
      if numerics.hold() and it.partner != at and now[other] != was[other] {
        not could_touch(changed(it, at, harbor), changed(now[other], other, harbor), weather)
      }
    }
  } by {
    cut_stays_clear(changed(it, at, harbor), now[other], other, harbor, weather)
  }
}

// Whether these two, on moorings a and b, are clear of each other and of all the rest.
spec fn Plan.is_clear_swap(self, at_a: Mooring, at_b: Mooring, a: Int, b: Int) -> Bool {
  not could_touch(at_a, at_b, @weather) and every other in 0..@harbor.size {
    other == a or other == b or (@is_clear_of(at_a, other) and @is_clear_of(at_b, other))
  }
}

proof fn swap_keeps_boats_clear(plan: Plan, a: Size, b: Size, at_a: Outcome, at_b: Outcome) {
  spec harbor = plan.harbor

  require a < harbor.size, b < harbor.size, a != b, at_a.partner == b, at_b.partner == a
  require plan.after[a].partner == a, plan.after[b].partner == b
  require not numerics.hold()
    or plan.is_clear_swap(changed(at_a, a, harbor), changed(at_b, b, harbor), a, b)

  claim moved_boats_are_clear(
    plan.after.with_item_at(a, at_a).with_item_at(b, at_b),
    harbor,
    plan.weather,
  )

  touching_is_mutual(changed(at_a, a, harbor), changed(at_b, b, harbor), plan.weather)

  // The two boats are clear of those that moved earlier, so those are still clear too.
  prove every at, it in plan.after {
    if numerics.hold() and at != a and at != b {
      not could_touch(changed(it, at, harbor), changed(at_a, a, harbor), plan.weather)
        and not could_touch(changed(it, at, harbor), changed(at_b, b, harbor), plan.weather)
    }
  } by {
    touching_is_mutual(changed(it, at, harbor), changed(at_a, a, harbor), plan.weather)
    touching_is_mutual(changed(it, at, harbor), changed(at_b, b, harbor), plan.weather)
  }
}

// Whether a mooring's change is among those that are made.
spec fn Plan.stage(self, made: [Change], at: Size) -> Stage {
  require at < @harbor.size

  if @change_at(at) is some(change) and made.has(change) { :after } else { :before }
}

proof fn no_change_is_no_change(plan: Plan, at: Size) {
  require at < plan.harbor.size
  claim if plan.change_at(at) is none {
    identical(plan.mooring(at, :after), plan.mooring(at, :before))
  }
}

proof fn following_picks_stages(plan: Plan, made: [Change], at: Size) {
  require plan.is_choice(made), at < plan.harbor.size
  decreases made.size
  claim identical(plan.followed(made, at), plan.mooring(at, plan.stage(made, at)))

  last = made.last() else return
  earlier = made[..made.size - 1]
  partner = plan.after[at].partner
  following_picks_stages(plan, earlier, at)
  following_picks_stages(plan, earlier, partner)
  prove plan.suggests(last) and not earlier.has(last)
  prove is_safe(plan.after[at], at, plan.harbor, plan.weather)
  prove made == earlier + [last]
  unfold changed(plan.after[at], at, plan.harbor)
  unfold plan.followed(made, at)
  cases plan.change_at(at) == last
}

proof fn only_boats_that_stay_touch(plan: Plan, made: [Change], a: Size, b: Size) {
  require numerics.hold(), a < plan.harbor.size, b < plan.harbor.size, a != b

  spec (first, second) = (plan.stage(made, a), plan.stage(made, b))
  claim if first is :after and plan.after[a].partner != a {
    not could_touch(plan.mooring(a, first), plan.mooring(b, second), plan.weather)
  }
}
