// What's promised to a harbormaster who follows any of the suggestions, in any order. The rules'
// numbers are those in NOTES.md.
part of plan

import ./harbor { Level }
import ./rules { overlap_in }
import ./weather { Knots }

// Going through the moorings in order gives each of the plan's changes once, and no other.
pub proof fn lists_each_change_once(plan: Plan, change: Change) {
  claim plan.suggests(change) == any at in 0..plan.after.size { plan.suggestion_at(at) == change }
  claim every at in 0..plan.after.size {
    if plan.suggestion_at(at) == change { at == change.first() }
  }
}

// Whether these are some of the plan's changes, with none there twice.
pub spec fn Plan.is_choice(self, made: [Change]) -> Bool {
  (every change in made { @suggests(change) }) and every j in 0..made.size {
    every i in 0..j { made[i] != made[j] }
  }
}

// A mooring once these changes have been made, one after another.
pub spec fn Plan.followed(self, made: [Change], at: Size) -> Mooring {
  require at < @harbor.size
  decreases made.size

  last = made.last() else return @harbor.mooring(at)
  earlier = made[..made.size - 1]
  present = @followed(earlier, at)
  match last {
    :shorten(it) | :refit(it) if it == at => Mooring { ..present, line: @mooring(at, :after).line }
    :swap(a, b) if a == at and b < @harbor.size => Mooring {
      ..present,
      boat: @followed(earlier, b).boat,
    }
    :swap(a, b) if b == at and a < @harbor.size => Mooring {
      ..present,
      boat: @followed(earlier, a).boat,
    }
    else => present
  }
}

// Rule 2. Two boats can touch in a condition only if those same boats, on the same moorings, could
// touch in it before, and overlapped by at least as much.
pub proof fn makes_no_new_conflict(
  plan: Plan,
  made: [Change],
  a: Size,
  b: Size,
  wind: Knots,
  tide: Level,
) {
  require numerics.hold(), plan.is_choice(made), a < plan.harbor.size, b < plan.harbor.size, a != b
  require any it in plan.weather.winds.speeds { identical(it, wind) }
  require plan.weather.tides.heights.has(tide)

  spec (first, second) = (plan.followed(made, a), plan.followed(made, b))
  claim if touch_in(first, second, wind, tide) {
    touch_in(plan.harbor.mooring(a), plan.harbor.mooring(b), wind, tide)
      and first.boat == plan.harbor.mooring(a).boat
      and second.boat == plan.harbor.mooring(b).boat
      and overlap_in(first, second, wind, tide)
        <= overlap_in(plan.harbor.mooring(a), plan.harbor.mooring(b), wind, tide)
  }

  following_picks_stages(plan, made, a)
  following_picks_stages(plan, made, b)
  if touch_in(first, second, wind, tide) {
    prove discs.distance(first.anchor, second.anchor) == discs.distance(second.anchor, first.anchor)
    touching_boat_has_not_grown(plan, made, a, b, wind, tide)
    touching_boat_has_not_grown(plan, made, b, a, wind, tide)
  }
}

// Rule 3. A mooring is as it was, or else its line is long enough and leaves its anchor at rest.
pub proof fn leaves_anchors_at_rest(plan: Plan, made: [Change], at: Size) {
  require plan.is_choice(made), at < plan.harbor.size

  spec (now, was) = (plan.followed(made, at), plan.harbor.mooring(at))
  claim identical(now, was) or not is_too_short(now, plan.weather)
  claim if numerics.hold() { identical(now, was) or not could_lift(now, plan.weather) }

  following_picks_stages(plan, made, at)
}

// Rule 7. A line is as it was, or else there's enough of it left to moor a boat on.
pub proof fn leaves_no_stub(plan: Plan, made: [Change], at: Size) {
  require plan.is_choice(made), at < plan.harbor.size

  spec (now, was) = (plan.followed(made, at), plan.harbor.mooring(at))
  claim identical(now.line, was.line) or not is_stub(now, plan.weather)

  following_picks_stages(plan, made, at)
}

// Rules 6 and 7. Once the change that's named for an anchor is made, no condition lifts it,
// whichever other changes are made too. A refit leaves enough line, and keeps the rope and the
// boat.
pub proof fn change_settles_anchor(plan: Plan, made: [Change], at: Size) {
  require plan.is_choice(made), at < plan.harbor.size

  spec (now, was) = (plan.followed(made, at), plan.harbor.mooring(at))
  claim if numerics.hold() and plan.change_at(at) is some(change) and made.has(change) {
    not could_lift(now, plan.weather)
  }

  claim if made.has(:refit(at)) {
    plan.change_at(at) == :refit(at)
      and not is_stub(now, plan.weather)
      and identical((now.line.rope, now.line.rope_weight), (was.line.rope, was.line.rope_weight))
      and now.boat == was.boat
  }

  following_picks_stages(plan, made, at)
}

// An anchor stays where it is, a line only grows by a refit, and a boat is never sent where it
// would newly ground.
pub proof fn grounds_no_boat(plan: Plan, made: [Change], at: Size) {
  require plan.is_choice(made), at < plan.harbor.size

  spec (now, was) = (plan.followed(made, at), plan.harbor.mooring(at))
  spec home = plan.harbor.mooring(plan.after[at].partner)
  claim now.anchor == was.anchor and now.depth == was.depth
  claim now.line.length() <= was.line.length() or made.has(:refit(at))
  claim now.boat == was.boat or (now.boat == home.boat and may_move(home, now, plan.weather))

  following_picks_stages(plan, made, at)
}

pub spec fn Remedy.is_among(self, made: [Change]) -> Bool {
  match self {
    :one(change) => made.has(change)
    :either(a, b) => made.has(a) or made.has(b)
    :both(a, b) => made.has(a) and made.has(b)
  }
}

// Rule 6. A conflict is gone once its remedy is made, whichever other changes are made too.
pub proof fn remedy_clears(plan: Plan, made: [Change], conflict: Conflict) {
  require numerics.hold(), plan.is_choice(made), conflict.is_in(plan.harbor)

  spec (first, second) = (plan.followed(made, conflict.first), plan.followed(made, conflict.second))
  claim if plan.remedy(conflict) is some(remedy) and remedy.is_among(made) {
    not could_touch(first, second, plan.weather)
  }

  following_picks_stages(plan, made, conflict.first)
  following_picks_stages(plan, made, conflict.second)
  no_change_is_no_change(plan, conflict.first)
  no_change_is_no_change(plan, conflict.second)
}

// With every change made, the conflicts that are gone are just those that are counted as cleared.
pub proof fn cleared_conflicts_are_gone(plan: Plan, made: [Change], conflict: Conflict) {
  require numerics.hold(), plan.is_choice(made), conflict.is_in(plan.harbor)
  require every change: Change {
    if plan.suggests(change) { made.has(change) }
  }

  spec (first, second) = (plan.followed(made, conflict.first), plan.followed(made, conflict.second))
  claim if plan.clears(conflict) returns is_cleared {
    is_cleared != could_touch(first, second, plan.weather)
  }

  following_picks_stages(plan, made, conflict.first)
  following_picks_stages(plan, made, conflict.second)
  no_change_is_no_change(plan, conflict.first)
}
