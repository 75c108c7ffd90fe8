import ./fixtures { changes_in, harbor_of, weather_of }

// In a calm, each radius is 35 m.
fn plan_for(second_x: Int) -> Plan {
  moorings =
    harbor_of(["A,0,0,4,30,8,0,0,Auk,9,3,1.5,1.4", "B,{second_x},0,4,30,8,0,0,Brant,9,3,1.5,1.4"])
  Plan(moorings, weather_of("0", "0,3"))
}

// Asks for one line to be cut to this length, and returns whether it was.
fn Plan.cut_to(edit self, at: Size, length: Int) -> Bool {
  var cuts = List.filled(@before.size, CutLength(0))
  cuts[at] = i32(@harbor.mooring(at).line.length().units - 100 * length)
  @shorten(cuts)
  @mooring(at, :after).line.length() == Meters(length)
}

test "a line that's too short, or a cut that's longer than the line, is refused" {
  var plan = plan_for(60)
  expect not plan.cut_to(0, each(-1, 7))
  expect plan.after == plan_for(60).after
}

test "a cut has to leave twice the water at high tide" {
  var plan = plan_for(60)
  expect not plan.cut_to(0, 13)
  expect plan.cut_to(0, 14)
}

test "a line that a wind would lift is refused" {
  moorings = harbor_of(["A,0,0,4,30,8,0,0,Auk,9,3,1.5,1.4"])
  var plan = Plan(moorings, weather_of("0,30", "0,3"))
  expect not plan.cut_to(0, 15)
  expect plan.cut_to(0, 25)
  expect changes_in(plan) == [:shorten(0)]
}

fn remedy_with(first_length: Int, second_length: Int) -> Remedy? {
  var plan = plan_for(60)
  expect plan.cut_to(0, first_length) and plan.cut_to(1, second_length)
  plan.remedy(Conflict(0, 1, 60))
}

test "a remedy names just the changes that are needed" {
  expect remedy_with(25, 25) is none
  expect remedy_with(24, 25) == :both(:shorten(0), :shorten(1))
  expect remedy_with(19, each(25, 30)) == :one(:shorten(0))
  expect remedy_with(each(25, 30), 19) == :one(:shorten(1))
  expect remedy_with(19, 19) == :either(:shorten(0), :shorten(1))
}

// In a calm, each radius is 16 m plus the boat's length. A and B hold dinghies, 45 m apart.
fn plan_with_yachts_far_off() -> Plan {
  moorings = harbor_of([
    "A,0,0,4,20,8,0,0,Auk,4,2,1,0.3",
    "B,45,0,4,20,8,0,0,Brant,4,2,1,0.3",
    "C,0,500,4,20,8,0,0,Coot,8,3,1.5,1.4",
    "D,0,600,4,20,8,0,0,Dunlin,8,3,1.5,1.4",
    "E,0,700,4,20,8,0,0,Eider,12,3,1.5,1.4",
  ])
  Plan(moorings, weather_of("0", "0,3"))
}

test "two swaps that are safe alone, but not together, aren't both accepted" {
  var plan = plan_with_yachts_far_off(), other_plan = plan_with_yachts_far_off()
  expect other_plan.swap(1, 3)
  expect plan.swap(0, 2)
  expect not plan.swap(1, 3)
}

test "a swap that's only safe after another change is refused" {
  var plan = plan_with_yachts_far_off()
  expect plan.cut_to(1, 14)
  expect not plan.swap(0, 4)
}

test "a mooring is in one change at most" {
  var plan = plan_with_yachts_far_off()
  expect plan.swap(2, 3) and plan.cut_to(4, 19)
  expect not plan.swap(0, 0) and not plan.swap(0, 2) and not plan.swap(3, 0)
  expect not plan.cut_to(2, 19)
  expect changes_in(plan) == [:swap(2, 3), :shorten(4)]
}

fn chain_of(length: Meters) -> Chain { Chain { centimeters: i32(length.units), grade: 800 } }

test "a chain that would leave a stub, or lift its anchor, is refused" {
  moorings = harbor_of(["A,0,0,4,6,8,0,0,Auk,9,3,1.5,1.4"])
  var calm = Plan(moorings, weather_of("0", "0,3")), windy = Plan(moorings, weather_of("30", "0,3"))
  expect calm.refit(0, chain_of(13.99)) == :unsuitable and calm.refit(0, chain_of(14)) == :fitted
  expect windy.refit(0, chain_of(15)) == :unsuitable and windy.refit(0, chain_of(25)) == :fitted
  expect changes_in(windy) == [:refit(0)]
}

// In a calm, each radius is 5 m more than its chain, which is too short.
fn plan_with_short_lines(second_x: Int) -> Plan {
  moorings =
    harbor_of(["A,0,0,4,6,8,0,0,Auk,9,3,1.5,1.4", "B,{second_x},0,4,6,8,0,0,Brant,9,3,1.5,1.4"])
  Plan(moorings, weather_of("0", "0,3"))
}

test "two refits that are safe alone, but not together, aren't both accepted" {
  var plan = plan_with_short_lines(60)
  expect plan.refit(0, chain_of(25)) == :fitted
  expect plan.refit(1, chain_of(25)) == :blocked(0)
  expect plan.refit(1, chain_of(24.99)) == :fitted
}

test "a boat is in the way though it's far beyond the reach of any present line" {
  var near = plan_with_short_lines(1016), far = plan_with_short_lines(2010)
  expect near.refit(0, chain_of(1000)) == :blocked(1)
  expect near.refit(0, chain_of(995)) == :fitted and near.refit(1, chain_of(14)) == :blocked(0)
  expect far.refit(0, chain_of(1000)) == :fitted and far.refit(1, chain_of(1000)) == :blocked(0)
}

test "a refit that's only safe after another change is refused" {
  var plan = plan_for(71)
  expect plan.refit(0, chain_of(14)) == :fitted
  expect plan.refit(1, chain_of(31)) == :blocked(0)
}

test "a swapped boat has to be clear of a refit, whether or not that's made" {
  var longer = plan_with_yachts_far_off(), shorter = copy longer, swapped = copy longer
  expect longer.refit(1, chain_of(21)) == :fitted and not longer.swap(0, 2)
  expect shorter.refit(1, chain_of(14)) == :fitted and not shorter.swap(0, 4)
  expect swapped.swap(0, 2) and swapped.refit(1, chain_of(21)) == :blocked(0)
}

test "a refitted mooring has no other change" {
  var plan = plan_with_yachts_far_off()
  expect plan.refit(0, chain_of(19)) == :fitted
  expect not plan.swap(0, 2) and not plan.cut_to(0, 18)
  expect plan.swap(2, 3) and plan.cut_to(4, 19)
  expect plan.refit(each(0, 2, 4), chain_of(18)) == :unsuitable
  expect changes_in(plan) == [:refit(0), :swap(2, 3), :shorten(4)]
}

// Gives the first moorings chains of these lengths, and returns what they're rounded to.
fn rounded_lengths(take plan: Plan, lengths: [Meters]) -> List<Meters> {
  for at, length in lengths { expect plan.refit(at, chain_of(length)) == :fitted }
  plan.round_up_chains()
  plan.after.filter_map(it => (try it.chain).length())
}

test "a chain isn't rounded up if its boat could then touch another" {
  expect rounded_lengths(plan_with_short_lines(38), [20.1]) == [21]
  expect rounded_lengths(plan_with_short_lines(37), [20.1]) == [20.1]
}

test "where there's room to round only one of two chains, the first that fits gets it" {
  expect rounded_lengths(plan_with_short_lines(53), [20.1, 20.1]) == [21, 21]
  expect rounded_lengths(plan_with_short_lines(52), [20.1, 20.1]) == [21, 20.1]
}

test "a chain is rounded up in a conflict that's already there, unless the overlap would grow" {
  for (present, expected) in [("30", Meters(30)), ("29.99", Meters(29.5))] {
    moorings =
      harbor_of(["A,0,0,4,{present},8,0,0,Auk,9,3,1.5,1.4", "B,60,0,4,30,8,0,0,Brant,9,3,1.5,1.4"])
    expect rounded_lengths(Plan(moorings, weather_of("0", "0,3")), [29.5]) == [expected]
  }
}

test "rounding doesn't count on a neighbor's shorter chain" {
  expect rounded_lengths(plan_for(71), [14, 30.5]) == [14, 30.5]
}
