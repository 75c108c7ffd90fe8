import ./fixtures { harbor_of, weather_of }

// In a calm, each radius is 35 m.
fn plan_for(second_x: Int) -> Plan {
  moorings =
    harbor_of(["A,0,0,4,30,8,0,0,Auk,9,3,1.5,1.4", "B,{second_x},0,4,30,8,0,0,Brant,9,3,1.5,1.4"])
  Plan(moorings.moorings(), weather_of("0", "0,3").conditions())
}

fn chain_of(length: Int) -> Line {
  Line { chain: harbor.Meters(length), chain_weight: 8.0, rope: 0, rope_weight: 0.0 }
}

test "a line that's longer, or too short, is refused" {
  var plan = plan_for(60)
  expect not plan.shorten(0, chain_of(each(31, 7)))
  expect plan.after == plan.before
}

test "a line that a wind would lift is refused" {
  moorings = harbor_of(["A,0,0,4,30,8,0,0,Auk,9,3,1.5,1.4"])
  var plan = Plan(moorings.moorings(), weather_of("0,30", "0,3").conditions())
  expect not plan.shorten(0, chain_of(15))
  expect plan.shorten(0, chain_of(25))
  expect plan.changes() == [:shorten(0)]
}

fn remedy_with(first_length: Int, second_length: Int) -> Remedy? {
  var plan = plan_for(60)
  expect plan.shorten(0, chain_of(first_length)) and plan.shorten(1, chain_of(second_length))
  plan.remedy(Pair { first: 0, second: 1 })
}

test "a remedy names just the changes that are needed" {
  expect remedy_with(25, 25) is none
  expect remedy_with(24, 25) == :both(:shorten(0), :shorten(1))
  expect remedy_with(19, each(25, 30)) == :one(:shorten(0))
  expect remedy_with(each(25, 30), 19) == :one(:shorten(1))
  expect remedy_with(19, 19) == :either(:shorten(0), :shorten(1))
}

// In a calm, each radius is 16 m plus the boat's length. A and B hold dinghies, 45 m apart.
fn plan_with_yachts_far_off() -> Plan {
  moorings = harbor_of([
    "A,0,0,4,20,8,0,0,Auk,4,2,1,0.3",
    "B,45,0,4,20,8,0,0,Brant,4,2,1,0.3",
    "C,0,500,4,20,8,0,0,Coot,8,3,1.5,1.4",
    "D,0,600,4,20,8,0,0,Dunlin,8,3,1.5,1.4",
    "E,0,700,4,20,8,0,0,Eider,12,3,1.5,1.4",
  ])
  Plan(moorings.moorings(), weather_of("0", "0,3").conditions())
}

test "two swaps that are safe alone, but not together, aren't both accepted" {
  var plan = plan_with_yachts_far_off(), other_plan = plan_with_yachts_far_off()
  expect other_plan.swap(1, 3)
  expect plan.swap(0, 2)
  expect not plan.swap(1, 3)
}

test "a swap that's only safe after another change is refused" {
  var plan = plan_with_yachts_far_off()
  expect plan.shorten(1, chain_of(8))
  expect not plan.swap(0, 4)
}

test "a mooring is in one change at most" {
  var plan = plan_with_yachts_far_off()
  expect plan.swap(2, 3) and plan.shorten(4, chain_of(19))
  expect not plan.swap(0, 0) and not plan.swap(0, 2) and not plan.swap(3, 0)
  expect not plan.shorten(2, chain_of(19))
  expect plan.changes() == [:swap(2, 3), :shorten(4)]
}
