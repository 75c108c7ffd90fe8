import random
import /src/fixtures { changes_in, crowded_harbor, harbor_of, some_weather, weather_of }
import /src/plan { Change }

fn swaps_for(rows: [Str]) -> List<Change> {
  weather = weather_of("0,25", "0,3")
  var plan = Plan(harbor_of(rows), weather)
  propose(edit plan, plan.find_conflicts())
  changes_in(plan)
}

const big = "A,0,0,4,25,20,0,0,Albatross,20,4,1.5,2"
const neighbor = "B,62,0,4,25,20,0,0,Brant,9,3,1.5,1.4"
const far_dinghy = "C,0,500,4,25,20,0,0,Coot,5,2,0.5,0.3"

test "a big boat trades with the nearest small one that has room" {
  expect swaps_for([big, neighbor, far_dinghy]) == [:swap(0, 2)]
  expect swaps_for([big, neighbor, far_dinghy, "D,0,200,4,25,20,0,0,Dunlin,5,2,0.5,0.3"])
    == [:swap(0, 3)]
}

test "a boat isn't sent where it would ground, or lift the anchor" {
  unfit = each("D,0,200,2,25,20,0,0,Dunlin,5,2,0.5,0.3", "D,0,200,4,25,2,0,0,Dunlin,5,2,0.5,0.3")
  expect swaps_for([big, neighbor, far_dinghy, unfit]) == [:swap(0, 2)]
}

test "the shortcuts miss no swap that the plan would accept" (seed: u32) {
  var rng = random.new(seed)
  weather = some_weather(edit rng)
  fresh = Plan(crowded_harbor(edit rng), weather)
  pairs = fresh.find_conflicts()
  var plan = copy fresh
  propose(edit plan, pairs)
  for pair in pairs {
    if plan.remedy(pair) is not none { continue }
    for other in 0..plan.before.size {
      expect not plan.swap(pair.first, other) and not plan.swap(pair.second, other)
    }
  }
}

test "boats that all want the same partners each get the nearest that's left" {
  var rows = List<Text>()
  spread = each(0, 1, 100)
  for at in 0..20 {
    rows.push("A{at},{200 * at},0,4,25,20,0,0,Albatross,20,4,1.5,2")
    rows.push("B{at},{200 * at + 62},0,1,23,20,0,0,Brant,9,3,1.5,1.4")
  }

  for at in 0..30 {
    rows.push("C{at},0,{500 + at * at * at * spread + 200 * at},4,25,20,0,0,Coot,5,2,0.5,0.3")
  }

  expect swaps_for(rows.map(row => row[..]))
    == List.filled_by(20, at => Change.swap(2 * at, 40 + at))
}

test "a boat can go to a neighbor that only has space once it has left" {
  rows: List<Str> = [
    "A,0,0,4,25,20,0,0,Albatross,20,4,1.5,2",
    "B,-60,0,1,23,20,0,0,Brant,9,3,1.5,1.4",
    "C,74,0,4,25,20,0,0,Coot,5,2,0.5,0.3",
  ]
  expect swaps_for(rows) == [:swap(0, 2)]
}
