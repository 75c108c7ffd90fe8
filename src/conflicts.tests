import random
import ./fixtures { crowded_harbor, harbor_of, some_weather, weather_of }
import ./model
import ./weather

test "the conflicts are a plain solver's, each named once" (seed: u32) {
  var rng = random.new(seed)
  moorings = crowded_harbor(edit rng).moorings()
  conditions = some_weather(edit rng).conditions()
  found = find(swing.solve(moorings, conditions))
  expect found.map(pair => (Int(pair.first), Int(pair.second)))
    == model.conflicting_pairs(moorings, conditions)
}

test "circles that just meet are a conflict, and a centimeter more is not" {
  // In a calm, each radius is 25 m.
  moorings = harbor_of([
    "A,0,0,4,20,8,0,0,Auk,9,3,1.5,1.4",
    "B,30,40,4,20,8,0,0,Brant,9,3,1.5,1.4",
    "C,-50.01,0,4,20,8,0,0,Coot,9,3,1.5,1.4",
  ])
  swings = swing.solve(moorings.moorings(), weather_of("0", "0,2").conditions())
  expect find(swings) == [Pair { first: 0, second: 1 }]
  expect overlap(swings[0], swings[1]) == 0
}

test "boats that are clear in a breeze can touch in a gale at low tide" {
  moorings = harbor_of(["A,0,0,4,20,8,0,0,Auk,9,3,1.5,1.4", "B,56,0,4,20,8,0,0,Brant,9,3,1.5,1.4"])
  conditions = weather_of("5,35", "0,4").conditions()
  swings = swing.solve(moorings.moorings(), conditions)
  expect first_touch(swings[0], swings[1]).map(at => conditions[at])
    == weather.Condition { wind: 35.0, tide: 0 }
}
