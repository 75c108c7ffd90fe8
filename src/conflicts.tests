import random
import ./fixtures { crowded_harbor, harbor_of, header, some_weather, weather_of }
import ./model
import ./plain/planner
import ./plain/register

fn conflicts_in(harbor: Harbor, weather: Weather) -> List<Conflict> {
  swings = swing.solve(harbor.moorings(), weather)
  find(harbor, swings, grid_of(harbor, swings, harbor.longest_swing()), weather)
}

test "the conflicts are a plain solver's, each named once" (seed: u32) {
  var rng = random.new(seed)
  moorings = crowded_harbor(edit rng)
  weather = some_weather(edit rng)
  found = conflicts_in(moorings, weather)
  expect found.map(pair => (Int(pair.first), Int(pair.second)))
    == model.conflicting_pairs(moorings.moorings(), weather.conditions())
}

test "circles that just meet are a conflict, and a centimeter more is not" {
  // In a calm, each radius is 25 m.
  moorings = harbor_of([
    "A,0,0,4,20,8,0,0,Auk,9,3,1.5,1.4",
    "B,30,40,4,20,8,0,0,Brant,9,3,1.5,1.4",
    "C,-50.01,0,4,20,8,0,0,Coot,9,3,1.5,1.4",
  ])
  weather = weather_of("0", "0,2")
  expect conflicts_in(moorings, weather) == [Conflict(0, 1, 50)]
  expect Conflict(0, 1, 50).overlap(moorings, swing.solve(moorings.moorings(), weather), weather)
    == 0
}

test "boats that are clear in a breeze can touch in a gale at low tide" {
  moorings = harbor_of(["A,0,0,4,20,8,0,0,Auk,9,3,1.5,1.4", "B,56,0,4,20,8,0,0,Brant,9,3,1.5,1.4"])
  weather = weather_of("5,35", "0,4")
  expect first_touches(moorings, conflicts_in(moorings, weather), weather) == [1]
  expect conflicts_in(moorings, weather_of("5,35", "4")).is_empty()
}

// Each of these lines reaches 4 m in any wind. If it has a trace of weight, that rounds up to 4.01
// m in some of them.
test "boats that only rounding brings together touch from the plain solver's wind" {
  apart = each("26", "26.01", "26.02", "26.03")
  weight = each("0", "1e-30")
  rows = "A,0,0,3,0,0,5,{weight},Auk,9,3,1.5,1\nB,{apart},0,3,0,0,5,{weight},Brant,9,2,1,1"
  moorings = harbor_of([rows])
  for strongest in 1..16 {
    weather = weather_of(List.filled_by(strongest + 1, it => "{it}").join(","), "0")
    plain = planner.survey(register.parse(header + rows), weather)
    expected = planner.first_touch(plain.before[0], plain.before[1])
    expect first_touches(moorings, conflicts_in(moorings, weather), weather).first() == expected
  }
}
