import random
import ./fixtures {
  conditions_by_wind, crowded_harbor, harbor_of, header, moorings_of, some_weather, weather_of,
}
import ./model
import ./plain/planner
import ./plain/register

fn conflicts_in(harbor: Harbor, weather: Weather) -> List<Conflict> {
  swings = swing.solve(moorings_of(harbor), weather)
  find(harbor, swings, grid_of(harbor, swings, harbor.longest_swing()), weather)
}

test "the conflicts are a plain solver's, each named once" (seed: u32) {
  var rng = random.new(seed)
  harbor = crowded_harbor(edit rng)
  weather = some_weather(edit rng)
  found = conflicts_in(harbor, weather)
  expect found.map(pair => (Int(pair.first), Int(pair.second)))
    == model.conflicting_pairs(moorings_of(harbor), conditions_by_wind(weather))
}

test "circles that just meet are a conflict, and a centimeter more is not" {
  // In a calm, each radius is 25 m.
  harbor = harbor_of([
    "A,0,0,4,20,8,0,0,Auk,9,3,1.5,1.4",
    "B,30,40,4,20,8,0,0,Brant,9,3,1.5,1.4",
    "C,-50.01,0,4,20,8,0,0,Coot,9,3,1.5,1.4",
  ])
  weather = weather_of("0", "0,2")
  expect conflicts_in(harbor, weather) == [Conflict(0, 1, 50)]
  expect Conflict(0, 1, 50).overlap(harbor, swing.solve(moorings_of(harbor), weather), weather) == 0
}

test "boats that are clear in a breeze can touch in a gale at low tide" {
  harbor = harbor_of(["A,0,0,4,20,8,0,0,Auk,9,3,1.5,1.4", "B,56,0,4,20,8,0,0,Brant,9,3,1.5,1.4"])
  weather = weather_of("5,35", "0,4")
  expect first_touches(harbor, conflicts_in(harbor, weather), weather) == [1]
  expect conflicts_in(harbor, weather_of("5,35", "4")).is_empty()
}

// Each of these lines reaches 4 m in any wind. If it has a trace of weight, that rounds up to 4.01
// m in some of them.
test "boats that only rounding brings together touch from the plain solver's wind" {
  apart = each("26", "26.01", "26.02", "26.03")
  weight = each("0", "1e-30")
  rows = "A,0,0,3,0,0,5,{weight},Auk,9,3,1.5,1\nB,{apart},0,3,0,0,5,{weight},Brant,9,2,1,1"
  harbor = harbor_of([rows])
  for strongest in 1..16 {
    weather = weather_of(List.filled_by(strongest + 1, it => "{it}").join(","), "0")
    plain = planner.survey(register.parse(header + rows), weather)
    expected = planner.first_touch(plain.before[0], plain.before[1])
    expect first_touches(harbor, conflicts_in(harbor, weather), weather).first() == expected
  }
}
