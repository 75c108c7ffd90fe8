import ./fixtures { conditions_by_wind, weather_of }

test "every wind is paired with every tide, in order and without repeats" {
  pairs = conditions_by_wind(weather_of("40, 10,40", "3,-0.25")).map(it => "{it.wind} {it.tide}")
  expect pairs == ["10 -0.25", "10 3.00", "40 -0.25", "40 3.00"]
}

test "the conditions are numbered from the lowest tide to the highest" {
  weather = weather_of("40, 10,40", "3,-0.25")
  numbered = List.filled_by(weather.count(), at => weather.condition(at))
  expect numbered.map(it => "{it.wind} {it.tide}") == ["10 -0.25", "40 -0.25", "10 3.00", "40 3.00"]
}

expect Winds.read(each("", "10,", "-1", "0.01", "201", "nan", "gale")) is none
expect Tides.read(each("", ",1", "1001", "0.001", "high")) is none
