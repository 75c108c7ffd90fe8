import ./fixtures { weather_of }

test "every wind is paired with every tide, in order and without repeats" {
  pairs = weather_of("40, 10,40", "3,-0.25").conditions().map(it => "{it.wind} {it.tide}")
  expect pairs == ["10 -0.25", "10 3.00", "40 -0.25", "40 3.00"]
}

expect Winds.read(each("", "10,", "-1", "0.01", "201", "nan", "gale")) is none
expect Tides.read(each("", ",1", "1001", "0.001", "high")) is none
