import random
import ./fixtures { crowded_harbor, harbor_of, some_weather, weather_of }

test "moorings are labeled with their problems, with north at the top" {
  moorings = harbor_of([
    "south,0,0,4,20,8,0,0,Auk,9,3,1.5,1.4",
    "north,0,40,4,20,8,0,0,Brant,9,3,1.5,1.4",
    "east,100,20,4,4,8,0,0,Coot,20,3,1.5,1.4",
  ])
  chart = text(Survey(moorings, weather_of("0", "0")))
  labels = chart.words().filter(word => word.is_ascii()).first_items(3).join(" ")
  expect labels == "north! east^ south!"
}

test "any harbor fits the terminal" (seed: u32) {
  var rng = random.new(seed)
  moorings = crowded_harbor(edit rng)
  lines = text(Survey(moorings, some_weather(edit rng))).lines().map(line => line.char_count())
  expect lines.size <= 61 and lines.all(length => length <= 80)
}

test "the smallest boats can be drawn, alone or in the farthest corners" {
  far = each("0,0", "0,10000000", "10000000,0", "-10000000,10000000")
  moorings = harbor_of(["A,0,0,4,0,0,0,0,Auk,0.01,1,1,0", "B,{far},4,0,0,0,0,Brant,0.01,1,1,0"])
  expect text(Survey(moorings, weather_of("0", "0"))).lines().size <= 61
}
