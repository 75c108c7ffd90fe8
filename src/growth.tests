import random
import ./chains { Chain }
import ./fixtures { conditions_by_wind, harbor_of, moorings_of, tight_row, weather_of }
import ./model

// At low tide in a calm, its radius is 5 m more than its chain.
fn moored_at(x: Meters, chain: Meters) -> Mooring {
  harbor_of(["A,{x},0,4,{chain},8,0,0,Auk,9,3,1.5,1.4"]).mooring(0)
}

fn first_among(xs: [Meters], new_chain: Meters) -> Size? {
  others = xs.map(x => moored_at(x, 20))
  first_in_way(others, moored_at(0, 20), moored_at(0, new_chain), weather_of("0", "0,3"))
}

test "a boat is in the way of a circle that grows just to meet its own" {
  expect first_among([55.01], 25) is none
  expect first_among([55.01, 55, 10], 25) == 1
}

test "a boat that could already touch is only in the way if the circle grows" {
  expect first_among([10], each(Meters(19), 20)) is none
  expect first_among([10], 20.01) == 0
}

test "the last of many conditions counts, if it's the only one in which the circle grows" {
  // The rope is pulled straight, so it reaches farther until the tide leaves it no slack.
  was = harbor_of(["A,0,0,4,0,0,20,0,Auk,9,3,1.5,1.4"]).mooring(0)
  now = harbor_of(["A,0,0,4,20.5,100,0,0,Auk,9,3,1.5,1.4"]).mooring(0)
  low_tides = List.filled_by(each(63, 64, 130), at => "{Meters.units(at)}").join(",")
  expect first_in_way([moored_at(10, 20)], was, now, weather_of("5", low_tides)) is none
  expect first_in_way([moored_at(10, 20)], was, now, weather_of("5", "{low_tides},16")) == 0
}

test "the first boat in the way is the model's" (seed: u32) {
  var rng = random.new(seed)
  moorings = moorings_of(tight_row(edit rng))
  (was, others) = (moorings[0], moorings[1..].reversed())
  chain = Chain { centimeters: i32(rng.below(4000)), grade: i32(1 + rng.below(20_000)) }
  now = chain.fitted_to(was)
  winds = List.filled_by(1 + rng.below(16), _ => "{rng.below(60)}").join(",")
  weather = weather_of(winds, "-1,0,0.5,1,2,3,5")
  expect first_in_way(others, was, now, weather) == others.find_where(other => {
    conditions_by_wind(weather).any(it => {
      model.hang(now, it).reach > model.hang(was, it).reach
        and not model.touches([now, other], [it]).is_empty()
    })
  })
}
