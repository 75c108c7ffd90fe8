import random
import ./fixtures { conditions_by_wind, harbor_of, moorings_of, weather_of, wild_load }

// The least radius, the greatest, and the lightest wind that lifts the anchor with the worst pull.
fn swing_of(row: Str, winds: Str, tides: Str) -> (Meters, Meters, (Knots, Anchor)?) {
  (moorings, weather) = (moorings_of(harbor_of([row])), weather_of(winds, tides))
  (least, swing) = (least_radii(moorings, weather)[0], solve(moorings, weather)[0])
  if not swing.is_lifted() { return (least, swing.widest(), none) }
  lift = lifts(moorings, weather)[0]
  (least, swing.widest(), (weather.winds.speeds[lift.lightest_wind], lift.worst))
}

test "a 10 m yacht pulls about 4 kN in 40 knots" {
  yacht = Boat { length: 10, beam: 3.3, height: 2, draft: 1.5 }
  expect wind_pull(windage(yacht), 40.0).is_near(4076.0, 1.0)
}

test "in a calm, the radius is the slack in the line plus the boat's length" {
  row = "A,0,0,4,20,8,6,0.03,Tern,9,3,1.5,1.4"
  expect ["-5", "0", "3"].map(tide => swing_of(row, "0", tide).1) == [35, 31, 28]
  expect swing_of(row, "0", "-5,0,3") == (28, 35, none)
}

test "a lift gives the lightest wind that causes it, and the greatest pull" {
  // A weightless line at 45 degrees pulls up as hard as the wind pulls sideways.
  swing = swing_of("A,0,0,7,0,0,14.14,0,Tern,10,3.3,2,1.5", "0,20,40", "0,3")
  expect swing.2 == (20.0, :lifted(4078))
}

test "a line that's too short lifts its anchor even in a calm" {
  swing = swing_of("A,0,0,4,6,8,0,0,Tern,9,3,1.5,1.4", "0,40", "0,3")
  expect swing.2 == (0.0, :taut)
}

test "each mooring gets its own answers, across batches" {
  rows = List.filled_by(100, at => "M{at},0,0,4,{20 + at},8,6,0.03,Tern,9,3,1.5,1.4")
  moorings = moorings_of(harbor_of(rows.map(row => row[..])))
  weather = weather_of("0,10,20,30,40", "0,1,3")
  (swings, least) = (solve(moorings, weather), least_radii(moorings, weather))
  for at, mooring in moorings {
    plain = conditions_by_wind(weather).map(it => catenary.solve(load(mooring, it)).reach + 9)
    expect (plain.min(), plain.max()) == (least[at], swings[at].widest())
  }
}

test "rounding can give an all but weightless line its widest circle in a lighter wind" {
  moorings = moorings_of(harbor_of(["A,0,0,3,0,0,5,1e-30,Tern,9,3,1.5,1.4"]))
  var wider = 0
  for strongest in 1..20 {
    weather = weather_of(List.filled_by(strongest, it => "{it + 1}").join(","), "0")
    swing = solve(moorings, weather)[0]
    plain = conditions_by_wind(weather).map(it => catenary.solve(load(moorings[0], it)).reach + 9)
    expect (plain.last(), plain.max()) == (swing.radius(), swing.widest())
    expect plain.min() == least_radii(moorings, weather)[0]
    if swing.widest() > swing.radius() { wider += 1 }
  }

  expect wider > 0
}

// The top of swing.stet relies on this. It's tried before rounding, where a slip shows far sooner.
test "a centimeter more water, or less line, takes something off any line's reach" (seed: u32) {
  var rng = random.new(seed)
  load = wild_load(edit rng)
  deeper = Load { ..load, water: load.water + 0.01 }
  if catenary.without_curve(load) is not none or catenary.without_curve(deeper) is not none {
    return
  }

  plain = catenary.balance(load)
  for other in [deeper, Load { ..load, line: load.line.shortened(0.01) }] {
    expect catenary.balance(other).reach < plain.reach - 1e-8
    expect catenary.balance(other).lift >= plain.lift
  }
}

test "a sure reach is no less than any lighter wind's, and no more than any stronger one's" (
  seed: u32,
) {
  var rng = random.new(seed)
  load = wild_load(edit rng)
  (reach, hold) = (lanes.reaches([load])[0], lanes.holds([load])[0])
  for factor in [1e-3, 0.5, 1.0 - 1e-15, 1.0 + 1e-15, 2.0, 1e3] {
    pull = catenary.Pull.of(load.pull * factor) else continue
    plain = catenary.solve(Load { ..load, pull })
    sign = if factor < 1.0 { -1 } else { 1 }
    expect not reach.is_sure or (plain.reach - reach.length).units * sign >= 0
    expect not hold.is_sure or (severity(plain.anchor) - severity(hold.anchor)) * sign >= 0
  }
}

test "the smallest and largest boats, lines and winds can be solved" {
  size = each("0.01", "500")
  line = each("0,0,0.02,0", "1000,1000,1000,1000", "1000,0,1000,1000", "1000,1000,1000,0")
  row = "A,0,0,{each("0", "1000")},{line},Tern,{size},{size},{size},0"
  mooring = harbor_of([row]).mooring(0)
  expect swing_of(row, "0,0.1,200", "-1000,0.01,999.99,1000").1
    == mooring.line.length() + mooring.boat.length
}
