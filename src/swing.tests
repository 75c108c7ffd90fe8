import ./fixtures { harbor_of, weather_of }

fn swing_of(row: Str, winds: Str, tides: Str) -> Swing {
  solve(harbor_of([row]).moorings(), weather_of(winds, tides).conditions())[0]
}

test "a 10 m yacht pulls about 4 kN in 40 knots" {
  yacht = Boat { length: 10, beam: 3.3, height: 2, draft: 1.5 }
  expect wind_pull(yacht, 40.0).is_near(4076.0, 1.0)
}

test "in a calm, the radius is the slack in the line plus the boat's length" {
  swing = swing_of("A,0,0,4,20,8,6,0.03,Tern,9,3,1.5,1.4", "0", "-5,0,3")
  expect swing.radii == [35, 31, 28]
  expect (swing.narrowest(), swing.widest, swing.lift) == (28, 35, none)
}

test "a lift gives the lightest wind that causes it, and the greatest pull" {
  // A weightless line at 45 degrees pulls up as hard as the wind pulls sideways.
  swing = swing_of("A,0,0,7,0,0,14.14,0,Tern,10,3.3,2,1.5", "0,20,40", "0,3")
  expect swing.lift == Lift { lightest_wind: 20.0, worst: :lifted(4078) }
}

test "a line that's too short lifts its anchor even in a calm" {
  swing = swing_of("A,0,0,4,6,8,0,0,Tern,9,3,1.5,1.4", "0,40", "0,3")
  expect swing.lift == Lift { lightest_wind: 0.0, worst: :taut }
}

test "each mooring gets its own answers, across batches" {
  rows = List.filled_by(100, at => "M{at},0,0,4,{20 + at},8,6,0.03,Tern,9,3,1.5,1.4")
  moorings = harbor_of(rows.map(row => row[..])).moorings()
  conditions = weather_of("0,10,20,30,40", "0,1,3").conditions()
  swings = solve(moorings, conditions)
  expect swings.map(swing => swing.mooring) == moorings
  for swing in swings {
    loads = conditions.map(condition => load(swing.mooring, swing.mooring.boat, condition))
    expect swing.radii == loads.map(it => catenary.solve(it).reach + 9)
  }
}

test "the smallest and largest boats, lines and winds can be solved" {
  size = each("0.01", "500")
  line = each("0,0,0.02,0", "1000,1000,1000,1000", "1000,0,1000,1000", "1000,1000,1000,0")
  swing = swing_of(
    "A,0,0,{each("0", "1000")},{line},Tern,{size},{size},{size},0",
    "0,0.1,200",
    "-1000,0.01,999.99,1000",
  )
  expect swing.widest == swing.mooring.line.length() + swing.mooring.boat.length
}
