import /src/fixtures { harbor_of, weather_of }

fn lines_after(rows: [Str], winds: Str) -> List<(Meters, Meters)> {
  var plan = Plan(harbor_of(rows), weather_of(winds, "0,3"))
  pairs = plan.find_conflicts()
  Cuts(plan, List.filled(rows.size, true)).propose(edit plan, pairs)
  lines = List.filled_by(rows.size, at => plan.mooring(at, :after).line)
  lines.map(line => (Meters(line.chain), Meters(line.rope)))
}

test "the line with more to spare is cut, rope first, by no more than is needed" {
  // In a calm, the radii are 35 m and 31 m.
  rows: List<Str> = [
    "A,0,0,4,28,8,2,0.03,Auk,9,3,1.5,1.4", "B,63,0,4,20,8,6,0.03,Brant,9,3,1.5,1.4",
  ]
  expect lines_after(rows, "0") == [(26.9, 0), (20, 6)]
}

test "both lines are cut if neither is enough" {
  rows: List<Str> = ["A,0,0,4,30,8,0,0,Auk,9,3,1.5,1.4", "B,40,0,4,20,8,0,0,Brant,9,3,1.5,1.4"]
  expect lines_after(rows, "0") == [(14, 0), (15.9, 0)]
}

test "no line is cut if that can't clear the conflict" {
  rows: List<Str> = ["A,0,0,4,30,8,0,0,Auk,9,3,1.5,1.4", "B,40,0,4,30,8,0,0,Brant,9,3,1.5,1.4"]
  expect lines_after(rows, "0,30") == [(30, 0), (30, 0)]
}

test "a mooring that's always dry keeps 5 m of line" {
  rows: List<Str> = ["A,0,0,-4,6,8,0,0,Auk,9,3,1.5,1.4", "B,28.01,0,-4,6,8,0,0,Brant,9,3,1.5,1.4"]
  expect lines_after(rows, "30") == [(5, 0), (5, 0)]
}

test "a line of less than 5 m isn't cut, and its neighbor's is cut instead" {
  rows: List<Str> = ["A,0,0,-4,1,8,0,0,Auk,9,3,1.5,1.4", "B,24.01,0,-4,6,8,0,0,Brant,9,3,1.5,1.4"]
  expect lines_after(rows, "30") == [(1, 0), (5, 0)]
}

test "in a row of equal moorings, each waits for the one before it" {
  // In a calm, each radius is 35 m, and can come down to 19 m.
  rows = List.filled_by(6, at => "M{at},{60 * at},0,4,30,8,0,0,Auk,9,3,1.5,1.4")
  chains = lines_after(rows.map(row => row[..]), "0").map(line => line.0)
  expect chains == [30, 19.9, 30, 19.9, 30, 19.9]
}

test "a cut can be longer than any chain or rope" {
  rows: List<Str> = [
    "A,0,0,4,1000,8,1000,0,Auk,9,3,1.5,1.4", "B,100,0,4,20,8,0,0,Brant,9,3,1.5,1.4",
  ]
  expect lines_after(rows, "0") == [(69.9, 0), (20, 0)]
}
