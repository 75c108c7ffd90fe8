import ./fixtures { chains_of, harbor_of, weather_of }

fn svg(survey: Survey) -> Text {
  drawing = Drawing(survey)
  var page = Page()
  for at in 0..drawing.page_count() { drawing.fill(survey, at, edit page) }
  page.bytes().utf8_lossy()
}

test "a numeral is the library's, even at a tie or off the edge" (thousandths: u32) {
  near = F64(Int(thousandths) % 1_450_000 - 15_000) / 1000.0
  for x in [
    near,
    near + 0.0005,
    near + 0.00049999,
    near + 0.0003,
    F64(thousandths % 64) / 16.0,
    -0.0,
  ] {
    expect numeral(x) == Word(number(x))
  }
}

test "circles are drawn to scale, with north at the top" {
  // In a calm, the radii are 25 m and 22 m, in a harbor that's 94 m wide.
  moorings = harbor_of(["A,0,0,4,20,8,0,0,Auk,9,3,1.5,1.4", "B,47,20,4,20,8,0,0,Brant,6,3,1.5,1.4"])
  chart = svg(Survey(moorings, weather_of("0", "0")))
  expect chart.contains(`<circle cx="250" cy="420" r="250" fill="` + blue)
  expect chart.contains(`<circle cx="720" cy="220" r="220" fill="` + blue)
  expect chart.contains(">10 m</text>")
}

test "a refit adds the ring that every suggestion has, and the rest is as the harbor stands" {
  // B's circle spans the frame, at 4 units to a meter, and A's grows from 11 m to 19 m.
  moorings =
    harbor_of(["A,98,98,4,6,8,0,0,Auk,9,3,1.5,1.4", "B,0,0,4,112.5,8,0,0,Brant,9,3,1.5,1.4"])
  plain = svg(Survey(moorings, weather_of("0", "0,3")))
  refitted = svg(Survey(moorings, weather_of("0", "0,3"), chains_of("8")))
  [ring] = refitted.lines().filter(line => not plain.contains(line)) else panic("one is added")
  expect ring.contains(`r="76"`) and ring.contains(green)
  expect refitted.replace("{ring}\n", "") == plain
}

test "circles in conflict are red, and a name can't inject markup" {
  moorings = harbor_of(["A,0,0,4,20,8,0,0,<b>&,9,3,1.5,1.4", "B,0,0,4,20,8,0,0,Brant,9,3,1.5,1.4"])
  chart = svg(Survey(moorings, weather_of("0", "0")))
  expect chart.count("r=\"470\" fill=\"{red}\"") == 2
  expect chart.contains(">&lt;b&gt;&amp;</text>")
}

test "a name can't put a character in the drawing that XML forbids" {
  name = "A{each("\u{fffe}", "\u{ffff}")}"
  moorings = harbor_of(["{name},0,0,4,20,8,0,0,{name},9,3,1.5,1.4"])
  expect svg(Survey(moorings, weather_of("0", "0"))).count(">A\u{fffd}</text>") == 2
}
