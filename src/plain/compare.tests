// The program has to write just what the plain version does, byte for byte.
import random
import server/scenarios { read_file, run_command }
import /src/fixtures { header, lifting_rows, some_weights, weather_of }
import /src/main
import ./chart
import ./drawing
import ./planner
import ./register
import ./report

fn expect_plain_output(
  rows: [Text],
  winds: Str,
  tides: Str,
  chains: Str = "",
  whole_meters: Bool = false,
) {
  input = header + rows.join("\n")
  weights = chains.split(',').filter_map(word => word.to_float())
  survey = planner.survey(register.parse(input), weather_of(winds, tides), weights, whole_meters)
  option = if chains.is_empty() { Text("") } else { "--chains {chains}" }
  flag = if whole_meters { "--whole-meters" } else { "" }
  scenarios.run(main.main, autostart: false, () => {
    result = run_command("- -w {winds} -t {tides} --chart --svg out.svg {option} {flag}", input)
    expect result.stdout == "{chart.text(survey)}\n{report.text(survey)}"
    expect read_file("out.svg") == drawing.svg(survey)
  })
}

fn one_of(edit rng: random.Rng, choices: Str) -> Str {
  words = choices.words().list()
  words[rng.below(words.size)]
}

fn between(edit rng: random.Rng, low: Int, high: Int) -> Text {
  (F64(low) + F64(high - low) * rng.float()).to_fixed(2)
}

// Some of these are wider or narrower than their bytes, or have to be escaped.
fn some_name(edit rng: random.Rng, at: Int) -> Text {
  rare = "Måke 海鷗 O'Hare <i>& ⛵\u{fe0f} \u{301}e A_name_that_goes_on_and_on_and_on_and_on"
  if rng.below(6) == 0 { "{one_of(edit rng, rare)}{at}" } else { "N {at}" }
}

test "a harbor that runs to several pages gets the plain output" with scenarios {
  rows = List.filled_by(270, at => {
    "M{at},{at % 18 * 22},{at / 18 * 22},{at % 7},{4 + at % 9},1,0,0,B{at},{20 + at % 11},3,1,1"
  })

  expect_plain_output(rows, "0", "0,1")
}

test "crowded harbors get the plain output" (seed: u32) with scenarios {
  var rng = random.new(seed), rows = List<Text>()
  spacing = 35 + rng.below(25)
  for at in 0..1 + rng.below(14) {
    (x, y) = (at / 2 * spacing, if at % 2 == 0 { 0 } else { 40 + at * at * 2 })
    length = if rng.below(3) == 0 { between(edit rng, 16, 28) } else { between(edit rng, 3, 9) }
    rows.push(
      [
        some_name(edit rng, at),
        between(edit rng, x, x + 25),
        between(edit rng, y, y + 25),
        between(edit rng, -1, 5),
        between(edit rng, 6, 14),
        between(edit rng, 15, 60),
        between(edit rng, 0, 5),
        Text(one_of(edit rng, "0 0.05 0.2 3")),
        some_name(edit rng, at),
        length,
        between(edit rng, 2, 4),
        between(edit rng, 1, 2),
        between(edit rng, 0, 2),
      ].join(",")
    )
  }

  winds = List.filled_by(1 + rng.below(7), _ => "{F64(rng.below(64)) / 2.0}").join(",")
  expect_plain_output(rows, winds, "-0.2,{rng.below(3)},{rng.below(4)}")
}

test "harbors where many anchors lift get the plain refits" (seed: u32) with scenarios {
  var rng = random.new(seed)
  (winds, tides) = ("{rng.below(2) * 8},20,{25 + rng.below(15)}", "0,{rng.below(4)}")
  expect_plain_output(lifting_rows(edit rng), winds, tides, some_weights(edit rng))
}

test "with --whole-meters, they get the plain rounding" (seed: u32) with scenarios {
  var rng = random.new(seed)
  (winds, tides) = ("{rng.below(2) * 8},20,{25 + rng.below(15)}", "0,{rng.below(4)}")
  expect_plain_output(
    lifting_rows(edit rng),
    winds,
    tides,
    some_weights(edit rng),
    whole_meters: true,
  )
}

// A line that hangs straight, in the right depth, reaches a whole number of centimeters. If it has
// a trace of weight, the last bit decides how that's rounded, so a lighter wind can give the wider
// circle.
test "harbors of round numbers, where every tie comes up, get the plain output" (seed: u32)
    with scenarios {
  var rng = random.new(seed), rows = List<Text>()
  for at in 0..1 + rng.below(10) {
    x = "{at / 2 * 20 + rng.below(3)}.0{rng.below(3)}"
    line = one_of(
      edit rng,
      "3,0,0,5,0 3,2,0,3,0 4,5,0,0,0 6,0,0,10,0 3,5,1e-9,0,0 3,8,30,1,0 3,9,50,0,0 -2,6,9,0,0"
        + " 3,0,0,5,1e-30 3,2,1e-30,3,0 4,5,1e-30,0,0 6,0,0,10,1e-30",
    )
    boat = "{one_of(edit rng, "2 5 6 6 7")},2,1,{rng.below(4)}"
    rows.push("M{at},{x},{at % 2 * 60},{line},B{at},{boat}")
  }

  winds = List.filled_by(1 + rng.below(7), _ => "{rng.below(25)}").join(",")
  tides = one_of(edit rng, "0 0 0,1 -1,0")
  expect_plain_output(rows, winds, tides)
  expect_plain_output(rows, winds, tides, "2,30,1000")
  expect_plain_output(rows, winds, tides, "2,30,1000", whole_meters: true)
}

test "harbors at the limits of the input get the plain output" (seed: u32) with scenarios {
  var rng = random.new(seed), rows = List<Text>()
  (places, weights) = ("0 0 0.01 -700 1500 10000000 -10000000", "0 5e-324 1e-9 0.01 8 1000")
  for at in 0..1 + rng.below(5) {
    rows.push(
      [
        "M{at}",
        Text(one_of(edit rng, places)),
        Text(one_of(edit rng, places)),
        Text(one_of(edit rng, "-1000 0 0.01 3 999.99")),
        Text(one_of(edit rng, "0 0.01 3 20")),
        Text(one_of(edit rng, weights)),
        Text(one_of(edit rng, "0 0.01 3 20 3 20 3 1000")),
        Text(one_of(edit rng, weights)),
        "B{at}",
        List.filled_by(4, _ => Text(one_of(edit rng, "0.01 3 500"))).join(","),
      ].join(",")
    )
  }

  winds = one_of(edit rng, "0 0.1 200 0,0.1,200 10,10.000000000000002,10.000000000000004")
  tides = one_of(edit rng, "0 0,0.01 -1000,0 0,1000")
  expect_plain_output(rows, winds, tides)
  expect_plain_output(rows, winds, tides, "0.01,8,1000")
  expect_plain_output(rows, winds, tides, "0.01,8,1000", whole_meters: true)
}
