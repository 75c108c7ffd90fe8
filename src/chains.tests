import ./fixtures { chains_of, harbor_of, weather_of }

test "weights are put in order, without repeats or trailing zeros" {
  expect "{chains_of("1000,7.00, 4.50,7,0.01,10")}" == "0.01,4.5,7,10,1000"
}

expect Chains.read(each("", "7,", "0", "7,0", "-1", "1000.01", "4.125", "nan", "heavy")) is none

// `line` is a depth, and then the length and the weight of a chain and of a rope.
fn choices(line: Str, weights: Str, winds: Str) -> List<Text> {
  mooring = harbor_of(["A,0,0,{line},Gannet,10.4,3.4,1.6,1.7"]).mooring(0)
  found = chains_of(weights).choices_for(mooring, weather_of(winds, "0,3"))
  found.map(it => "{it.length()} at {weight_text(it.grade)}")
}

test "each weight that's no lighter than the present one gets its shortest chain" {
  expect choices("3.8,18,4.5,6,0.03", "12,4.49,4.5,7", "10,35")
    == ["23.60 at 4.5", "18.30 at 7", "13.30 at 12"]
}

test "every weight is tried where there's no chain" {
  expect choices("3,0,30,2,0", "3", "0") == ["10.00 at 3"]
  expect choices("3,0.01,30,2,0", "3", "0").is_empty()
}

test "a listed weight is as heavy as the same digits in the file" (grade: Grade) {
  weight = weight_text(grade)
  expect choices("3,1,{weight},2,0", weight, "0") == ["10.00 at {weight}"]
}

test "a chain leaves 5 m of line, and twice the water at high tide" {
  expect choices("-2,0.5,8,0,0", "8", "0") == ["5.00 at 8"]
  expect choices("4,1,8,2,0", "8", "0") == ["12.00 at 8"]
  expect choices("4,1,8,1.99,0", "8", "0") == ["12.10 at 8"]
}

test "a weight that needs over 1000 m is skipped" {
  expect choices("497,1,8,0,0", "8", "0") == ["1000.00 at 8"]
  expect choices("497.01,1,8,0,0", "8", "0").is_empty()
  expect choices("20,0,0,0,0", "0.01,1000", "60") == ["46.00 at 1000"]
}

test "a chain is rounded up to a whole meter, unless it's whole already" {
  for (from, to) in [
    (0, 0),
    (10, 100),
    (1800, 1800),
    (1810, 1900),
    (1890, 1900),
    (99_910, 100_000),
  ] {
    expect Chain { centimeters: i32(from), grade: 700 }.rounded_up()
      == Chain { centimeters: i32(to), grade: 700 }
  }
}
