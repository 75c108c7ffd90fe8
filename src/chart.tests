import random
import unicode
import ./fixtures { crowded_harbor, harbor_of, some_weather, weather_of }

fn is_braille(c: Char) -> Bool { 0x2800 <= Int(c) <= 0x28ff }

// Returns what's above the legend, and the lines under it.
fn around_legend(chart: Str) -> (Str, List<Str>) {
  (picture, some(rest)) = chart.cut_text("! could touch a neighbor") else panic("there's no legend")
  (picture, copy rest.lines()[1..])
}

// Returns the words that stand among the dots.
fn labels_in(chart: Str) -> List<Text> {
  var letters = ""
  for c in around_legend(chart).0.chars {
    letters.push_char(if is_braille(c) { ' ' } else { c })
  }

  letters.words().map(word => Text(word))
}

test "moorings are labeled with their problems, with north at the top" {
  moorings = harbor_of([
    "south,0,0,4,20,8,0,0,Auk,9,3,1.5,1.4",
    "north,0,40,4,20,8,0,0,Brant,9,3,1.5,1.4",
    "east,100,20,4,4,8,0,0,Coot,20,3,1.5,1.4",
  ])
  chart = text(Survey(moorings, weather_of("0", "0")))
  expect labels_in(chart) == ["north!", "east^", "south!"]
}

test "two labels that are close together don't spell a third mooring's name" {
  moorings = harbor_of([
    "12,0,0,4,20,8,0,0,Auk,9,3,1.5,1.4",
    "7,{each(3, 8, 12)},0,4,20,8,0,0,Brant,9,3,1.5,1.4",
    "17,400,0,4,20,8,0,0,Coot,9,3,1.5,1.4",
  ])
  expect labels_in(text(Survey(moorings, weather_of("0", "0")))) == ["12!", "17"]
}

// Up to 12 moorings in a strip, where labels often meet. Some anchors lift.
fn strip_of_moorings(edit rng: random.Rng, name_of: fn(Int) -> Text) -> Survey {
  length = 50 + rng.below(900)
  rows = List.filled_by(1 + rng.below(12), at => {
    (x, y, chain) = (rng.below(length), rng.below(40), 4 + rng.below(25))
    "{name_of(at)},{x},{y},4,{chain},8,0,0,Auk,{5 + rng.below(15)},3,1.5,1.4"
  })

  Survey(harbor_of(rows.map(row => row[..])), weather_of("20", "0"))
}

test "each word in the chart is one mooring's whole name, with just its own marks" (seed: u32) {
  var rng = random.new(seed)
  survey = strip_of_moorings(edit rng, at => "{at * at * at}")
  true_labels = List.filled_by(survey.plan.harbor.size, at => {
    could_touch = survey.conflicts.any(pair => pair.first == at or pair.second == at)
    marks = [if could_touch { "!" } else { "" }, if survey.lifted.has(u32(at)) { "^" } else { "" }]
    "{survey.plan.harbor.name(at)}{marks.join("")}"
  })

  labels = labels_in(text(survey))
  for label in labels { expect true_labels.has(label) }
  expect Set.of(labels).size == labels.size
}

test "each mooring with a problem is marked in the picture, or counted under it" (seed: u32) {
  var rng = random.new(seed)
  survey = strip_of_moorings(edit rng, at => "M{at.pow(at % 4)}x{at}")
  var troubled = Set.of(survey.lifted)
  for pair in survey.conflicts { troubled.extend([pair.first, pair.second]) }
  chart = text(survey)
  missing = troubled.size - labels_in(chart).count(it => it.has('!') or it.has('^'))
  note = "No room to mark {missing} of {troubled.size.with_noun("mooring")} with ! or ^."
  expect around_legend(chart).1.join("\n")
    == if missing == 0 { Text("") } else { "{note} The report lists them all." }
}

test "a lone mooring that can't be marked is counted in the singular" {
  moorings = harbor_of([
    "A,0,0,4,4,8,0,0,Auk,9,3,1.5,1.4",
    "B,{each(500, 50_000)},0,4,20,8,0,0,Brant,9,3,1.5,1.4",
  ])
  expect around_legend(text(Survey(moorings, weather_of("0", "0")))).1
    == ["No room to mark 1 of 1 mooring with ! or ^. The report lists them all."]
}

test "any harbor fits the terminal" (seed: u32) {
  var rng = random.new(seed)
  moorings = crowded_harbor(edit rng)
  chart = text(Survey(moorings, some_weather(edit rng)))
  expect around_legend(chart).0.lines().size <= 60
  expect chart.lines().all(line => line.char_count() <= 80)
}

test "a harbor whose names are in wide characters fits the terminal" {
  moorings = harbor_of([
    "東京湾一,0,0,4,20,8,0,0,Auk,9,3,1.5,1.4",
    "東京湾二,60,0,4,20,8,0,0,Brant,9,3,1.5,1.4",
  ])
  chart = text(Survey(moorings, weather_of("0", "0")))
  expect labels_in(chart) == ["東京湾一", "東京湾二"]
  for line in chart.lines() { expect unicode.display_width(line) <= 80 }
}

// Each of these is as wide in a terminal as the letters beside it.
const stand_ins: List<(Str, Str)> = [
  ("海", "JJ"),
  ("å", "K"),
  ("e\u{301}", "L"),
  ("\u{2764}\u{fe0f}", "QQ"),
  ("\u{1f469}\u{200d}\u{1f467}", "XX"),
  ("z\u{200c}", "Z"),
]

test "a name in any script takes the place of plain letters that are as wide" (seed: u32) {
  var rng = random.new(seed), same_rng = random.new(seed)
  (odd, plain) = stand_ins[Int(seed) % stand_ins.size]
  chart = text(strip_of_moorings(edit rng, at => "{odd.repeat(1 + at % 3)}{at}"))
  plain_chart = text(strip_of_moorings(edit same_rng, at => "{plain.repeat(1 + at % 3)}{at}"))
  expect chart.replace(odd, plain) == plain_chart
}

test "the smallest boats can be drawn, alone or in the farthest corners" {
  far = each("0,0", "0,10000000", "10000000,0", "-10000000,10000000")
  moorings = harbor_of(["A,0,0,4,0,0,0,0,Auk,0.01,1,1,0", "B,{far},4,0,0,0,0,Brant,0.01,1,1,0"])
  expect around_legend(text(Survey(moorings, weather_of("0", "0")))).0.lines().size <= 60
}
