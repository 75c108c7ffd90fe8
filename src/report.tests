// The proofs stop short of the text. So these read the report as a harbormaster would, make the
// changes that it asks for, and have the model judge the harbor that results.
import random
import ./chains { Chains }
import ./fixtures {
  chains_of, conditions_by_wind, crowded_harbor, harbor_of, lifting_rows, moorings_of,
  pair_hemmed_in, some_weather, some_weights, weather_of,
}
import ./harbor { Length, Mooring }
import ./model
import ./weather { Weather }

fn text_of(
  harbor: Harbor,
  weather: Weather,
  chains: Chains? = none,
  whole_meters: Bool = false,
) -> Text {
  survey = Survey(harbor, weather, chains, whole_meters)
  report = Report(survey)
  var bytes = List<u8>()
  for at in 0..report.page_count() {
    var page = Page()
    report.fill(survey, at, edit page)
    bytes.extend(page.bytes())
  }

  bytes.utf8_lossy()
}

// Returns the lines under a title, apart from a table's column names and the closing summary.
fn lines_under(text: Str, title: Str) -> List<Str> {
  section =
    text.split_text("\n\n").first_where(it => it.starts_with(title)) else panic("no {title}")
  section.lines()[1..].filter(it => not it.starts_with("Mooring") and not it.starts_with("These"))
}

// Returns the positions of the moorings that a line names, which are called M0, M1 and so on.
fn moorings_in(line: Str) -> List<Int> {
  line.words().filter_map(word => (try word.trim_suffix(".").strip_prefix("M")).to_int())
}

fn suggestions_in(line: Str) -> List<Int> {
  line.words().filter_map(word => (try word.strip_prefix("#")).to_int())
}

fn shortened(length: Length, instruction: Str, part: Str) -> Length {
  rest = instruction.cut_text("the {part} from ").1 else return length
  words = rest.words().list()
  expect Meters.read(words[0]) == length
  Meters.read(words[3]) else panic("no length in {instruction}")
}

// Someone who buys chain by the meter fits all that they paid for, unless they're warned not to.
fn follow(harbor: Harbor, instructions: [Str], whole_meters: Bool = false) -> List<Mooring> {
  var moorings = moorings_of(harbor)
  for instruction in instructions {
    (it, warning) = instruction.cut_text(" Cut it to length: ")
    match moorings_in(it) {
      [a, b] => (moorings[a].boat, moorings[b].boat) = (moorings[b].boat, moorings[a].boat)
      [at] if it.words().list() is [.., "chain:", length, "m", "at", weight, "kg/m."] => {
        edit line = moorings[at].line
        needed = Meters.read(length) else panic("no length in {it}")
        bought = if whole_meters { Meters.units(needed.units.round_up(100)) } else { needed }
        expect warning is none or (bought > needed and warning == "there's no room for {bought} m.")
        line.chain = if warning is none { bought } else { needed }
        line.chain_weight = weight.to_float() else panic("no weight in {it}")
      }
      [at] => {
        edit line = moorings[at].line
        line.rope = shortened(line.rope, it, "rope")
        line.chain = shortened(line.chain, it, "chain")
      }
      else => panic("no mooring in {it}")
    }
  }

  moorings
}

// `is_made` says whether to follow the suggestion that has some number.
fn expect_rules_hold(
  harbor: Harbor,
  weather: Weather,
  is_made: fn(Int) -> Bool,
  chains: Chains? = none,
  whole_meters: Bool = false,
) {
  text = text_of(harbor, weather, chains, whole_meters)
  (before, conditions) = (moorings_of(harbor), conditions_by_wind(weather))
  rows = lines_under(text, "Conflicts")
  pairs = rows.map(row => (moorings_in(row)[0], moorings_in(row)[1]))
  expect pairs == model.conflicting_pairs(before, conditions)

  anchors = before.map(mooring => conditions.map(it => model.hang(mooring, it).anchor))
  everyone = List.filled_by(before.size, at => Int(at))
  expect lines_under(text, "Lines too short").flat_map(row => moorings_in(row))
    == everyone.filter(at => anchors[at].has(:taut))
  expect lines_under(text, "Anchors lifted")
      .flat_map(row => moorings_in(row.cut_text("blocked by").0))
    == everyone.filter(at => anchors[at].any(it => it is not :resting))

  instructions = lines_under(text, "Suggestions")
  for rank, it in instructions { expect suggestions_in(it) == [rank + 1] }
  after = follow(harbor, instructions.filter(it => is_made(suggestions_in(it)[0])), whole_meters)
  (known, left) = (model.touches(before, conditions), model.touches(after, conditions))
  expect left.all(touch => known.has(touch))
  for touch in left {
    reach = [before, after].map(moorings => {
      [touch.moorings.0, touch.moorings.1].sum(
        at => model.hang(moorings[at], conditions[touch.condition]).reach
      )
    })

    expect reach[1] <= reach[0]
  }

  for at, mooring in after {
    expect mooring == before[at] or conditions.all(it => model.hang(mooring, it).anchor is :resting)
    expect mooring.line == before[at].line or model.has_enough_line(mooring, conditions)
  }

  for rank, row in rows {
    named = suggestions_in(row)
    is_followed = if row.contains(" and ") {
      named.all(it => is_made(it))
    } else {
      named.any(it => is_made(it))
    }

    expect not is_followed or not left.any(touch => touch.moorings == pairs[rank])
  }

  for row in lines_under(text, "Anchors lifted") {
    if not suggestions_in(row).any(it => is_made(it)) { continue }
    expect conditions.all(it => model.hang(after[moorings_in(row)[0]], it).anchor is :resting)
  }

  cleared = rows.count(row => not row.ends_with("nothing found"))
  expect instructions.is_empty() or text.contains("These clear {cleared} of {rows.size} conflict")
}

test "any choice of the printed suggestions keeps the rules" (seed: u32, skipped: u16) {
  var rng = random.new(seed)
  harbor = crowded_harbor(edit rng)
  expect_rules_hold(harbor, some_weather(edit rng), number => (skipped >> (number % 16)) & 1 == 0)
}

fn gale_case(edit rng: random.Rng) -> (Harbor, Weather, Chains) {
  rows = lifting_rows(edit rng)
  weather = weather_of("{rng.below(2) * 8},{25 + rng.below(15)}", "0,1,{rng.below(4)}")
  (harbor_of(rows.map(row => row[..])), weather, chains_of(some_weights(edit rng)))
}

test "any choice of printed suggestions with refits keeps the rules" (seed: u32, skipped: u16) {
  var rng = random.new(seed)
  (harbor, weather, chains) = gale_case(edit rng)
  expect_rules_hold(harbor, weather, number => (skipped >> (number % 16)) & 1 == 0, chains)
}

test "any choice of printed suggestions in whole meters keeps the rules" (seed: u32, skipped: u16) {
  var rng = random.new(seed)
  (harbor, weather, chains) = gale_case(edit rng)
  expect_rules_hold(
    harbor,
    weather,
    number => (skipped >> (number % 16)) & 1 == 0,
    chains,
    whole_meters: true,
  )
}

// Returns the moorings with just the printed refits made.
fn refitted(harbor: Harbor, weather: Weather, chains: Chains, whole_meters: Bool) -> List<Mooring> {
  text = text_of(harbor, weather, chains, whole_meters)
  refits = lines_under(text, "Suggestions").filter(it => it.contains("fit a new chain"))
  follow(harbor, refits, whole_meters)
}

test "whole meters give the same refits, and the rules hold where one can't be rounded" {
  var rng = random.new(7), rounded = 0, unrounded = 0
  for _ in 0..150 {
    (harbor, weather, chains) = gale_case(edit rng)
    exact = refitted(harbor, weather, chains, whole_meters: false)
    for at, mooring in refitted(harbor, weather, chains, whole_meters: true) {
      (was, now) = (exact[at].line, mooring.line)
      expect was.chain <= now.chain < was.chain + 1 and now.chain_weight == was.chain_weight
      if was == harbor.mooring(at).line {
        expect now == was
      } else if now.chain.units % 100 == 0 {
        rounded += 1
      } else {
        unrounded += 1
        expect now == was
        expect_rules_hold(harbor, weather, _ => true, chains, whole_meters: true)
      }
    }
  }

  expect rounded >= 100 and unrounded >= 5
}

test "the generated harbors that lift have plenty of each kind of suggestion" {
  var rng = random.new(7), text = ""
  for _ in 0..150 {
    (harbor, weather, chains) = gale_case(edit rng)
    text.add(text_of(harbor, weather, chains))
  }

  for words in ["fit a new chain", "blocked by", "N  nothing found", "shorten", "Swap", " and #"] {
    expect text.count(words) >= 10
  }
}

// In a calm, each radius is 35 m, and can come down to 19 m.
test "a conflict that needs both of two cuts says so" {
  rows = [(0, 0), (40, 0), (0, 500), (60, 500), (120, 500)].map(
    ((x, y)) => "{x},{y},4,30,8,0,0,Auk,9,3,1.5,1.4"
  )
  named = List.filled_by(rows.size, at => "M{at},{rows[at]}")
  (harbor, weather) = (harbor_of(named.map(row => row[..])), weather_of("0", "0,3"))
  expect text_of(harbor, weather).contains("#1 and #2")
  skipped = each(0..4)
  expect_rules_hold(harbor, weather, number => number != skipped)
}

test "a conflict that needs either of two cuts says so" {
  (harbor, weather) = (pair_hemmed_in(), weather_of("0", "0,3"))
  expect text_of(harbor, weather).contains("#1 or #2")
  skipped = each(0..3)
  expect_rules_hold(harbor, weather, number => number != skipped)
}

test "the rules hold across blocks of moorings and pages of the report" {
  rows = List.filled_by(1030, at => {
    (chain, length) = (if at % 103 == 102 { 6 } else { 30 }, 8 + at % 3)
    "M{at},{at % 515 * 60},{at / 515 * 80},4,{chain},8,0,0,Auk,{length},3,1.5,1.4"
  })

  harbor = harbor_of(rows.map(row => row[..]))
  expect_rules_hold(harbor, weather_of("0", "3"), number => number % 3 != 0)
}
