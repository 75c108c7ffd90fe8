// Harbors and weather for the tests, and ways to list what the program only takes one at a time.
import random
import ./catenary { Load }
import ./chains { Chains }
import ./harbor { Boat, Harbor, Line, Meters, Mooring, Point }
import ./plan { Change, Plan }
import ./reading { Reading }
import ./weather { Condition, Tides, Weather, Winds }

pub const header =
  "mooring,x,y,depth,chain,chain_weight,rope,rope_weight,boat,length,beam,height,draft\n"

pub fn parse(text: Str) -> Harbor { Reading().finish(text.bytes) }

pub fn harbor_of(rows: [Str]) -> Harbor {
  parse(header + rows.join("\n")) catch e { panic("{e}") }
}

pub fn weather_of(winds: Str, tides: Str) -> Weather {
  Weather {
    winds: Winds.read(winds) else panic("bad winds"),
    tides: Tides.read(tides) else panic("bad tides"),
  }
}

pub fn chains_of(weights: Str) -> Chains { Chains.read(weights) else panic("bad chains") }

pub fn moorings_of(harbor: Harbor) -> List<Mooring> {
  List.filled_by(harbor.size, at => harbor.mooring(at))
}

// Pairs every wind with every tide, from the lightest wind to the strongest, so that the first with
// a problem gives its "From wind". These positions aren't `Weather.condition`'s, which go by tide.
pub fn conditions_by_wind(weather: Weather) -> List<Condition> {
  weather.winds.speeds.flat_map(wind => weather.tides.heights.map(tide => Condition { wind, tide }))
}

// Returns each change once, in the order of the moorings.
pub fn changes_in(plan: Plan) -> List<Change> {
  List.filled_by(plan.after.size, at => at).filter_map(at => plan.suggestion_at(at))
}

fn between(edit rng: random.Rng, low: F64, high: F64) -> F64 { low + (high - low) * rng.float() }

fn meters_between(edit rng: random.Rng, low: F64, high: F64) -> Meters {
  Meters.from_float(between(edit rng, low, high), :half_even) else panic("out of range")
}

// A line with a curve, such as a real harbor has.
pub fn usual_load(edit rng: random.Rng) -> Load {
  line = Line {
    chain: meters_between(edit rng, 5.0, 40.0),
    chain_weight: between(edit rng, 1.0, 20.0),
    rope: if rng.below(4) == 0 { 0 } else { meters_between(edit rng, 1.0, 20.0) },
    rope_weight: if rng.below(4) == 0 { 0.0 } else { between(edit rng, 0.01, 2.0) },
  }

  water = meters_between(edit rng, 0.5, 0.9 * F64(line.length()))
  Load { line, water, pull: between(edit rng, 2.0, 100.0).powi(2) }
}

// Returns either end of the range, or something between them that's of any order of magnitude.
fn of_any_scale(edit rng: random.Rng, low: F64, high: F64) -> F64 {
  match rng.below(8) {
    0 => low
    1 => high
    else => between(edit rng, low.ln(), high.ln()).exp().clamp(low, high)
  }
}

fn wild_length(edit rng: random.Rng) -> Meters {
  if rng.below(8) == 0 { return 0 }
  Meters.from_float(of_any_scale(edit rng, 0.01, 1000.0), :half_even) else panic("out of range")
}

fn wild_weight(edit rng: random.Rng) -> F64 {
  match rng.below(16) {
    0 | 1 => 0.0
    2 => of_any_scale(edit rng, 5e-324, 1e-4)
    else => of_any_scale(edit rng, 1e-4, 1000.0)
  }
}

// Anything that the input's ranges allow, and often a line that has almost no slack.
pub fn wild_load(edit rng: random.Rng) -> Load {
  line = Line {
    chain: wild_length(edit rng),
    chain_weight: wild_weight(edit rng),
    rope: wild_length(edit rng),
    rope_weight: wild_weight(edit rng),
  }

  water = match rng.below(5) {
    0 => line.length() - wild_length(edit rng)
    1 => line.rope
    else => wild_length(edit rng)
  }

  Load {
    line,
    water,
    pull: if rng.below(16) == 0 { 0.0 } else { of_any_scale(edit rng, 1e-7, 3e9) },
  }
}

// Up to 16 moorings in a tight row and a loose one, so that some boats touch and others have room
// to spare. The boats vary by more than the lines can be cut, so swaps are needed too. A few
// moorings dry out, and a few lines are too short. No two boats are alike.
pub fn crowded_harbor(edit rng: random.Rng) -> Harbor {
  spacing = between(edit rng, 40.0, 55.0)
  var moorings = Harbor()
  for at in 0..1 + rng.below(16) {
    x = F64(at / 2) * spacing
    y = if at % 2 == 0 { 0.0 } else { 200.0 + x }
    length = if rng.below(3) == 0 {
      meters_between(edit rng, 16.0, 28.0)
    } else {
      meters_between(edit rng, 3.0, 9.0)
    }

    mooring = Mooring {
      anchor: Point {
        x: meters_between(edit rng, x, x + 25.0),
        y: meters_between(edit rng, y, y + 25.0),
      },
      depth: meters_between(edit rng, -0.5, 5.0),
      line: Line {
        chain: meters_between(edit rng, 6.0, 14.0),
        chain_weight: between(edit rng, 15.0, 60.0),
        rope: if rng.below(4) == 0 { 0 } else { meters_between(edit rng, 1.0, 5.0) },
        rope_weight: between(edit rng, 0.0, 0.2),
      },
      boat: Boat {
        length,
        beam: meters_between(edit rng, 2.0, 4.5),
        height: meters_between(edit rng, 0.5, 2.0),
        draft: meters_between(edit rng, 0.3, 2.0),
      },
    }

    moorings.push(mooring, "M{at}", "Boat {at}")
  }

  moorings
}

// A row of moorings so close that their lines have to be cut deeply. Many are dry at every tide.
pub fn tight_row(edit rng: random.Rng) -> Harbor {
  rows = List.filled_by(2 + rng.below(4), at => {
    x = meters_between(edit rng, 27.0 * F64(at), 27.0 * F64(at) + 10.0)
    depth = meters_between(edit rng, -4.0, 4.0)
    (chain, rope) = (meters_between(edit rng, 3.0, 16.0), meters_between(edit rng, 0.0, 3.0))
    "M{at},{x},0,{depth},{chain},40,{rope},0.05,Boat {at},{5 + at},2,1,0.5"
  })

  harbor_of(rows.map(row => row[..]))
}

// Two close rows of moorings, most with a light chain or none, so that their anchors lift in a
// gale. Some lines are too short. A few yachts' lines can't be cut, and there are dinghies far off
// to swap them with.
pub fn lifting_rows(edit rng: random.Rng) -> List<Text> {
  spacing = between(edit rng, 42.0, 65.0)
  List.filled_by(2 + rng.below(10), at => {
    (east, north) = (spacing * F64(at / 2), if at % 4 == 3 { 400.0 } else { spacing * F64(at % 2) })
    (x, y) =
      (meters_between(edit rng, east, east + 12.0), meters_between(edit rng, north, north + 12.0))
    if at % 4 == 3 { return "M{at},{x},{y},2,20,200,0,0,Dinghy {at},3,2,1,0.3" }
    if rng.below(5) == 0 {
      return "M{at},{x},{y},2,10,200,0,0,Yacht {at},{18 + at},4,2,1"
    }

    depth = meters_between(edit rng, -0.5, 6.0)
    chain = if rng.below(10) == 0 { 0 } else { meters_between(edit rng, 3.0, 26.0) }
    weight = if rng.below(3) == 0 { 40 } else { 1 + rng.below(5) }
    (rope, length) = (meters_between(edit rng, 0.0, 8.0), meters_between(edit rng, 3.0, 14.0))
    "M{at},{x},{y},{depth},{chain},{weight},{rope},0.05,Boat {at},{length},3,1.4,0.5"
  })
}

pub fn some_weights(edit rng: random.Rng) -> Text {
  List.filled_by(1 + rng.below(4), _ => between(edit rng, 1.5, 5.5).powi(2).to_fixed(2)).join(",")
}

// In a calm, M1 and M2 each have to be cut to clear a neighbor whose line is already too short.
// Either of those cuts also clears the two of each other.
pub fn pair_hemmed_in() -> Harbor {
  harbor_of([
    "M0,-40,0,4,6,8,0,0,Auk,9,3,1.5,1.4",
    "M1,0,0,4,30,8,0,0,Brant,9,3,1.5,1.4",
    "M2,68,0,4,30,8,0,0,Coot,9,3,1.5,1.4",
    "M3,108,0,4,6,8,0,0,Dunlin,9,3,1.5,1.4",
  ])
}

pub fn some_weather(edit rng: random.Rng) -> Weather {
  weather_of("{rng.below(10)},{rng.below(36)}", "-0.2,{rng.below(3)},{rng.below(4)}")
}
