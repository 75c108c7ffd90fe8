// The chain that can be bought, and how much of it a mooring needs.
import ./harbor { Length, Line, Meters, Mooring, PackedLength, Weight }
import ./swing
import ./weather { Weather, read_list }

// Kilograms per meter, weighed in water.
type Kilograms = Decimal(2)

// A weight that can be bought, in hundredths of those.
pub type Grade = i32 where 0 < it <= 100_000

// The list is in rising order, and has no repeats.
pub type Chains { pub readonly grades: List<Grade> }

pub fn weight_text(grade: Grade) -> Text { Kilograms.units(grade).text().without_trailing_zeros() }

// The division gives just the number that the same digits have in a harbor's file.
fn weight_of(grade: Grade) -> Weight {
  claim never panics

  F64(grade) / 100.0
}

pub Chains is Shown {
  fn text(self) -> Text { @grades.map(grade => weight_text(grade)).join(",") }
}

pub Chains is FromText {
  misfit =
    "must be weights in kg/m, each above 0 and at most 1000, to two decimal places, as in 4.5,7,12"

  fn read(text: Str) -> Chains? {
    grades = try read_list(text, word => Grade.of((try Kilograms.read(word)).units))
    Chains { grades: grades.sorted() }
  }
}

// It's kept small, since a plan has room for one on every mooring.
pub data Chain { centimeters: PackedLength, grade: Grade }

pub fn Chain.length(self) -> Length { Meters.units(@centimeters) }

const centimeters_per_meter = 100

// Returns the chain as it's sold, by the whole meter.
pub fn Chain.rounded_up(self) -> Chain {
  // Rule 10. It's never shorter, and gains less than a meter.
  claim @length() <= result.length() < @length() + 1
  claim result.centimeters % 100 == 0 and result.grade == @grade
  claim never panics

  Chain { ..self, centimeters: i32(Int(@centimeters).round_up(centimeters_per_meter)) }
}

// Returns a mooring with this in place of its whole chain.
pub fn Chain.fitted_to(self, mooring: Mooring) -> Mooring {
  line = Line { ..mooring.line, chain: @length(), chain_weight: weight_of(@grade) }
  Mooring { ..mooring, line }
}

// A chain is a multiple of 10 cm, up to 1000 m.
const centimeters_per_step = 10
const max_steps = 10_000

fn of_steps(steps: Int, grade: Grade) -> Chain {
  Chain { centimeters: i32(steps * centimeters_per_step), grade }
}

// Returns the shortest chain that leaves enough line, and the anchor at rest. More chain never
// lifts an anchor, so it's found by bisection.
fn shortest(mooring: Mooring, grade: Grade, weather: Weather) -> Chain? {
  corner = weather.most_lifting()
  var low = 0, high = max_steps + 1
  while low < high {
    middle = (low + high) / 2
    tried = of_steps(middle, grade).fitted_to(mooring)
    is_enough = tried.line.length() >= mooring.least_line(corner.tide)
      and not swing.is_ever_lifted(tried, weather, corner)
    if is_enough { high = middle } else { low = middle + 1 }
  }

  if high > max_steps { none } else { of_steps(high, grade) }
}

// Returns the chains that are worth trying on a mooring, from the lightest to the heaviest.
pub fn Chains.choices_for(self, mooring: Mooring, weather: Weather) -> List<Chain> {
  @grades
    .filter(grade => mooring.line.chain == 0 or weight_of(grade) >= mooring.line.chain_weight)
    .filter_map(grade => shortest(mooring, grade, weather))
}
