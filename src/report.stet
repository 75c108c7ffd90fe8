// Writes a survey as text.
import parallel
import ./catenary { Anchor }
import ./chains { Chain, weight_text }
import ./conflicts
import ./harbor { Harbor, Line, Meters }
import ./pages { Page, meters }
import ./plan { Change, Plan }
import ./survey { Survey }
import ./swing { Lift }
import ./tables { Row, Ruler, Typist, Widths }

// The first two columns of a table are names. "Cleared by" may follow the last, and isn't
// measured.
table Section | title: Str                     | columns: Str {
  circles     | "Swing circles"                | "Mooring,Boat,Least radius,Greatest radius"
  too_short   | "Lines too short at high tide" | "Mooring,Boat,Line,Water"
  lifted      | "Anchors lifted"               | "Mooring,Boat,From wind,Greatest upward pull"
  conflicts   | "Conflicts"                    | "Moorings,Boats,Apart,Overlap,From wind"
}

fn has_remedies(survey: Survey, section: Section) -> Bool {
  section is :conflicts or (section is :lifted and survey.chains is not none)
}

const rows_per_page = 512
const conflicts_per_batch = 256

// The rows of a table from `start` up to `end`, and what has to be solved for just those.
type Rows {
  section: Section,
  start: Size,
  end: Size,
  lifts: List<Lift> = [],
  first_winds: List<u32> = [],
  overlaps: List<i32> = [],  // in centimeters
  ruler: Ruler = Ruler {},
  cleared: Int = 0,
}

type Part = text(Text) | rows(Size) | suggestions(start: Size, end: Size)

// `numbers` has the number of each mooring's suggestion, and `winds` the text of each wind.
pub type Report {
  numbers: List<u32> = [],
  winds: List<Text>,
  high_tide: Meters,
  rows: List<Rows> = [],
  widths: List<Widths> = [],
  parts: List<Part> = [],
}

table upward_pull(anchor: Anchor) -> Text {
  :resting         => "none"
  :lifted(newtons) => "{newtons} N"
  :taut            => "line too short"
}

inline fn add_names<R: Row>(edit row: R, edit page: Page, harbor: Harbor, at: Size) {
  row.name(edit page, 0, harbor.name(at))
  row.name(edit page, 1, harbor.boat_name(at))
}

// Gives each row's cells to `row`, and then calls `finish` with its position in the table.
inline fn Report.lay_out<R: Row>(
  self,
  survey: Survey,
  rows: Rows,
  edit row: R,
  edit page: Page,
  finish: fn(Size, edit Page),
) {
  (harbor, plan) = (survey.plan.harbor, survey.plan)
  for at in rows.start..rows.end {
    match rows.section {
      :circles => {
        add_names(edit row, edit page, harbor, at)
        row.length(edit page, 2, survey.narrowest(at))
        row.length(edit page, 3, plan.before[at].widest())
      }
      :too_short => {
        mooring = harbor.mooring(survey.too_short[at])
        add_names(edit row, edit page, harbor, survey.too_short[at])
        row.length(edit page, 2, mooring.line.length())
        row.length(edit page, 3, mooring.depth + @high_tide)
      }
      :lifted => {
        lift = rows.lifts[at - rows.start]
        add_names(edit row, edit page, harbor, survey.lifted[at])
        row.amount(edit page, 2, @winds[lift.lightest_wind])
        row.amount(edit page, 3, upward_pull(lift.worst))
      }
      :conflicts => {
        pair = survey.conflicts[at]
        row.pair(edit page, 0, harbor.name(pair.first), harbor.name(pair.second))
        row.pair(edit page, 1, harbor.boat_name(pair.first), harbor.boat_name(pair.second))
        row.length(edit page, 2, pair.apart())
        row.length(edit page, 3, Meters.units(rows.overlaps[at - rows.start]))
        row.amount(edit page, 4, @winds[rows.first_winds[at - rows.start]])
      }
    }

    finish(at, edit page)
  }
}

fn Report.solve_rows(self, survey: Survey, section: Section, start: Size, end: Size) -> Rows {
  (harbor, weather) = (survey.plan.harbor, survey.plan.weather)
  var rows = Rows { section, start, end }, ruler = Ruler {}, unused = Page()
  if section is :lifted {
    rows.lifts = swing.lifts(survey.lifted[start..end].map(at => harbor.mooring(at)), weather)
  } else if section is :conflicts {
    pairs = survey.conflicts[start..end]
    for batch in pairs.chunks(conflicts_per_batch) {
      rows.first_winds.extend(conflicts.first_touches(harbor, batch, weather).map(it => u32(it)))
    }

    rows.overlaps = pairs.map(pair => i32(pair.overlap(harbor, survey.plan.before, weather).units))
    rows.cleared = pairs.count(pair => survey.plan.clears(pair))
  }

  @lay_out(survey, rows, edit ruler, edit unused, (_, edit _) => {})
  rows.ruler = ruler
  rows
}

fn row_count(survey: Survey, section: Section) -> Size {
  match section {
    :circles => survey.plan.harbor.size
    :too_short => survey.too_short.size
    :lifted => survey.lifted.size
    :conflicts => survey.conflicts.size
  }
}

fn counted(count: Int, noun: Str) -> Text {
  if count == 1 { "1 {noun}" } else { "{count} {noun}s" }
}

fn summary(survey: Survey) -> Text {
  weather = survey.plan.weather
  moorings = counted(survey.plan.harbor.size, "mooring")
  conditions = counted(weather.count(), "condition")
  "{moorings} in {conditions}: {weather}\n"
}

fn heading(survey: Survey, section: Section, widths: Widths) -> Text {
  count = row_count(survey, section)
  if count == 0 { return "\n{section.title}: none\n" }
  titles = section.columns.split(',').list()
  var cells = List.filled_by(titles.size, at => {
    if at < 2 { titles[at].pad_end(widths[at]) } else { titles[at].pad_start(widths[at]) }
  })

  if has_remedies(survey, section) { cells.push("Cleared by") }
  "\n{section.title}: {count}\n{cells.join("  ")}\n"
}

fn Report.add_table(edit self, survey: Survey, section: Section) {
  var ruler = Ruler {}, parts = List<Part>()
  for column, title in section.columns.split(',').list() { ruler.fit(column, title.size) }
  for at, rows in @rows {
    if rows.section != section { continue }
    for column, width in rows.ruler.widths { ruler.fit(column, width) }
    parts.push(:rows(at))
  }

  @widths.push(ruler.widths)
  @parts.push(:text(heading(survey, section, ruler.widths)))
  @parts.append(parts)
}

// Returns how many suggestions are listed under each mooring and those before it.
fn number_suggestions(plan: Plan) -> List<u32> {
  claim result.size == plan.after.size

  // No two suggestions have the same number, so a remedy can't be taken for another.
  claim every j in 0..result.size {
    every i in 0..j {
      if plan.suggestion_at(j) is not none { result[i] < result[j] }
    }
  }

  // They count up from 1, so the last is the total.
  claim every at in 0..result.size {
    result[at] == (result.get(at - 1) else 0) + Int(plan.suggestion_at(at) is not none)
  }

  var numbers = List.filled(plan.after.size, u32(0)), count: u32 = 0
  for at, outcome in plan.after {
    invariant count == (numbers.get(at - 1) else 0) and every i in 0..at { numbers[i] <= count }

    count += u32((outcome.cut != 0) | (outcome.chain is not none) | (outcome.partner > at))
    numbers[at] = count
  }

  numbers
}

fn Report.add_suggestions(edit self, survey: Survey) {
  @numbers = number_suggestions(survey.plan)
  count = @numbers.last() else 0
  if count == 0 {
    @parts.push(:text("\nSuggestions: none\n"))
    return
  }

  @parts.push(:text("\nSuggestions: {count}\n"))
  for start in 0..@numbers.size by 2 * rows_per_page {
    @parts.push(:suggestions(start, min(start + 2 * rows_per_page, @numbers.size)))
  }

  var cleared = "{@rows.sum(it => it.cleared)} of {counted(survey.conflicts.size, "conflict")}"
  if has_remedies(survey, :lifted) {
    settled = survey.lifted.count(at => survey.plan.change_at(at) is not none)
    cleared.add(" and {settled} of {counted(survey.lifted.size, "lifted anchor")}")
  }

  @parts.push(:text("These clear {cleared}. Each is safe to make with or without the others.\n"))
}

pub fn Report.new(survey: Survey) -> Report {
  weather = survey.plan.weather
  var report = Report {
    winds: weather.winds.speeds.map(wind => "{wind} kn"),
    high_tide: weather.tides.high(),
    parts: [:text(summary(survey))],
  }

  var spans = List<(Section, Size, Size)>()
  for section in Section.all {
    count = row_count(survey, section)
    for start in 0..count by rows_per_page {
      spans.push((section, start, min(start + rows_per_page, count)))
    }
  }

  rows =
    parallel.map(spans, ((section, start, end)) => report.solve_rows(survey, section, start, end))
  report.rows = rows
  for section in Section.all { report.add_table(survey, section) }
  report.add_suggestions(survey)
  report
}

inline fn Report.add_number(self, edit page: Page, change: Change) {
  page.add("#")
  page.add_count(@numbers[change.first()])
}

inline fn Report.add_remedy(self, edit page: Page, remedy: plan.Remedy?) {
  match remedy {
    none => page.add("nothing found")
    some(:one(change)) => @add_number(edit page, change)
    some(:either(a, b)) | some(:both(a, b)) => {
      @add_number(edit page, a)
      if remedy is some(:both(_, _)) { page.add(" and ") } else { page.add(" or ") }
      @add_number(edit page, b)
    }
  }
}

// Any change to a mooring leaves its anchor at rest.
fn Report.add_anchor_remedy(self, edit page: Page, survey: Survey, at: Size) {
  if survey.plan.change_at(at) is some(change) {
    @add_number(edit page, change)
  } else if survey.blockers.get(at) is some(other) {
    page.add("blocked by ")
    page.add_label(survey.plan.harbor.name(other))
  } else {
    page.add("nothing found")
  }
}

simd fn Report.add_rows(self, edit page: Page, survey: Survey, rows: Rows) {
  var typist = Typist { widths: @widths[Int(rows.section)] }
  @lay_out(survey, rows, edit typist, edit page, (at, edit line) => {
    if rows.section is :conflicts {
      line.add("  ")
      @add_remedy(edit line, survey.plan.remedy(survey.conflicts[at]))
    } else if has_remedies(survey, rows.section) {
      line.add("  ")
      @add_anchor_remedy(edit line, survey, survey.lifted[at])
    }

    line.add("\n")
  })
}

inline fn add_shortening(edit page: Page, part: Str, from: Meters, to: Meters) {
  page.add(part)
  page.add_word(meters(from))
  page.add(" m to ")
  page.add_word(meters(to))
  page.add(" m")
}

inline fn add_boat_on(edit page: Page, harbor: Harbor, at: Size) {
  page.add_label(harbor.boat_name(at))
  page.add(" on ")
  page.add_label(harbor.name(at))
}

inline fn add_swap(edit page: Page, harbor: Harbor, first: Size, second: Size) {
  page.add("  Swap ")
  add_boat_on(edit page, harbor, first)
  page.add(" with ")
  add_boat_on(edit page, harbor, second)
}

inline fn add_place(edit page: Page, harbor: Harbor, at: Size) {
  page.add("  On ")
  page.add_label(harbor.name(at))
  page.add(" (")
  page.add_label(harbor.boat_name(at))
  page.add("), ")
}

fn add_refit(edit page: Page, harbor: Harbor, at: Size, chain: Chain, whole_meters: Bool) {
  add_place(edit page, harbor, at)
  page.add("fit a new chain: {chain.length()} m at {weight_text(chain.grade)} kg/m")
  bought = chain.rounded_up()
  if whole_meters and bought != chain {
    page.add(". Cut it to length: there's no room for {bought.length()} m")
  }
}

inline fn add_cut(edit page: Page, harbor: Harbor, at: Size, after: Line) {
  add_place(edit page, harbor, at)
  page.add("shorten ")
  before = harbor.mooring(at).line
  if after.rope != before.rope {
    add_shortening(edit page, "the rope from ", before.rope, after.rope)
    if after.chain != before.chain { page.add(" and ") }
  }

  if after.chain != before.chain {
    add_shortening(edit page, "the chain from ", before.chain, after.chain)
  }
}

simd fn Report.add_instructions(
  self,
  edit page: Page,
  plan: Plan,
  whole_meters: Bool,
  start: Size,
  end: Size,
) {
  // Each instruction is one of the plan's changes, and leaves the line that the plan solved.
  claim before add_refit(_, _, at, chain, _) {
    plan.suggests(:refit(at)) and plan.after[at].chain == chain
  }

  claim before add_swap(_, _, first, second) { plan.suggests(:swap(first, second)) }
  claim before add_cut(_, _, at, line) {
    plan.suggests(:shorten(at)) and identical(line, plan.mooring(at, :after).line)
  }

  // None of these moorings' changes is left out.
  claim every at in start..min(end, plan.after.size) {
    match plan.suggestion_at(at) {
      none => true
      some(:swap(a, b)) => add_swap(first: a, second: b) called
      some(:shorten(it)) => add_cut(at: it) called
      some(:refit(it)) => add_refit(at: it) called
    }
  }

  for at in start..end {
    change = plan.suggestion_at(at) else continue
    @add_number(edit page, change)
    match change {
      :swap(first, second) => add_swap(edit page, plan.harbor, first, second)
      :shorten(_) => add_cut(edit page, plan.harbor, at, plan.mooring(at, :after).line)
      :refit(_) => {
        chain = plan.after[at].chain else panic("a refit has a chain")
        add_refit(edit page, plan.harbor, at, chain, whole_meters)
      }
    }

    page.add(".\n")
  }
}

pub fn Report.page_count(self) -> Size { @parts.size }

pub fn Report.fill(self, survey: Survey, page_number: Size, edit page: Page) {
  match @parts[page_number] {
    :text(text) => page.add(text)
    :rows(at) => @add_rows(edit page, survey, @rows[at])
    :suggestions(start, end) =>
      @add_instructions(edit page, survey.plan, survey.whole_meters, start, end)
  }
}
