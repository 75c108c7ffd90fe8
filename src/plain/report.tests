// The plain report, whose tables are laid out by the library.
import unicode
import /src/catenary { Anchor }
import /src/fixtures { conditions_by_wind }
import ./planner { Change, Remedy, Survey }
import ./register { Mooring }

type Column { title: Str, align: unicode.Align }

fn words(title: Str) -> Column { Column { title, align: :left } }
fn numbers(title: Str) -> Column { Column { title, align: :right } }

fn counted(count: Int, noun: Str) -> Text {
  if count == 1 { "1 {noun}" } else { "{count} {noun}s" }
}

fn section(title: Str, columns: [Column], take rows: List<List<Text>>) -> Text {
  if rows.is_empty() { return "{title}: none\n" }
  heading = "{title}: {rows.size}\n"
  rows.insert(0, columns.map(column => Text(column.title)))
  heading + unicode.format_table(rows, columns.map(column => column.align))
}

fn summary(survey: Survey) -> Text {
  moorings = counted(survey.before.size, "mooring")
  conditions = counted(conditions_by_wind(survey.weather).size, "condition")
  "{moorings} in {conditions}: {survey.weather}\n"
}

fn circles(survey: Survey) -> Text {
  section(
    "Swing circles",
    [words("Mooring"), words("Boat"), numbers("Least radius"), numbers("Greatest radius")],
    survey.before.map(swing => {
      [swing.mooring.name, swing.mooring.boat.name, "{swing.narrowest()} m", "{swing.widest()} m"]
    }),
  )
}

fn too_short(survey: Survey) -> Text {
  high_tide = survey.weather.tides.high()
  section(
    "Lines too short at high tide",
    [words("Mooring"), words("Boat"), numbers("Line"), numbers("Water")],
    survey.too_short.map(at => {
      mooring = survey.before[at].mooring
      water = mooring.depth + high_tide
      [mooring.name, mooring.boat.name, "{mooring.line.length()} m", "{water} m"]
    }),
  )
}

table upward_pull(anchor: Anchor) -> Text {
  :resting         => "none"
  :lifted(newtons) => "{newtons} N"
  :taut            => "line too short"
}

fn anchor_remedy(survey: Survey, at: Size, labels: Labels) -> Text {
  if survey.change_at(at) is some(change) { return label(labels, change) }
  other = survey.blockers.get(at) else return "nothing found"
  "blocked by {survey.before[other].mooring.name}"
}

fn lifted(survey: Survey, labels: Labels) -> Text {
  columns = [
    words("Mooring"),
    words("Boat"),
    numbers("From wind"),
    numbers("Greatest upward pull"),
    words("Cleared by"),
  ]
  shown = if survey.weights.is_empty() { 4 } else { 5 }
  var rows = List<List<Text>>()
  for at, swing in survey.before {
    lift = swing.lift() else continue
    mooring = swing.mooring
    cells: List<Text> = [
      mooring.name,
      mooring.boat.name,
      "{lift.lightest_wind} kn",
      upward_pull(lift.worst),
      anchor_remedy(survey, at, labels),
    ]
    rows.push(cells[..shown])
  }

  section("Anchors lifted", columns[..shown], rows)
}

// What each suggestion is called, in the order that they're listed.
type Labels = Map<Change, Text>

fn label(labels: Labels, change: Change) -> Text {
  labels.get(change) else panic("every change is listed")
}

fn cleared_by(remedy: Remedy?, labels: Labels) -> Text {
  match remedy {
    none => "nothing found"
    some(:one(change)) => label(labels, change)
    some(:either(a, b)) => "{label(labels, a)} or {label(labels, b)}"
    some(:both(a, b)) => "{label(labels, a)} and {label(labels, b)}"
  }
}

fn conflicting_pairs(survey: Survey, labels: Labels) -> Text {
  conditions = conditions_by_wind(survey.weather)
  section(
    "Conflicts",
    [
      words("Moorings"),
      words("Boats"),
      numbers("Apart"),
      numbers("Overlap"),
      numbers("From wind"),
      words("Cleared by"),
    ],
    survey.conflicts.map(pair => {
      (a, b) = (survey.before[pair.first], survey.before[pair.second])
      lightest = planner.first_touch(a, b) else panic("boats in conflict touch")
      [
        "{a.mooring.name} / {b.mooring.name}",
        "{a.mooring.boat.name} / {b.mooring.boat.name}",
        "{planner.distance(a, b)} m",
        "{planner.overlap(a, b)} m",
        "{conditions[lightest].wind} kn",
        cleared_by(survey.remedy(pair), labels),
      ]
    }),
  )
}

fn shortening(before: Mooring, after: Mooring) -> Text {
  var parts = List<Text>()
  if after.line.rope != before.line.rope {
    parts.push("the rope from {before.line.rope} m to {after.line.rope} m")
  }

  if after.line.chain != before.line.chain {
    parts.push("the chain from {before.line.chain} m to {after.line.chain} m")
  }

  "On {before.name} ({before.boat.name}), shorten {parts.join(" and ")}."
}

fn instruction(survey: Survey, change: Change) -> Text {
  match change {
    :shorten(at) => shortening(survey.before[at].mooring, survey.after[at].mooring)
    :refit(at) => {
      Mooring { name, boat, line, .. } = survey.after[at].mooring
      refit =
        "On {name} ({boat.name}), fit a new chain: {line.chain} m at {line.chain_weight} kg/m."
      if not survey.whole_meters or line.chain.units % 100 == 0 { return refit }
      "{refit} Cut it to length: there's no room for {line.chain.units / 100 + 1}.00 m."
    }
    :swap(first, second) => {
      (a, b) = (survey.before[first].mooring, survey.before[second].mooring)
      "Swap {a.boat.name} on {a.name} with {b.boat.name} on {b.name}."
    }
  }
}

fn suggestions(survey: Survey, labels: Labels) -> Text {
  if labels.is_empty() { return "Suggestions: none\n" }
  var out = "Suggestions: {labels.size}\n"
  for change, name in labels { out.add("{name}  {instruction(survey, change)}\n") }
  cleared = survey.conflicts.count(pair => survey.remedy(pair) is not none)
  out.add("These clear {cleared} of {counted(survey.conflicts.size, "conflict")}")
  if not survey.weights.is_empty() {
    before = survey.before.count(it => it.lift() is not none)
    after = survey.after.count(it => it.lift() is not none)
    out.add(" and {before - after} of {counted(before, "lifted anchor")}")
  }

  out.add(". Each is safe to make with or without the others.\n")
  out
}

pub fn text(survey: Survey) -> Text {
  var labels = Labels()
  for at, change in survey.changes() { labels[change] = "#{at + 1}" }
  [
    summary(survey),
    circles(survey),
    too_short(survey),
    lifted(survey, labels),
    conflicting_pairs(survey, labels),
    suggestions(survey, labels),
  ].join("\n")
}
