// Writes a survey as text.
import unicode
import ./catenary { Anchor }
import ./conflicts
import ./survey { Survey }
import ./swing
import ./harbor { Mooring }
import ./plan { Change, Remedy }

type Column { title: Str, align: unicode.Align }

fn words(title: Str) -> Column { Column { title, align: :left } }
fn numbers(title: Str) -> Column { Column { title, align: :right } }

fn counted(count: Int, noun: Str) -> Text {
  if count == 1 { "1 {noun}" } else { "{count} {noun}s" }
}

fn section(title: Str, columns: [Column], take rows: List<List<Text>>) -> Text {
  if rows.is_empty() { return "{title}: none\n" }
  heading = "{title}: {rows.size}\n"
  rows.insert(0, columns.map(column => Text(column.title)))
  heading + unicode.format_table(rows, columns.map(column => column.align))
}

fn summary(survey: Survey) -> Text {
  moorings = counted(survey.plan.harbor.size, "mooring")
  conditions = counted(survey.plan.weather.conditions().size, "condition")
  "{moorings} in {conditions}: {survey.plan.weather}\n"
}

fn names_of(survey: Survey, at: Size) -> List<Text> {
  ["{survey.plan.harbor.name(at)}", "{survey.plan.harbor.boat_name(at)}"]
}

fn circles(survey: Survey) -> Text {
  section(
    "Swing circles",
    [words("Mooring"), words("Boat"), numbers("Least radius"), numbers("Greatest radius")],
    List.filled_by(survey.plan.harbor.size, at => {
      names_of(survey, at) + ["{survey.narrowest(at)} m", "{survey.plan.before[at].widest()} m"]
    }),
  )
}

fn too_short(survey: Survey) -> Text {
  high_tide = survey.plan.weather.tides.high()
  section(
    "Lines too short at high tide",
    [words("Mooring"), words("Boat"), numbers("Line"), numbers("Water")],
    survey.too_short.map(at => {
      mooring = survey.plan.harbor.mooring(at)
      water = mooring.depth + high_tide
      names_of(survey, at) + ["{mooring.line.length()} m", "{water} m"]
    }),
  )
}

table upward_pull(anchor: Anchor) -> Text {
  :resting         => "none"
  :lifted(newtons) => "{newtons} N"
  :taut            => "line too short"
}

fn lifted(survey: Survey) -> Text {
  var places = List<Size>()
  for at, swing in survey.plan.before {
    if swing.is_lifted { places.push(at) }
  }

  lifts = swing.lifts(places.map(at => survey.plan.harbor.mooring(at)), survey.plan.weather)
  rows = List.filled_by(places.size, at => {
    wind = survey.plan.weather.winds.speeds[lifts[at].lightest_wind]
    names_of(survey, places[at]) + ["{wind} kn", upward_pull(lifts[at].worst)]
  })

  section(
    "Anchors lifted",
    [words("Mooring"), words("Boat"), numbers("From wind"), numbers("Greatest upward pull")],
    rows,
  )
}

// What each suggestion is called, in the order that they're listed.
type Labels = Map<Change, Text>

fn label(labels: Labels, change: Change) -> Text {
  labels.get(change) else panic("every change is listed")
}

fn cleared_by(remedy: Remedy?, labels: Labels) -> Text {
  match remedy {
    none => "nothing found"
    some(:one(change)) => label(labels, change)
    some(:either(a, b)) => "{label(labels, a)} or {label(labels, b)}"
    some(:both(a, b)) => "{label(labels, a)} and {label(labels, b)}"
  }
}

fn conflicting_pairs(survey: Survey, labels: Labels) -> Text {
  (harbor, weather) = (survey.plan.harbor, survey.plan.weather)
  winds = conflicts.first_touches(harbor, survey.conflicts, weather)
  section(
    "Conflicts",
    [
      words("Moorings"),
      words("Boats"),
      numbers("Apart"),
      numbers("Overlap"),
      numbers("From wind"),
      words("Cleared by"),
    ],
    List.filled_by(winds.size, at => {
      pair = survey.conflicts[at]
      [
        "{harbor.name(pair.first)} / {harbor.name(pair.second)}",
        "{harbor.boat_name(pair.first)} / {harbor.boat_name(pair.second)}",
        "{pair.apart()} m",
        "{pair.overlap(harbor, survey.plan.before, weather)} m",
        "{weather.winds.speeds[winds[at]]} kn",
        cleared_by(survey.plan.remedy(pair), labels),
      ]
    }),
  )
}

fn shortening(before: Mooring, after: Mooring) -> Text {
  var parts = List<Text>()
  if after.line.rope != before.line.rope {
    parts.push("the rope from {before.line.rope} m to {after.line.rope} m")
  }

  if after.line.chain != before.line.chain {
    parts.push("the chain from {before.line.chain} m to {after.line.chain} m")
  }

  parts.join(" and ")
}

fn instruction(survey: Survey, change: Change) -> Text {
  (harbor, plan) = (survey.plan.harbor, survey.plan)
  match change {
    :shorten(at) => {
      parts = shortening(plan.mooring(at, :before), plan.mooring(at, :after))
      "On {harbor.name(at)} ({harbor.boat_name(at)}), shorten {parts}."
    }
    :swap(first, second) => {
      "Swap {harbor.boat_name(first)} on {harbor.name(first)} with {harbor.boat_name(second)} on {harbor.name(second)}."
    }
  }
}

fn suggestions(survey: Survey, labels: Labels) -> Text {
  if labels.is_empty() { return "Suggestions: none\n" }
  var out = "Suggestions: {labels.size}\n"
  for change, name in labels { out.add("{name}  {instruction(survey, change)}\n") }
  cleared = survey.conflicts.count(pair => survey.plan.remedy(pair) is not none)
  out.add("These clear {cleared} of {counted(survey.conflicts.size, "conflict")}. ")
  out.add("Each is safe to make with or without the others.\n")
  out
}

pub fn text(survey: Survey) -> Text {
  var labels = Labels()
  for at, change in survey.plan.changes() { labels[change] = "#{at + 1}" }
  [
    summary(survey),
    circles(survey),
    too_short(survey),
    lifted(survey),
    conflicting_pairs(survey, labels),
    suggestions(survey, labels),
  ].join("\n")
}
