// Writes a survey as text.
import unicode
import ./catenary { Anchor }
import ./conflicts
import ./survey { Survey }

type Column { title: Str, align: unicode.Align }

fn words(title: Str) -> Column { Column { title, align: :left } }
fn numbers(title: Str) -> Column { Column { title, align: :right } }

fn section(title: Str, columns: [Column], take rows: List<List<Text>>) -> Text {
  if rows.is_empty() { return "{title}: none\n" }
  heading = "{title}: {rows.size}\n"
  rows.insert(0, columns.map(column => Text(column.title)))
  heading + unicode.format_table(rows, columns.map(column => column.align))
}

fn summary(survey: Survey) -> Text {
  moorings = survey.swings.size.with_noun("mooring", "moorings")
  conditions = survey.weather.conditions().size.with_noun("condition", "conditions")
  "{moorings} in {conditions}: winds {survey.weather.winds} kn, tides {survey.weather.tides} m\n"
}

fn circles(survey: Survey) -> Text {
  section(
    "Swing circles",
    [words("Mooring"), words("Boat"), numbers("Least radius"), numbers("Greatest radius")],
    survey.swings.map(swing => {
      [swing.mooring.name, swing.mooring.boat.name, "{swing.narrowest()} m", "{swing.widest} m"]
    }),
  )
}

fn too_short(survey: Survey) -> Text {
  high_tide = survey.weather.tides.high()
  section(
    "Lines too short at high tide",
    [words("Mooring"), words("Boat"), numbers("Line"), numbers("Water")],
    survey.too_short.map(at => {
      mooring = survey.swings[at].mooring
      water = mooring.depth + high_tide
      [mooring.name, mooring.boat.name, "{mooring.line.length()} m", "{water} m"]
    }),
  )
}

table upward_pull(anchor: Anchor) -> Text {
  :resting         => "none"
  :lifted(newtons) => "{newtons} N"
  :taut            => "line too short"
}

fn lifted(survey: Survey) -> Text {
  var rows = List<List<Text>>()
  for swing in survey.swings {
    lift = swing.lift else continue
    mooring = swing.mooring
    rows.push([mooring.name, mooring.boat.name, "{lift.lightest_wind} kn", upward_pull(lift.worst)])
  }

  section(
    "Anchors lifted",
    [words("Mooring"), words("Boat"), numbers("From wind"), numbers("Greatest upward pull")],
    rows,
  )
}

fn conflicting_pairs(survey: Survey) -> Text {
  conditions = survey.weather.conditions()
  section(
    "Conflicts",
    [words("Moorings"), words("Boats"), numbers("Apart"), numbers("Overlap"), numbers("From wind")],
    survey.conflicts.map(pair => {
      (a, b) = (survey.swings[pair.first], survey.swings[pair.second])
      lightest = conflicts.first_touch(a, b) else panic("boats in conflict touch")
      [
        "{a.mooring.name} / {b.mooring.name}",
        "{a.mooring.boat.name} / {b.mooring.boat.name}",
        "{conflicts.distance(a, b)} m",
        "{conflicts.overlap(a, b)} m",
        "{conditions[lightest].wind} kn",
      ]
    }),
  )
}

pub fn text(survey: Survey) -> Text {
  [
    summary(survey),
    circles(survey),
    too_short(survey),
    lifted(survey),
    conflicting_pairs(survey),
  ].join("\n")
}
