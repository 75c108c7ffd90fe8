// Writes a survey as text.
import unicode
import ./survey { Survey }

type Column { title: Str, align: unicode.Align }

fn words(title: Str) -> Column { Column { title, align: :left } }
fn numbers(title: Str) -> Column { Column { title, align: :right } }

fn section(title: Str, columns: [Column], take rows: List<List<Text>>) -> Text {
  if rows.is_empty() { return "{title}: none\n" }
  heading = "{title}: {rows.size}\n"
  rows.insert(0, columns.map(column => Text(column.title)))
  heading + unicode.format_table(rows, columns.map(column => column.align))
}

fn summary(survey: Survey) -> Text {
  moorings = survey.moorings.size.with_noun("mooring", "moorings")
  conditions = survey.weather.conditions().size.with_noun("condition", "conditions")
  "{moorings} in {conditions}: winds {survey.weather.winds} kn, tides {survey.weather.tides} m\n"
}

fn too_short(survey: Survey) -> Text {
  high_tide = survey.weather.tides.high()
  section(
    "Lines too short at high tide",
    [words("Mooring"), words("Boat"), numbers("Line"), numbers("Water")],
    survey.too_short.map(at => {
      mooring = survey.moorings[at]
      water = mooring.depth + high_tide
      [mooring.name, mooring.boat.name, "{mooring.line.length()} m", "{water} m"]
    }),
  )
}

pub fn text(survey: Survey) -> Text { [summary(survey), too_short(survey)].join("\n") }
