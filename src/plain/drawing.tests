// The plain SVG drawing, which is built whole from templates.
import markup
import ./frame { Frame }
import ./planner { Survey }

const page_width = 1000.0
const margin = 30.0
const legend_height = 110.0

const blue = "#2a6f97"
const red = "#c1272d"
const green = "#1b7f3b"
const amber = "#e08a00"
const ink = "#1d2b36"

fn number(x: F64) -> Text { x.to_fixed(3).without_trailing_zeros() }

// Marks and labels are sized in `unit`s, which shrink with the circles, so that a large harbor can
// be read by zooming in.
type Pen { unit: F64 }

fn Pen.disc(self, center: (F64, F64), radius: F64, color: Str) -> Html {
  """
    <circle cx="{number(center.0)}" cy="{number(center.1)}" r="{number(radius)}" fill="{color}" fill-opacity="0.16" stroke="{color}" stroke-width="{number(1.2 * @unit)}"/>

    """
}

fn Pen.ring(self, center: (F64, F64), radius: F64, color: Str, width: F64) -> Html {
  """
    <circle cx="{number(center.0)}" cy="{number(center.1)}" r="{number(radius)}" fill="none" stroke="{color}" stroke-width="{number(width * @unit)}"/>

    """
}

fn Pen.line(self, from: (F64, F64), to: (F64, F64), color: Str) -> Html {
  """
    <line x1="{number(from.0)}" y1="{number(from.1)}" x2="{number(to.0)}" y2="{number(to.1)}" stroke="{color}" stroke-width="{number(2.0 * @unit)}"/>

    """
}

fn Pen.text(self, at: (F64, F64), words: Str, anchor: Str) -> Html {
  """
    <text x="{number(at.0)}" y="{number(at.1)}" font-size="{number(14.0 * @unit)}" text-anchor="{anchor}" fill="{ink}">{words}</text>

    """
}

type Mark = holding | lifted | too_short

fn Pen.mark(self, at: (F64, F64), mark: Mark) -> Html {
  corners: List<(F64, F64)> = match mark {
    :holding => [(0.0, -4.0), (4.0, 0.0), (0.0, 4.0), (-4.0, 0.0)]
    :lifted => [(0.0, -9.0), (8.0, 6.0), (-8.0, 6.0)]
    :too_short => [(-6.0, -6.0), (6.0, -6.0), (6.0, 6.0), (-6.0, 6.0)]
  }

  color = match mark {
    :holding => ink
    :lifted => amber
    :too_short => red
  }

  points = corners.map(((x, y)) => "{number(at.0 + x * @unit)},{number(at.1 + y * @unit)}")
  "<polygon points=\"{points.join(" ")}\" fill=\"{color}\"/>\n"
}

fn harbor_shapes(survey: Survey, frame: Frame) -> List<Html> {
  swings = survey.before
  pen = Pen {
    unit: min(1.0, swings.sum(swing => frame.span(swing.widest())) / F64(swings.size) / 70.0),
  }

  centers = swings.map(swing => frame.place(swing.mooring.anchor))
  crowded = survey.moorings_in_conflict()
  too_short = Set.of(survey.too_short)

  var shapes = List<Html>()
  for at, swing in swings {
    color = if crowded.has(at) { red } else { blue }
    shapes.push(pen.disc(centers[at], frame.span(swing.widest()), color))
    shapes.push(pen.ring(centers[at], frame.span(swing.narrowest()), color, 0.4))
  }

  for pair in survey.conflicts {
    shapes.push(pen.line(centers[pair.first], centers[pair.second], red))
  }

  for at, swing in survey.after {
    change = survey.change_at(at) else continue
    shapes.push(pen.ring(centers[at], frame.span(swing.widest()), green, 2.0))
    if change is :swap(first, second) and first == at {
      shapes.push(pen.line(centers[first], centers[second], green))
    }
  }

  for at, swing in swings {
    (x, y) = centers[at]
    mark: Mark = if too_short.has(at) {
      :too_short
    } else if swing.lift() is none {
      :holding
    } else {
      :lifted
    }

    shapes.push(pen.mark((x, y), mark))
    shapes.push(pen.text((x, y - 14.0 * pen.unit), swing.mooring.name, "middle"))
    shapes.push(pen.text((x, y + 22.0 * pen.unit), swing.mooring.boat.name, "middle"))
  }

  shapes
}

// Returns a round number of meters that's drawn from 40 to 100 units long.
fn scale_bar_length(frame: Frame) -> F64 {
  most = 100.0 / frame.scale
  power = 10.0.pow(most.log10().floor())
  if most >= 5.0 * power { 5.0 * power } else if most >= 2.0 * power { 2.0 * power } else { power }
}

fn legend(survey: Survey, frame: Frame) -> List<Html> {
  pen = Pen { unit: 1.0 }
  bar = scale_bar_length(frame)
  (wind, tides) = (survey.weather.winds.strongest(), survey.weather.tides)
  [
    pen.disc((10.0, 0.0), 9.0, blue),
    pen.ring((10.0, 0.0), 5.0, blue, 0.4),
    pen.text((28.0, 5.0), "Greatest and least swing", "start"),
    pen.disc((260.0, 0.0), 9.0, red),
    pen.text((278.0, 5.0), "Could touch a neighbor", "start"),
    pen.ring((510.0, 0.0), 9.0, green, 2.0),
    pen.text((528.0, 5.0), "Swing after a suggestion", "start"),
    pen.line((750.0, 0.0), (770.0, 0.0), green),
    pen.text((778.0, 5.0), "Suggested swap", "start"),
    pen.mark((10.0, 30.0), :holding),
    pen.text((28.0, 35.0), "Anchor at rest", "start"),
    pen.mark((260.0, 30.0), :lifted),
    pen.text((278.0, 35.0), "Anchor lifted", "start"),
    pen.mark((510.0, 30.0), :too_short),
    pen.text((528.0, 35.0), "Line too short", "start"),
    pen.line((750.0, 30.0), (750.0 + bar * frame.scale, 30.0), ink),
    pen.text((758.0 + bar * frame.scale, 35.0), "{number(bar)} m", "start"),
    pen.text(
      (0.0, 65.0),
      "North is up. Winds to {wind} kn, and tides from {tides.low()} to {tides.high()} m.",
      "start",
    ),
  ]
}

pub fn svg(survey: Survey) -> Text {
  inner_width = page_width - 2.0 * margin
  frame = Frame.around(survey.before + survey.after, inner_width, 1.5 * inner_width)
  legend_top = frame.height + 2.0 * margin + 10.0
  height = number((legend_top + legend_height).ceil())
  page: Html = """
    <svg xmlns="http://www.w3.org/2000/svg" width="{page_width}" height="{height}" viewBox="0 0 {page_width} {height}" font-family="sans-serif">
    <title>Swing circles</title>
    <rect width="{page_width}" height="{height}" fill="#f4f9fc"/>
    <g transform="translate({number((page_width - frame.width) / 2.0)} {margin})">
    {harbor_shapes(survey, frame)}</g>
    <g transform="translate({margin} {number(legend_top)})">
    {legend(survey, frame)}</g>
    </svg>

    """
  page.xml()
}
