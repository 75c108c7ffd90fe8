// Draws a survey as an SVG chart.
import markup
import ./frame { Frame }
import ./names { Label }
import ./pages { Page, Word }
import ./plan { Stage }
import ./survey { Survey }

const page_width = 1000.0
const margin = 30.0
const legend_height = 110.0

const blue = "#2a6f97"
const red = "#c1272d"
const green = "#1b7f3b"
const amber = "#e08a00"
const ink = "#1d2b36"

fn number(x: F64) -> Text { x.to_fixed(3).without_trailing_zeros() }

// The same as `number`, for one that's on the page.
inline fn numeral(x: F64) -> Word {
  scaled = x * 1000.0
  thousandths = (scaled + 0.5).to_int_clamped(0, 1000 * pages.max_whole)

  // The product's own rounding could decide a tie.
  if not (x > 0.0 and (scaled - F64(thousandths)).abs() < 0.499999) { return slow_numeral(x) }
  pages.thousandths(thousandths)
}

fn slow_numeral(x: F64) -> Word { Word(number(x)) }

// The attributes that end a shape, which are worked out once for all the shapes that share them.
const max_style_size = 96

type Style { padded: [u8; max_style_size], size: Size }

fn Style.new(text: Str) -> Style {
  var padded = [u8(0); max_style_size]
  padded[..text.size].copy_from(text.bytes)
  Style { padded, size: text.size }
}

// Marks and labels are sized in `unit`s, which shrink with the circles, so that a large harbor can
// be read by zooming in.
type Pen { unit: F64 }

fn Pen.stroke(self, color: Str, width: F64) -> Text {
  "stroke=\"{color}\" stroke-width=\"{number(width * @unit)}\"/>\n"
}

fn Pen.disc(self, color: Str) -> Style {
  Style("\" fill=\"{color}\" fill-opacity=\"0.16\" {@stroke(color, 1.2)}")
}

fn Pen.ring(self, color: Str, width: F64) -> Style {
  Style("\" fill=\"none\" {@stroke(color, width)}")
}

fn Pen.line(self, color: Str) -> Style { Style("\" {@stroke(color, 2.0)}") }

fn Pen.text(self, anchor: Str) -> Style {
  Style("\" font-size=\"{number(14.0 * @unit)}\" text-anchor=\"{anchor}\" fill=\"{ink}\">")
}

type Spot { x: Word, y: Word }

inline fn Spot.new(at: (F64, F64)) -> Spot { Spot { x: numeral(at.0), y: numeral(at.1) } }

inline fn add_field(edit page: Page, before: Str, value: Word) {
  page.add(before)
  page.add_word(value)
}

inline fn add_circle(edit page: Page, center: Spot, radius: F64, style: Style) {
  add_field(edit page, `<circle cx="`, center.x)
  add_field(edit page, `" cy="`, center.y)
  add_field(edit page, `" r="`, numeral(radius))
  page.add_first(style.padded, style.size)
}

inline fn add_line(edit page: Page, from: Spot, to: Spot, style: Style) {
  add_field(edit page, `<line x1="`, from.x)
  add_field(edit page, `" y1="`, from.y)
  add_field(edit page, `" x2="`, to.x)
  add_field(edit page, `" y2="`, to.y)
  page.add_first(style.padded, style.size)
}

fn add_escaped(edit page: Page, words: Str) {
  escaped: Html = "<b>{words}</b>"
  text = escaped.xml()
  page.add(text[3..text.size - 4])
}

inline fn add_text(edit page: Page, at: Spot, label: Label, style: Style) {
  add_field(edit page, `<text x="`, at.x)
  add_field(edit page, `" y="`, at.y)
  page.add_first(style.padded, style.size)
  if label is :other(words) { add_escaped(edit page, words) } else { page.add_label(label) }
  page.add("</text>\n")
}

type Mark = holding | lifted | too_short

inline fn add_polygon(edit page: Page, corners: [Spot], color: Str) {
  page.add(`<polygon points="`)
  for at, corner in corners {
    if at > 0 { page.add(" ") }
    page.add_word(corner.x)
    add_field(edit page, ",", corner.y)
  }

  page.add(`" fill="`)
  page.add(color)
  page.add("\"/>\n")
}

// `center` is `at`'s Spot.
inline fn Pen.add_mark(self, edit page: Page, at: (F64, F64), center: Spot, mark: Mark) {
  ((x, y), unit) = (at, @unit)
  match mark {
    :holding => {
      (left, right) = (numeral(x - 4.0 * unit), numeral(x + 4.0 * unit))
      (top, bottom) = (numeral(y - 4.0 * unit), numeral(y + 4.0 * unit))
      corners = [
        Spot { ..center, y: top },
        Spot { ..center, x: right },
        Spot { ..center, y: bottom },
        Spot { ..center, x: left },
      ]
      add_polygon(edit page, corners, ink)
    }
    :lifted => {
      base = Spot((x + 8.0 * unit, y + 6.0 * unit))
      corners = [
        Spot { ..center, y: numeral(y - 9.0 * unit) },
        base,
        Spot { ..base, x: numeral(x - 8.0 * unit) },
      ]
      add_polygon(edit page, corners, amber)
    }
    :too_short => {
      (near, far) = (Spot((x - 6.0 * unit, y - 6.0 * unit)), Spot((x + 6.0 * unit, y + 6.0 * unit)))
      add_polygon(edit page, [near, Spot { ..near, x: far.x }, far, Spot { ..far, x: near.x }], red)
    }
  }
}

// Each of these draws one layer, for the moorings or the conflicts from `start` up to `end`.
simd fn add_circles(
  edit page: Page,
  survey: Survey,
  frame: Frame,
  pen: Pen,
  start: Size,
  end: Size,
) {
  (discs, rings) = ([pen.disc(blue), pen.disc(red)], [pen.ring(blue, 0.4), pen.ring(red, 0.4)])
  for at in start..end {
    center = Spot(frame.place(survey.plan.harbor.mooring(at).anchor))
    color = Int(survey.is_in_conflict[at])
    add_circle(edit page, center, frame.span(survey.plan.before[at].widest()), discs[color])
    add_circle(edit page, center, frame.span(survey.narrowest(at)), rings[color])
  }
}

simd fn add_conflicts(
  edit page: Page,
  survey: Survey,
  frame: Frame,
  pen: Pen,
  start: Size,
  end: Size,
) {
  (harbor, style) = (survey.plan.harbor, pen.line(red))
  for pair in survey.conflicts[start..end] {
    from = Spot(frame.place(harbor.mooring(pair.first).anchor))
    add_line(edit page, from, Spot(frame.place(harbor.mooring(pair.second).anchor)), style)
  }
}

simd fn add_changes(
  edit page: Page,
  survey: Survey,
  frame: Frame,
  pen: Pen,
  start: Size,
  end: Size,
) {
  (plan, ring, line) = (survey.plan, pen.ring(green, 2.0), pen.line(green))
  for at in start..end {
    change = plan.change_at(at) else continue
    center = Spot(frame.place(plan.harbor.mooring(at).anchor))
    add_circle(edit page, center, frame.span(plan.swing(at, :after).widest()), ring)
    if change is :swap(first, second) and first == at {
      add_line(edit page, center, Spot(frame.place(plan.harbor.mooring(second).anchor)), line)
    }
  }
}

simd fn add_anchors(
  edit page: Page,
  survey: Survey,
  frame: Frame,
  pen: Pen,
  start: Size,
  end: Size,
) {
  (harbor, style) = (survey.plan.harbor, pen.text("middle"))
  var next_short = survey.too_short.partition_point(at => at < start)
  for at in start..end {
    (x, y) = frame.place(harbor.mooring(at).anchor)
    center = Spot((x, y))
    mark: Mark = if survey.too_short.get(next_short) == at {
      next_short += 1
      :too_short
    } else if survey.plan.before[at].is_lifted() {
      :lifted
    } else {
      :holding
    }

    pen.add_mark(edit page, (x, y), center, mark)
    add_text(edit page, Spot { ..center, y: numeral(y - 14.0 * pen.unit) }, harbor.name(at), style)
    add_text(
      edit page,
      Spot { ..center, y: numeral(y + 22.0 * pen.unit) },
      harbor.boat_name(at),
      style,
    )
  }
}

// Returns a round number of meters that's drawn from 40 to 100 units long.
fn scale_bar_length(frame: Frame) -> F64 {
  most = 100.0 / frame.scale
  power = 10.0.pow(most.log10().floor())
  if most >= 5.0 * power { 5.0 * power } else if most >= 2.0 * power { 2.0 * power } else { power }
}

fn add_legend(edit page: Page, survey: Survey, frame: Frame) {
  pen = Pen { unit: 1.0 }
  bar = scale_bar_length(frame)
  (wind, tides) = (survey.plan.weather.winds.strongest(), survey.plan.weather.tides)
  add_key_circle(edit page, 10.0, 9.0, pen.disc(blue))
  add_key_circle(edit page, 10.0, 5.0, pen.ring(blue, 0.4))
  add_caption(edit page, (28.0, 5.0), "Greatest and least swing")
  add_key_circle(edit page, 260.0, 9.0, pen.disc(red))
  add_caption(edit page, (278.0, 5.0), "Could touch a neighbor")
  add_key_circle(edit page, 510.0, 9.0, pen.ring(green, 2.0))
  add_caption(edit page, (528.0, 5.0), "Swing after a suggestion")
  add_line(edit page, Spot((750.0, 0.0)), Spot((770.0, 0.0)), pen.line(green))
  add_caption(edit page, (778.0, 5.0), "Suggested swap")
  keys: [(F64, Mark, Str); 3] = [
    (10.0, :holding, "Anchor at rest"),
    (260.0, :lifted, "Anchor lifted"),
    (510.0, :too_short, "Line too short"),
  ]
  for (x, mark, meaning) in keys {
    pen.add_mark(edit page, (x, 30.0), Spot((x, 30.0)), mark)
    add_caption(edit page, (x + 18.0, 35.0), meaning)
  }

  add_line(edit page, Spot((750.0, 30.0)), Spot((750.0 + bar * frame.scale, 30.0)), pen.line(ink))
  add_caption(edit page, (758.0 + bar * frame.scale, 35.0), "{number(bar)} m")
  add_caption(
    edit page,
    (0.0, 65.0),
    "North is up. Winds to {wind} kn, and tides from {tides.low()} to {tides.high()} m.",
  )
}

fn add_key_circle(edit page: Page, x: F64, radius: F64, style: Style) {
  add_circle(edit page, Spot((x, 0.0)), radius, style)
}

fn add_caption(edit page: Page, at: (F64, F64), words: Str) {
  add_text(edit page, Spot(at), :other(words), Pen { unit: 1.0 }.text("start"))
}

fn legend_top(frame: Frame) -> F64 { frame.height + 2.0 * margin + 10.0 }

fn opening(frame: Frame) -> Text {
  height = number((legend_top(frame) + legend_height).ceil())
  """
    <svg xmlns="http://www.w3.org/2000/svg" width="{page_width}" height="{height}" viewBox="0 0 {page_width} {height}" font-family="sans-serif">
    <title>Swing circles</title>
    <rect width="{page_width}" height="{height}" fill="#f4f9fc"/>
    <g transform="translate({number((page_width - frame.width) / 2.0)} {margin})">

    """
}

// From the bottom up, with the most that an item of each is likely to take.
table Layer | likely_bytes: Size {
  opening   | 512
  circles   | 216
  conflicts | 100
  changes   | 100
  anchors   | 320
  legend    | 2048
}

pub type Drawing { frame: Frame, pen: Pen, parts: List<(Layer, Size, Size)> }

pub fn Drawing.new(survey: Survey) -> Drawing {
  (swings, inner_width) = (survey.plan.before, page_width - 2.0 * margin)
  frame = Frame.around(survey.plan, Stage.all, inner_width, 1.5 * inner_width)
  unit = min(1.0, swings.sum(swing => frame.span(swing.widest())) / F64(swings.size) / 70.0)
  var parts = List<(Layer, Size, Size)>()
  for layer in Layer.all {
    count = match layer {
      :opening | :legend => 1
      :conflicts => survey.conflicts.size
      :circles | :changes | :anchors => swings.size
    }

    per_page = pages.page_size / layer.likely_bytes
    for start in 0..count by per_page { parts.push((layer, start, min(start + per_page, count))) }
  }

  Drawing { frame, pen: Pen { unit }, parts }
}

pub fn Drawing.page_count(self) -> Size { @parts.size }

pub fn Drawing.fill(self, survey: Survey, page_number: Size, edit page: Page) {
  (layer, start, end) = @parts[page_number]
  match layer {
    :opening => page.add(opening(@frame))
    :circles => add_circles(edit page, survey, @frame, @pen, start, end)
    :conflicts => add_conflicts(edit page, survey, @frame, @pen, start, end)
    :changes => add_changes(edit page, survey, @frame, @pen, start, end)
    :anchors => add_anchors(edit page, survey, @frame, @pen, start, end)
    :legend => {
      page.add("</g>\n<g transform=\"translate({margin} {number(legend_top(@frame))})\">\n")
      add_legend(edit page, survey, @frame)
      page.add("</g>\n</svg>\n")
    }
  }
}
