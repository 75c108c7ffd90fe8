// The command line, and all input and output.
import cli
import file_changes
import io
import parallel
import system
import tasks
import unix { Stderr }
import ./chains { Chains }
import ./chart
import ./drawing { Drawing }
import ./harbor { Harbor }
import ./reading { Reading }
import ./report { Report }
import ./survey { Survey }
import ./weather { Tides, Weather, Winds }
import ./pages

// Finds which moored boats could touch and which anchors would be lifted, in every wind at every
// tide. HARBOR is a CSV file, or - for standard input, with the columns mooring, x, y, depth,
// chain, chain_weight, rope, rope_weight, boat, length, beam, height and draft. Lengths are in
// meters, and weights in kg per meter in water. Exits with 1 if it finds a problem.
data Options {
  harbor: cli.FileOrDash,
  winds: Winds,        // wind speeds in knots, as in 10,25,40
  tides: Tides,        // heights above chart datum in meters, as in 0,1.5,3
  chains: Chains?,     // suggest new chains of these weights in kg/m, as in 4.5,7,12
  whole_meters: Bool,  // round each new chain up to a whole meter, where there's room
  chart: Bool,         // draw the swing circles in the terminal
  svg: cli.File?,      // draw the swing circles in this file
} where chains is not none or not whole_meters, "--whole-meters needs --chains"

Options is cli.Cli {
  harbor as "HARBOR",
  winds as "-w --winds KNOTS",
  tides as "-t --tides METERS",
  chains as "--chains WEIGHTS",
  whole_meters as "--whole-meters",
  chart as "-c --chart",
  svg as "--svg FILE"
}

table Outcome | exit_code: u8 {
  all_clear   | 0
  problems    | 1
  bad_input   | 2
  output_lost | 3
}

fn complain(outcome: Outcome, message: Str) -> u8 {
  io.report(outcome.exit_code, "swing: {system.unquoted_line(message)}")
}

fn would_overwrite_input(options: Options) -> Bool {
  svg = options.svg else return false
  if options.harbor.path() is some(input) { return io.is_same_file(svg.path(), input) }

  // A pipe doesn't say which file it came from, but a redirection does.
  Stdin.stat_file() is :ok(input) and io.stat(svg.path()) is some(it) and it.is_same_file(input)
}

const drawing_start = "<svg"

fn is_empty_or_drawing(path: Path) -> Bool {
  var start = [u8(0); drawing_start.size]
  size = io.open(path).read_at(0, edit start)
  size == 0 or start[..size] == drawing_start.bytes
}

// Returns why the drawing mustn't be saved to a path, or none if it may be.
fn objection_to(path: Path) -> Text? {
  // Rule 8. An ordinary file never passes on account of its name, but only for what it holds.
  claim if result is none {
    is_empty_or_drawing(path) returned true
      or any io.stat(given) returned found { identical(given, path) and found?.kind != :file }
  }

  {
    if io.stat(path)?.kind != :file {
      none
    } else if not is_empty_or_drawing(path) {
      "--svg only replaces a drawing, and \"{path.display()}\" isn't one"
    } else if io.is_same_file(path, "/dev/stdout") {
      "--svg would replace the file that the report is going to"
    } else {
      none
    }
  } catch e {
    "--svg only replaces a drawing, and can't read {e}"
  }
}

const piece_size = 512 * 1024

fn read_harbor(path: Path?) -> Harbor {
  var input = io.reader_or_stdin(path), reading = Reading(), wanted = piece_size
  while not reading.is_stuck and input.fill(wanted) >= wanted {
    used = reading.add(input.buffered())
    input.skip(used)
    if used == 0 { wanted *= 2 }
  }

  reading.finish(input.read_all())
}

// Works out all that's needed to print the chart, if there is one, and the report.
fn prepare(survey: Survey, has_chart: Bool) -> (Text, Report) {
  parallel.both_complete(
    () => if has_chart { "{chart.text(survey)}\n" } else { Text("") },
    () => Report(survey),
  )
}

fn add_pages(drawing: Drawing, survey: Survey, add: fn([u8]) fails io.Error) {
  for at in 0..drawing.page_count() {
    var page = pages.Page()
    drawing.fill(survey, at, edit page)
    add(page.bytes())
  }
}

// Whether a path is a link to the file that a standard stream has open, as /dev/stdout can be.
fn is_link_to(stream: Path, path: Path) -> Bool {
  (io.stat_no_follow(path)?.kind == :link and io.is_same_file(path, stream)) catch _ { false }
}

// Writes the drawing to the standard stream that a path is a link to. This isn't left to
// `save_or_print`, which replaces the file if the stream is only open for reading.
fn print_drawing(survey: Survey, path: Path) {
  drawing = Drawing(survey)
  if is_link_to("/dev/stdout", path) {
    {
      io.with_stdout(add => add_pages(drawing, survey, add))
      return
    } catch e {
      if not is_link_to("/dev/stderr", path) { fail e }
    }
  }

  add_pages(drawing, survey, page => {
    if Stderr.write(page) is :failed(reason) { fail io.error(path, reason) }
  })
}

// Saves the drawing. Most of that time is spent waiting for the disk, so it returns what it has
// prepared meanwhile.
fn save_drawing(survey: Survey, path: Path, has_chart: Bool) -> (Text, Report)? {
  drawing = Drawing(survey)

  // Only a plain file can be written from several cores. Whatever else is at the path, or wrong
  // with it, is left to `save_or_print`.
  is_plain = (io.stat_no_follow(path).map(it => it.kind is :file) else true) catch _ { false }
  if not is_plain {
    io.save_or_print(path, add => add_pages(drawing, survey, add))
    return none
  }

  var prepared: (Text, Report)? = none
  file_changes.save_by_writer(path, (edit file) => {
    file = pages.in_turn(
      drawing.page_count(),
      (at, edit page) => drawing.fill(survey, at, edit page),
      file.take(),
      (edit it, page) => it.add(page),
    )
    prepared = tasks.all(
      () => file.sync(),
      () => {
        _ = tasks.sleep(1us)  // This lets the sync begin.
        prepare(survey, has_chart)
      },
    ).1
  })

  prepared
}

fn main() -> u8 {
  // The one survey is of the harbor that was read, with the winds, tides, chains and rounding that
  // were asked for.
  claim Survey.new.calls.size <= 1
  claim before Survey.new(harbor, weather, chains, whole_meters) {
    (last read_harbor returned found and identical(found, harbor))
      and any cli.read<Options>(_, _, _, _, _) returned options {
        identical(weather.winds, options.winds)
          and identical(weather.tides, options.tides)
          and identical(chains, options.chains)
          and whole_meters == options.whole_meters
      }
  }

  // No file is changed but by saving the drawing, once, to a path that has just passed the check.
  claim never uses files except [files.read, save_drawing]
  claim save_drawing.calls.size <= 1
  claim before save_drawing(_, path, _) { last objection_to(path) returned none }

  options = cli.read<Options>("swing", reject_repeats: true) catch e { return cli.report(e) }

  // A path that can't be looked at is refused later, when it's read or about to be replaced.
  is_unsafe = would_overwrite_input(options) catch _ { false }
  if is_unsafe {
    return complain(:bad_input, "--svg names the harbor's own file")
  }

  harbor = read_harbor(options.harbor.path()) catch e { return complain(:bad_input, "{e}") }
  weather = Weather { winds: options.winds, tides: options.tides }
  survey = Survey(harbor, weather, options.chains, options.whole_meters)

  // The drawing comes first, so that it's saved even if the report's reader goes away.
  var prepared: (Text, Report)? = none
  if options.svg is some(svg) {
    // This waits until now, since whatever pipes the harbor in may have been filling that file.
    path = svg.path()
    {
      match objection_to(path) {
        none => prepared = save_drawing(survey, path, options.chart)
        some(_) if is_link_to("/dev/stdout", path) or is_link_to("/dev/stderr", path) => {
          print_drawing(survey, path)
        }
        some(why) => return complain(:bad_input, why)
      }
    } catch e {
      return complain(:output_lost, "the drawing wasn't saved: {e}")
    }
  }

  (chart_text, report) = take prepared else prepare(survey, options.chart)
  io.with_stdout(add => {
    add(chart_text)
    pages.in_turn(
      report.page_count(),
      (at, edit page) => report.fill(survey, at, edit page),
      (),
      (edit _, page) => Stdout.write(page),
    )
  }) catch e {
    return complain(:output_lost, "the report is incomplete: {e}")
  }

  if survey.has_problems() { Outcome.problems.exit_code } else { Outcome.all_clear.exit_code }
}
