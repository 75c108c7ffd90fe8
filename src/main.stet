// The command line, and all input and output.
import cli
import io
import parallel
import system
import ./chains { Chains }
import ./chart
import ./harbor { Harbor }
import ./pages
import ./reading { Reading }
import ./report { Report }
import ./survey { Survey }
import ./svg_output
import ./svg_target { Refusal }
import ./weather { Tides, Weather, Winds }

// Finds which moored boats could touch and which anchors would be lifted, in every wind at every
// tide. HARBOR is a CSV file, or - for standard input, with the columns mooring, x, y, depth,
// chain, chain_weight, rope, rope_weight, boat, length, beam, height and draft. Lengths are in
// meters, and weights in kg per meter in water. Exits with 1 if it finds a problem.
data Options {
  harbor: cli.FileOrDash,
  winds: Winds,        // wind speeds in knots, as in 10,25,40
  tides: Tides,        // heights above chart datum in meters, as in 0,1.5,3
  chains: Chains?,     // suggest new chains of these weights in kg/m, as in 4.5,7,12
  whole_meters: Bool,  // round each new chain up to a whole meter, where there's room
  chart: Bool,         // draw the swing circles in the terminal
  svg: cli.File?,      // draw the swing circles in this file
} where chains is not none or not whole_meters, "--whole-meters needs --chains"

Options is cli.Cli {
  harbor as "HARBOR",
  winds as "-w --winds KNOTS",
  tides as "-t --tides METERS",
  chains as "--chains WEIGHTS",
  whole_meters as "--whole-meters",
  chart as "-c --chart",
  svg as "--svg FILE"
}

table Outcome | exit_code: u8 {
  all_clear   | 0
  problems    | 1
  bad_input   | 2
  output_lost | 3
}

fn complain(outcome: Outcome, message: Str) -> u8 {
  io.report(outcome.exit_code, "swing: {system.unquoted_line(message)}")
}

const piece_size = 512 * 1024

fn read_harbor(path: Path?) -> Harbor {
  var input = io.reader_or_stdin(path), reading = Reading(), wanted = piece_size
  while not reading.is_stuck and input.fill(wanted) >= wanted {
    used = reading.add(input.buffered())
    input.skip(used)
    if used == 0 { wanted *= 2 }
  }

  reading.finish(input.read_all())
}

// Works out all that's needed to print the chart, if there is one, and the report.
fn prepare(survey: Survey, has_chart: Bool) -> (Text, Report) {
  parallel.both_complete(
    () => if has_chart { "{chart.text(survey)}\n" } else { Text("") },
    () => Report(survey),
  )
}

fn main() -> u8 {
  // The one survey is of the harbor that was read, with the winds, tides, chains and rounding that
  // were asked for.
  claim Survey.new.calls.size <= 1
  claim before Survey.new(harbor, weather, chains, whole_meters) {
    (last read_harbor returned found and identical(found, harbor))
      and any cli.read<Options>(_, _, _, _, _) returned options {
        identical(weather.winds, options.winds)
          and identical(weather.tides, options.tides)
          and identical(chains, options.chains)
          and whole_meters == options.whole_meters
      }
  }

  // No file is changed but by saving the drawing, once, to a path that has just passed the check.
  claim never uses files except [files.read, svg_output.save]
  claim svg_output.save.calls.size <= 1
  claim before svg_output.save(_, path, _, _) { last svg_target.choose(path) returned :save(_) }

  options = cli.read<Options>("swing", reject_repeats: true) catch e { return cli.report(e) }

  if options.svg is some(svg) and svg_target.is_harbor_file(svg.path(), options.harbor.path()) {
    return complain(:bad_input, "{Refusal.harbor_file}")
  }

  harbor = read_harbor(options.harbor.path()) catch e { return complain(:bad_input, "{e}") }
  weather = Weather { winds: options.winds, tides: options.tides }
  survey = Survey(harbor, weather, options.chains, options.whole_meters)

  // The drawing comes first, so that it's saved even if the report's reader goes away.
  (chart_text, report) = {
    match options.svg {
      some(svg) => svg_output.write(survey, svg.path(), () => prepare(survey, options.chart))
      none => prepare(survey, options.chart)
    }
  } catch e {
    return match e {
      Refusal(why) => complain(:bad_input, "{why}")
      io.Error(why) => complain(:output_lost, "the drawing wasn't saved: {why}")
    }
  }

  io.with_stdout(add => {
    add(chart_text)
    pages.in_turn(
      report.page_count(),
      (at, edit page) => report.fill(survey, at, edit page),
      (),
      (edit _, page) => Stdout.write(page),
    )
  }) catch e {
    return complain(:output_lost, "the report is incomplete: {e}")
  }

  if survey.has_problems() { Outcome.problems.exit_code } else { Outcome.all_clear.exit_code }
}
