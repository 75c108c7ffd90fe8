// The tests in this folder run the real main on a simulated machine, with a file for each subject.
import server/scenarios { CommandResult, run_command }
import /src/fixtures { header }
import /src/main

const example: Str = embed "../../examples/cove.csv"

// The moorings of README.md's example.
pub const example_rows = example.trim_prefix(header)

// Runs a harbor that has a problem. The reports that are passed here are as the owner gave them.
pub fn expect_report(rows: Str, options: Str, report: Str) {
  scenarios.run(main.main, autostart: false, files: [("harbor.csv", header + rows)], () => {
    expect run_command("harbor.csv {options}") == CommandResult { exit_code: 1, stdout: report }
  })
}
