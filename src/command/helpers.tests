// The tests in this folder run the real main on a simulated machine, with a file for each subject.
import server/scenarios { CommandResult, run_command }
import /src/fixtures { header }
import /src/main

pub const quiet_cove = header + "A1,0,0,4,30,8,6,0.03,Tern,9,3,1.5,1.4\n"

pub fn with_tool(scene: fn()) {
  scenarios.run(main.main, autostart: false, files: [("cove.csv", quiet_cove)], scene)
}

pub fn refusal(message: Str) -> CommandResult {
  CommandResult { exit_code: 2, stderr: "swing: {message}\n" }
}

const example: Str = embed "../../examples/cove.csv"

// The moorings of README.md's example.
pub const example_rows = example.trim_prefix(header)

// Runs a harbor that has a problem. The reports that are passed here are as the owner gave them.
pub fn expect_report(rows: Str, options: Str, report: Str) {
  scenarios.run(main.main, autostart: false, files: [("harbor.csv", header + rows)], () => {
    expect run_command("harbor.csv {options}") == CommandResult { exit_code: 1, stdout: report }
  })
}
