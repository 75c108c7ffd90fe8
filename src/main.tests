// The options and the exit codes. The other tests that run the whole command are in command/.
import server/scenarios { run_command, start_command }
import ./command/helpers { refusal, with_tool }
import ./fixtures { header }

test "a harbor with no problems exits with 0" with scenarios {
  with_tool(() => {
    result = run_command("cove.csv --winds 10,30 --tides -0.2,3")
    expect result.exit_code == 0
    expect result.stdout.starts_with(
      "1 mooring in 4 conditions: winds 10,30 kn, tides -0.20,3.00 m\n"
    )
  })
}

test "bad input exits with 2" with scenarios {
  with_tool(() => {
    expect run_command("x -w 10 -t 0") == refusal("\"x\": no such file or folder")
    expect run_command("- -w 10 -t 0", input: [0xff]) == refusal("the harbor isn't UTF-8 text")
    expect run_command("- -w 10 -t 0", input: header) == refusal("there are no moorings")
    expect run_command("cove.csv -w 10").exit_code == 2
    expect run_command("cove.csv -w gale -t 0").stderr.contains("must be speeds in knots")
  })
}

test "a list of chains with a bad weight exits with 2" with scenarios {
  with_tool(() => {
    for weights in ["7,0", "-7", "1000.01", "4.125", "7,", "heavy"] {
      result = run_command("cove.csv --winds 10,35 --tides 0,3 --chains {weights}")
      expect result.exit_code == 2 and result.stdout == ""
      expect result.stderr.starts_with("swing: --chains must be ")
    }
  })
}

test "--whole-meters needs --chains, takes no value, and is in the help" with scenarios {
  with_tool(() => {
    expect run_command("cove.csv --winds 10,35 --tides 0,3 --whole-meters")
      == refusal("--whole-meters needs --chains (see --help)")
    expect run_command("cove.csv -w 10 -t 0 --chains 7 --whole-meters=1").exit_code == 2
    expect run_command("--whole-meters cove.csv -w 10 -t 0 --chains 7")
      == run_command("cove.csv -w 10 -t 0")
    expect run_command("--help").stdout.contains("--whole-meters  ")
  })
}

test "an option that's given twice is refused, so that no wind or tide goes untested"
    with scenarios {
  with_tool(() => {
    for (arguments, option) in [
      ("-w 10 --tides 33 --tides 0", "--tides"),
      ("--winds 80 --winds 10 -t 0,3", "--winds"),
      ("-w 10 -t 0 --chains 7 --chains 12", "--chains"),
      ("-w 10 -t 0 --svg a.svg --svg b.svg", "--svg"),
    ] {
      expect run_command("cove.csv {arguments}") == refusal("{option} was given twice (see --help)")
    }
  })
}

test "a flag may be given twice, since it has no value to lose" with scenarios {
  flag = each("--chart", "--whole-meters")
  with_tool(() => {
    once = "cove.csv -w 80 -t 0,3 --chains 8 {flag}"
    expect run_command("{once} {flag}") == run_command(once)
  })
}

test "a reader that goes away ends the tool with 141" with scenarios {
  with_tool(() => {
    process = start_command("cove.csv -w 10 -t 0")
    process.close_output()
    expect process.wait_for_exit(1m) == 141
  })
}
