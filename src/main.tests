// These tests run the real main on a simulated machine.
import file_details
import server/scenarios {
  CommandResult, main_host, read_file, read_file_bytes, run_command, start_command, write_file,
}
import ./fixtures { header }

const quiet_cove = header + "A1,0,0,4,30,8,6,0.03,Tern,9,3,1.5,1.4\n"

fn with_tool(scene: fn()) {
  scenarios.run(main, autostart: false, files: [("cove.csv", quiet_cove)], scene)
}

fn refusal(message: Str) -> CommandResult {
  CommandResult { exit_code: 2, stderr: "swing: {message}\n" }
}

test "a harbor with no problems exits with 0" with scenarios {
  with_tool(() => {
    result = run_command("cove.csv --winds 10,30 --tides -0.2,3")
    expect result.exit_code == 0
    expect result.stdout.starts_with(
      "1 mooring in 4 conditions: winds 10,30 kn, tides -0.20,3.00 m\n"
    )
  })
}

test "a line that's too short at the highest tide is reported, even in a calm" with scenarios {
  rows = """
    short,0,0,4,5,8,1.99,0.03,Auk,9,3,1.5,1.4
    exact,100,0,4,5,8,2,0.03,Brant,9,3,1.5,1.4
    enough,200,0,4,5,8,2.01,0.03,Coot,9,3,1.5,1.4
    """
  with_tool(() => {
    result = run_command("- -w 0 -t 1,3,0", input: header + rows)
    expect result.exit_code == 1
    expect result.stdout.contains("""
      Lines too short at high tide: 2
      Mooring  Boat     Line   Water
      short    Auk    6.99 m  7.00 m
      exact    Brant  7.00 m  7.00 m

      """)
  })
}

test "an anchor that only a gale lifts is reported" with scenarios {
  with_tool(() => {
    result = run_command("cove.csv -w 10,70,80 -t 0,3")
    expect result.exit_code == 1
    expect result.stdout.contains("Anchors lifted: 1\n")
    expect result.stdout.contains("A1       Tern      70 kn")
  })
}

test "a pair that touches in several conditions is listed once" with scenarios {
  with_tool(() => {
    neighbor = "B1,80,0,4,30,8,6,0.03,Skua,9,3,1.5,1.4"
    result = run_command("- -w 0,10 -t -4,0,3", input: quiet_cove + neighbor)
    expect result.exit_code == 1
    expect result.stdout.contains("Conflicts: 1\n")
    expect result.stdout.count("A1 / B1   Tern / Skua  80.00 m  10.00 m       0 kn") == 1
  })
}

test "a shorter line is suggested, and named beside the conflict that it clears" with scenarios {
  with_tool(() => {
    neighbor = "B1,70,0,4,25,8,6,0.03,Skua,9,3,1.5,1.4"
    expect run_command("- -w 0 -t 0,3", input: quiet_cove + neighbor).stdout.ends_with("""
      Conflicts: 1
      Moorings  Boats          Apart  Overlap  From wind  Cleared by
      A1 / B1   Tern / Skua  70.00 m   7.00 m       0 kn  #1

      Suggestions: 1
      #1  On A1 (Tern), shorten the rope from 6.00 m to 0.00 m and the chain from 30.00 m to 28.90 m.
      These clear 1 of 1 conflict. Each is safe to make with or without the others.

      """)
  })
}

test "a swap is suggested where no shorter line would hold" with scenarios {
  rows = """
    A,0,0,4,25,12,0,0,Albatross,20,4,1.5,2
    B,60,0,4,25,6,0,0,Brant,9,3,1.5,1.4
    C,0,500,4,25,20,0,0,Coot,3,2,0.5,0.3
    """
  with_tool(() => {
    report = run_command("- -w 0,32 -t 0,3", input: header + rows).stdout
    expect report.contains("#1  Swap Albatross on A with Coot on C.\nThese clear 1 of 1 conflict.")
  })
}

// Runs these rows, which have to have a problem, and returns the report from its conflicts on.
fn advice_for(rows: [Str], weather: Str) -> Text {
  result = run_command("- {weather}", input: header + rows.join("\n"))
  expect result.exit_code == 1
  result.stdout.cut_text("Anchors lifted: none\n\n").1 else panic("an anchor is lifted")
}

test "a cut may leave just 5 m on a mooring that's always dry, and no less" with scenarios {
  (tern, skua) = ("A,0,0,-2,5,10,0,0,Tern,8,3,1.2,1", "0,-2,16,10,4,0.03,Skua,8,3,1.2,1")
  with_tool(() => {
    expect advice_for([tern, "B,26.01,{skua}"], "-w 10,30 -t 0,1") == """
      Conflicts: 1
      Moorings  Boats          Apart  Overlap  From wind  Cleared by
      A / B     Tern / Skua  26.01 m  14.99 m      10 kn  #1

      Suggestions: 1
      #1  On B (Skua), shorten the rope from 4.00 m to 0.00 m and the chain from 16.00 m to 5.00 m.
      These clear 1 of 1 conflict. Each is safe to make with or without the others.

      """
    expect advice_for([tern, "B,26,{skua}"], "-w 10,30 -t 0,1") == """
      Conflicts: 1
      Moorings  Boats          Apart  Overlap  From wind  Cleared by
      A / B     Tern / Skua  26.00 m  15.00 m      10 kn  nothing found

      Suggestions: none

      """
  })
}

test "a cut is shared, so that both lines keep twice the water at high tide" with scenarios {
  rows: List<Str> = ["A,0,0,5,30,10,0,0,Tern,8,3,1.2,1", "B,34.21,0,5,30,10,0,0,Skua,8,3,1.2,1"]
  with_tool(() => {
    expect advice_for(rows, "-w 0 -t 0,2.03") == """
      Conflicts: 1
      Moorings  Boats          Apart  Overlap  From wind  Cleared by
      A / B     Tern / Skua  34.21 m  31.79 m       0 kn  #1 and #2

      Suggestions: 2
      #1  On A (Tern), shorten the chain from 30.00 m to 14.10 m.
      #2  On B (Skua), shorten the chain from 30.00 m to 14.10 m.
      These clear 1 of 1 conflict. Each is safe to make with or without the others.

      """
  })
}

test "a swap is suggested where a cut would leave too little line" with scenarios {
  rows: List<Str> = [
    "A,0,0,4,14,30,0,0,Tern,6,2,1,0.8",
    "B,37,0,4,14,30,0,0,Skua,10,3,1.2,1",
    "C,0,100,4,14,30,0,0,Auk,5,2,0.8,0.5",
  ]
  with_tool(() => {
    expect advice_for(rows, "-w 10,20 -t 0,3") == """
      Conflicts: 1
      Moorings  Boats          Apart  Overlap  From wind  Cleared by
      A / B     Tern / Skua  37.00 m   2.31 m      10 kn  #1

      Suggestions: 1
      #1  Swap Skua on B with Auk on C.
      These clear 1 of 1 conflict. Each is safe to make with or without the others.

      """
  })
}

test "a line that's shorter than a cut may leave is no finding, and can be swapped to"
    with scenarios {
  (tern, auk) = ("A,0,0,4,10,60,0,0,Tern,10,3,1.2,1", "C,0,100,4,10,60,0,0,Auk,5,2,0.8,0.5")
  with_tool(() => {
    expect run_command("- -w 0 -t 0,3", input: "{header}{tern}\n{auk}").exit_code == 0
    expect advice_for([tern, "B,31,0,4,10,60,0,0,Skua,10,3,1.2,1", auk], "-w 0 -t 0,3")
      .contains("Suggestions: 1\n#1  Swap Tern on A with Auk on C.\n")
  })
}

test "a lifted anchor that no chain suits can be cleared by a swap" with scenarios {
  rows = """
    A,0,0,4,25,4,0,0,Albatross,20,4,1.5,2
    B,61,0,4,25,6,0,0,Brant,9,3,1.5,1.4
    C,0,500,4,25,20,0,0,Coot,3,2,0.5,0.3
    """
  with_tool(() => {
    report = run_command("- -w 0,32 -t 0,3 --chains {each(3, 4)}", input: header + rows).stdout
    expect report.contains(" N  #1\n\nConflicts: 1\n")
    expect report.contains("Coot on C.\nThese clear 1 of 1 conflict and 1 of 1 lifted anchor. ")
  })
}

test "with chains, the closing line counts anchors though none lifts, and needs a suggestion"
    with scenarios {
  with_tool(() => {
    neighbor = "B1,70,0,4,25,8,6,0.03,Skua,9,3,1.5,1.4"
    expect run_command("- -w 0 -t 0,3 --chains 8", input: quiet_cove + neighbor).stdout
      .contains("These clear 1 of 1 conflict and 0 of 0 lifted anchors. ")
    expect run_command("cove.csv -w 0 -t 0,3 --chains 8") == run_command("cove.csv -w 0 -t 0,3")
    expect run_command("cove.csv -w 80 -t 0,3 --chains 7").stdout
      .ends_with(" N  nothing found\n\nConflicts: none\n\nSuggestions: none\n")
  })
}

test "the drawing is saved, but never over the harbor" with scenarios {
  with_tool(() => {
    expect run_command("cove.csv -w 10 -t 0 --svg cove.svg").exit_code == 0
    expect read_file("cove.svg") is some(svg) and svg.contains(">Tern</text>")
    expect run_command("cove.csv -w 10 -t 0 --svg ./cove.csv")
      == refusal("--svg names the harbor's own file")
    expect read_file("cove.csv") == quiet_cove
    expect run_command("cove.csv -w 10 -t 0 --svg missing/cove.svg").exit_code == 3
  })
}

const only_drawings = "--svg only replaces a drawing"

test "the drawing isn't saved over a piped harbor, another register or a note" with scenarios {
  with_tool(() => {
    for (harbor, file, contents) in [
      ("-", "cove.csv", quiet_cove),
      ("cove.csv", "north.csv", quiet_cove),
      ("cove.csv", "notes.svg", "Chain on A was renewed in May.\n"),
    ] {
      write_file(file, contents)
      expect run_command("{harbor} -w 10 -t 0 --svg {file}", input: quiet_cove)
        == refusal("{only_drawings}, and \"{file}\" isn't one")
      expect read_file(file) == contents
    }
  })
}

test "a file is replaced just if it's empty or begins as a drawing does" (rest: List<u8>)
    with scenarios {
  with_tool(() => {
    for start in ["", "<", "<sv", "<svg", "<SVG", " <svg", "\u{feff}<svg", "<?xml?><svg", "\0"] {
      for contents in [concat([start]), concat([start, rest])] {
        write_file("target", contents)
        result = run_command("cove.csv -w 10 -t 0 --svg target")
        if contents.is_empty() or contents.starts_with("<svg") {
          expect result.exit_code == 0
          expect read_file("target") is some(svg) and svg.contains(">Tern</text>")
        } else {
          expect result == refusal("{only_drawings}, and \"target\" isn't one")
          expect read_file_bytes("target") == contents
        }
      }
    }
  })
}

test "a file that can't be read isn't replaced, whatever it holds" with scenarios {
  contents = each("", "<svg>", "a note")
  with_tool(() => {
    write_file("target", contents)
    main_host().run_function(() => file_details.chmod("target", 0o200))
    expect run_command("cove.csv -w 10 -t 0 --svg target")
      == refusal("{only_drawings}, and can't read \"target\": access is denied")
    expect read_file("target") == contents
  })
}

test "nor is one in a folder that can't be searched" with scenarios {
  with_tool(() => {
    write_file("locked/target", "a note")
    main_host().run_function(() => file_details.chmod("locked", 0o600))
    expect run_command("cove.csv -w 10 -t 0 --svg locked/target")
      == refusal("{only_drawings}, and can't read \"locked/target\": access is denied")
  })
}

test "an old drawing is replaced, and the report is the same as without it" with scenarios {
  report = """
    1 mooring in 1 condition: winds 10 kn, tides 0.00 m

    Swing circles: 1
    Mooring  Boat  Least radius  Greatest radius
    A        Tern       35.58 m          35.58 m

    Lines too short at high tide: none

    Anchors lifted: none

    Conflicts: none

    Suggestions: none

    """
  with_tool(() => {
    write_file("harbor.csv", header + "A,0,0,4,30,10,0,0,Tern,8,3,1.2,1\n")
    write_file("old.svg", "<svg xmlns=\"http://www.w3.org/2000/svg\"></svg>\n")
    expect run_command("harbor.csv -w 10 -t 0") == CommandResult { stdout: report }
    expect run_command("harbor.csv -w 10 -t 0 --svg old.svg") == CommandResult { stdout: report }
    expect read_file("old.svg") is some(svg) and svg.contains(">Tern</text>")
  })
}

test "bad input exits with 2" with scenarios {
  with_tool(() => {
    expect run_command("x -w 10 -t 0") == refusal("\"x\": no such file or folder")
    expect run_command("- -w 10 -t 0", input: [0xff]) == refusal("the harbor isn't UTF-8 text")
    expect run_command("- -w 10 -t 0", input: header) == refusal("there are no moorings")
    expect run_command("cove.csv -w 10").exit_code == 2
    expect run_command("cove.csv -w gale -t 0").stderr.contains("must be speeds in knots")
  })
}

test "a list of chains with a bad weight exits with 2" with scenarios {
  with_tool(() => {
    for weights in ["7,0", "-7", "1000.01", "4.125", "7,", "heavy"] {
      result = run_command("cove.csv --winds 10,35 --tides 0,3 --chains {weights}")
      expect result.exit_code == 2 and result.stdout == ""
      expect result.stderr.starts_with("swing: --chains must be ")
    }
  })
}

test "--whole-meters needs --chains, takes no value, and is in the help" with scenarios {
  with_tool(() => {
    expect run_command("cove.csv --winds 10,35 --tides 0,3 --whole-meters")
      == refusal("--whole-meters needs --chains (see --help)")
    expect run_command("cove.csv -w 10 -t 0 --chains 7 --whole-meters=1").exit_code == 2
    expect run_command("--whole-meters cove.csv -w 10 -t 0 --chains 7")
      == run_command("cove.csv -w 10 -t 0")
    expect run_command("--help").stdout.contains("--whole-meters  ")
  })
}

test "an option that's given twice is refused, so that no wind or tide goes untested"
    with scenarios {
  with_tool(() => {
    for (arguments, option) in [
      ("-w 10 --tides 33 --tides 0", "--tides"),
      ("--winds 80 --winds 10 -t 0,3", "--winds"),
      ("-w 10 -t 0 --chains 7 --chains 12", "--chains"),
      ("-w 10 -t 0 --svg a.svg --svg b.svg", "--svg"),
    ] {
      expect run_command("cove.csv {arguments}") == refusal("{option} was given twice (see --help)")
    }
  })
}

test "a flag may be given twice, since it has no value to lose" with scenarios {
  flag = each("--chart", "--whole-meters")
  with_tool(() => {
    once = "cove.csv -w 80 -t 0,3 --chains 8 {flag}"
    expect run_command("{once} {flag}") == run_command(once)
  })
}

test "a reader that goes away ends the tool with 141" with scenarios {
  with_tool(() => {
    process = start_command("cove.csv -w 10 -t 0")
    process.close_output()
    expect process.wait_for_exit(1m) == 141
  })
}

const header_with_notes = "{header.trim()},notes\n"

test "ditto marks in a column of notes can't hide a mooring" with scenarios {
  rows = """
    A,0,0,4,24,14,4,0.03,Tern,8,3,1.2,1,"
    B,20,0,5.9,3,14,2,0.03,Auk,5.5,2.1,0.8,0.5,"

    """
  with_tool(() => {
    expect run_command("- --winds 10,35 --tides 0,3", input: header_with_notes + rows)
      == refusal("line 2: a quoted cell may hide a row")
  })
}

test "a note may have a line break or 12 commas, but not both" with scenarios {
  years = List.filled_by(15, at => "{2010 + at}")
  with_tool(() => {
    results = [12, 13].map(count => {
      rows = """
        A,0,0,4,24,14,4,0.03,Tern,8,3,1.2,1,"Checked in
        {years[..count].join(",")}"
        B,200,0,5.9,3,14,2,0.03,Auk,5.5,2.1,0.8,0.5,"{years.join(",")}"

        """
      run_command("- --winds 10,35 --tides 0,3", input: header_with_notes + rows)
    })

    report = """
      2 moorings in 4 conditions: winds 10,35 kn, tides 0.00,3.00 m

      Swing circles: 2
      Mooring  Boat  Least radius  Greatest radius
      A        Tern       31.00 m          35.06 m
      B        Auk         5.50 m           5.50 m

      Lines too short at high tide: 1
      Mooring  Boat    Line   Water
      B        Auk   5.00 m  8.90 m

      Anchors lifted: 1
      Mooring  Boat  From wind  Greatest upward pull
      B        Auk       10 kn        line too short

      Conflicts: none

      Suggestions: none

      """
    expect results[0] == CommandResult { exit_code: 1, stdout: report }
    expect results[1] == refusal("line 2: a quoted cell may hide a row")
  })
}
