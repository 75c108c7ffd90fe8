// Which harbor files are read, and which are refused.
import server/scenarios { CommandResult, run_command }
import /src/fixtures { header }
import ./helpers { refusal, with_tool }

test "a spreadsheet's export is read, whatever its order of columns" with scenarios {
  lines: List<Str> = [
    "\u{feff}Boat,Mooring,Notes,X,Y,Depth,Chain,Chain_Weight,Rope,Rope_Weight,Length,Beam,Height,Draft,Notes",
    `Tern,A,"new shackle, May",512000,5620000,4,24,14,4,0.03,8,3,1.2,1,`,
    "",
    " Auk , B ,dries,512100,5620000,0.2,12,14,2,0.03,5.5,2.1,0.8,0.5,paid",
  ]
  report = """
    2 moorings in 4 conditions: winds 10,35 kn, tides -0.20,3.00 m

    Swing circles: 2
    Mooring  Boat  Least radius  Greatest radius
    A        Tern       31.00 m          35.14 m
    B        Auk        17.25 m          19.50 m

    Lines too short at high tide: none

    Anchors lifted: none

    Conflicts: none

    Suggestions: none

    """
  with_tool(() => {
    expect run_command("- -w 35,10,35 -t 3,-0.2", input: lines.join("\r\n"))
      == CommandResult { stdout: report }
  })
}

test "a repeated name is refused with its line, counting blank ones" with scenarios {
  rows = """
    A,0,0,4,24,14,4,0.03,Tern,8,3,1.2,1

    B,20,0,5.9,3,14,2,0.03,Auk,5.5,2.1,0.8,0.5
    A,0,0,4,24,14,4,0.03,Tern,8,3,1.2,1

    """
  with_tool(() => {
    expect run_command("- --winds 10,35 --tides 0,3", input: header + rows)
      == refusal("line 5: there's already a mooring called A")
  })
}

const header_with_notes = "{header.trim()},notes\n"

test "ditto marks in a column of notes can't hide a mooring" with scenarios {
  rows = """
    A,0,0,4,24,14,4,0.03,Tern,8,3,1.2,1,"
    B,20,0,5.9,3,14,2,0.03,Auk,5.5,2.1,0.8,0.5,"

    """
  with_tool(() => {
    expect run_command("- --winds 10,35 --tides 0,3", input: header_with_notes + rows)
      == refusal("line 2: a quoted cell may hide a row")
  })
}

test "a note may have a line break or 12 commas, but not both" with scenarios {
  years = List.filled_by(15, at => "{2010 + at}")
  with_tool(() => {
    results = [12, 13].map(count => {
      rows = """
        A,0,0,4,24,14,4,0.03,Tern,8,3,1.2,1,"Checked in
        {years[..count].join(",")}"
        B,200,0,5.9,3,14,2,0.03,Auk,5.5,2.1,0.8,0.5,"{years.join(",")}"

        """
      run_command("- --winds 10,35 --tides 0,3", input: header_with_notes + rows)
    })

    report = """
      2 moorings in 4 conditions: winds 10,35 kn, tides 0.00,3.00 m

      Swing circles: 2
      Mooring  Boat  Least radius  Greatest radius
      A        Tern       31.00 m          35.06 m
      B        Auk         5.50 m           5.50 m

      Lines too short at high tide: 1
      Mooring  Boat    Line   Water
      B        Auk   5.00 m  8.90 m

      Anchors lifted: 1
      Mooring  Boat  From wind  Greatest upward pull
      B        Auk       10 kn        line too short

      Conflicts: none

      Suggestions: none

      """
    expect results[0] == CommandResult { exit_code: 1, stdout: report }
    expect results[1] == refusal("line 2: a quoted cell may hide a row")
  })
}

test "a row that's hidden across two cells is only refused if it reads as a mooring"
    with scenarios {
  input = """
    owner,club,mooring,x,y,depth,chain,chain_weight,rope,rope_weight,boat,length,beam,height,draft,phone,notes
    none,none,A,0,0,4,24,14,4,0.03,Tern,8,3,1.2,1,",new
    ",",B,20,0,5.9,3,14,2,0.03,Auk,5.5,2.1,0.8,0.5,123,"

    """
  with_tool(() => {
    expect run_command("- --winds 10,35 --tides 0,3", input)
      == refusal("line 2: a quoted cell may hide a row")

    // This is rule 11's limit.
    for note in [input.replace("5.9", "deep"), input.replace("123,", "")] {
      result = run_command("- --winds 10,35 --tides 0,3", input: note)
      expect result.exit_code == 0 and result.stdout.starts_with("1 mooring in ")
    }
  })
}
