// The shorter lines and the swaps that are suggested for conflicts.
import server/scenarios { run_command }
import /src/fixtures { header }
import ./helpers { expect_report, quiet_cove, with_tool }

test "a shorter line is suggested, and named beside the conflict that it clears" with scenarios {
  with_tool(() => {
    neighbor = "B1,70,0,4,25,8,6,0.03,Skua,9,3,1.5,1.4"
    expect run_command("- -w 0 -t 0,3", input: quiet_cove + neighbor).stdout.ends_with("""
      Conflicts: 1
      Moorings  Boats          Apart  Overlap  From wind  Cleared by
      A1 / B1   Tern / Skua  70.00 m   7.00 m       0 kn  #1

      Suggestions: 1
      #1  On A1 (Tern), shorten the rope from 6.00 m to 0.00 m and the chain from 30.00 m to 28.90 m.
      These clear 1 of 1 conflict. Each is safe to make with or without the others.

      """)
  })
}

test "a swap is suggested where no shorter line would hold" with scenarios {
  rows = """
    A,0,0,4,25,12,0,0,Albatross,20,4,1.5,2
    B,60,0,4,25,6,0,0,Brant,9,3,1.5,1.4
    C,0,500,4,25,20,0,0,Coot,3,2,0.5,0.3
    """
  with_tool(() => {
    report = run_command("- -w 0,32 -t 0,3", input: header + rows).stdout
    expect report.contains("#1  Swap Albatross on A with Coot on C.\nThese clear 1 of 1 conflict.")
  })
}

// Runs these rows, which have to have a problem, and returns the report from its conflicts on.
fn advice_for(rows: [Str], weather: Str) -> Text {
  result = run_command("- {weather}", input: header + rows.join("\n"))
  expect result.exit_code == 1
  result.stdout.cut_text("Anchors lifted: none\n\n").1 else panic("an anchor is lifted")
}

test "a cut may leave just 5 m on a mooring that's always dry, and no less" with scenarios {
  (tern, skua) = ("A,0,0,-2,5,10,0,0,Tern,8,3,1.2,1", "0,-2,16,10,4,0.03,Skua,8,3,1.2,1")
  with_tool(() => {
    expect advice_for([tern, "B,26.01,{skua}"], "-w 10,30 -t 0,1") == """
      Conflicts: 1
      Moorings  Boats          Apart  Overlap  From wind  Cleared by
      A / B     Tern / Skua  26.01 m  14.99 m      10 kn  #1

      Suggestions: 1
      #1  On B (Skua), shorten the rope from 4.00 m to 0.00 m and the chain from 16.00 m to 5.00 m.
      These clear 1 of 1 conflict. Each is safe to make with or without the others.

      """
    expect advice_for([tern, "B,26,{skua}"], "-w 10,30 -t 0,1") == """
      Conflicts: 1
      Moorings  Boats          Apart  Overlap  From wind  Cleared by
      A / B     Tern / Skua  26.00 m  15.00 m      10 kn  nothing found

      Suggestions: none

      """
  })
}

test "a cut is shared, so that both lines keep twice the water at high tide" with scenarios {
  rows: List<Str> = ["A,0,0,5,30,10,0,0,Tern,8,3,1.2,1", "B,34.21,0,5,30,10,0,0,Skua,8,3,1.2,1"]
  with_tool(() => {
    expect advice_for(rows, "-w 0 -t 0,2.03") == """
      Conflicts: 1
      Moorings  Boats          Apart  Overlap  From wind  Cleared by
      A / B     Tern / Skua  34.21 m  31.79 m       0 kn  #1 and #2

      Suggestions: 2
      #1  On A (Tern), shorten the chain from 30.00 m to 14.10 m.
      #2  On B (Skua), shorten the chain from 30.00 m to 14.10 m.
      These clear 1 of 1 conflict. Each is safe to make with or without the others.

      """
  })
}

test "a swap is suggested where a cut would leave too little line" with scenarios {
  rows: List<Str> = [
    "A,0,0,4,14,30,0,0,Tern,6,2,1,0.8",
    "B,37,0,4,14,30,0,0,Skua,10,3,1.2,1",
    "C,0,100,4,14,30,0,0,Auk,5,2,0.8,0.5",
  ]
  with_tool(() => {
    expect advice_for(rows, "-w 10,20 -t 0,3") == """
      Conflicts: 1
      Moorings  Boats          Apart  Overlap  From wind  Cleared by
      A / B     Tern / Skua  37.00 m   2.31 m      10 kn  #1

      Suggestions: 1
      #1  Swap Skua on B with Auk on C.
      These clear 1 of 1 conflict. Each is safe to make with or without the others.

      """
  })
}

test "a line that's shorter than a cut may leave is no finding, and can be swapped to"
    with scenarios {
  (tern, auk) = ("A,0,0,4,10,60,0,0,Tern,10,3,1.2,1", "C,0,100,4,10,60,0,0,Auk,5,2,0.8,0.5")
  with_tool(() => {
    expect run_command("- -w 0 -t 0,3", input: "{header}{tern}\n{auk}").exit_code == 0
    expect advice_for([tern, "B,31,0,4,10,60,0,0,Skua,10,3,1.2,1", auk], "-w 0 -t 0,3")
      .contains("Suggestions: 1\n#1  Swap Tern on A with Auk on C.\n")
  })
}

test "a conflict that either of two cuts would clear is listed with both" with scenarios {
  rows = """
    A,-40,0,4,6,8,0,0,Auk,9,3,1.5,1.4
    B,0,0,4,30,8,0,0,Brant,9,3,1.5,1.4
    C,68,0,4,30,8,0,0,Coot,9,3,1.5,1.4
    D,108,0,4,6,8,0,0,Dunlin,9,3,1.5,1.4
    """
  expect_report(
    rows,
    "--winds 0 --tides 0,3",
    """
      4 moorings in 2 conditions: winds 0 kn, tides 0.00,3.00 m

      Swing circles: 4
      Mooring  Boat    Least radius  Greatest radius
      A        Auk           9.00 m          11.00 m
      B        Brant        32.00 m          35.00 m
      C        Coot         32.00 m          35.00 m
      D        Dunlin        9.00 m          11.00 m

      Lines too short at high tide: 2
      Mooring  Boat      Line   Water
      A        Auk     6.00 m  7.00 m
      D        Dunlin  6.00 m  7.00 m

      Anchors lifted: 2
      Mooring  Boat    From wind  Greatest upward pull
      A        Auk          0 kn        line too short
      D        Dunlin       0 kn        line too short

      Conflicts: 3
      Moorings  Boats            Apart  Overlap  From wind  Cleared by
      A / B     Auk / Brant    40.00 m   6.00 m       0 kn  #1
      B / C     Brant / Coot   68.00 m   2.00 m       0 kn  #1 or #2
      C / D     Coot / Dunlin  40.00 m   6.00 m       0 kn  #2

      Suggestions: 2
      #1  On B (Brant), shorten the chain from 30.00 m to 23.90 m.
      #2  On C (Coot), shorten the chain from 30.00 m to 23.90 m.
      These clear 3 of 3 conflicts. Each is safe to make with or without the others.

      """,
  )
}
