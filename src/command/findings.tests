// The swing circles, short lines, lifted anchors and conflicts that are reported.
import server/scenarios { run_command }
import /src/fixtures { header }
import ./helpers { expect_report, quiet_cove, with_tool }

test "a floating rope's exact centimeter isn't rounded up, in any wind" with scenarios {
  rows = """
    A,0,0,7,0,0,25,0,Tern,8,3,1.2,1
    B,64.01,0,7,0,0,25,0,Auk,8,3,1.2,1
    C,0,200,7,0,14,25,0,Skua,8,3,1.2,1
    D,64,200,7,25,0,0,3,Petrel,8,3,1.2,1
    E,0,400,3,0,0,5,0,Dunlin,9,3,1.5,1.4
    F,0,600,6.99,0,0,25,0,Puffin,8,3,1.2,1
    """
  expect_report(
    rows,
    "--winds 1,2,25,35 --tides 0",
    """
      6 moorings in 4 conditions: winds 1,2,25,35 kn, tides 0.00 m

      Swing circles: 6
      Mooring  Boat    Least radius  Greatest radius
      A        Tern         32.00 m          32.00 m
      B        Auk          32.00 m          32.00 m
      C        Skua         32.00 m          32.00 m
      D        Petrel       32.00 m          32.00 m
      E        Dunlin       13.00 m          13.00 m
      F        Puffin       32.01 m          32.01 m

      Lines too short at high tide: none

      Anchors lifted: 6
      Mooring  Boat    From wind  Greatest upward pull
      A        Tern         1 kn                 459 N
      B        Auk          1 kn                 459 N
      C        Skua         1 kn                 459 N
      D        Petrel       1 kn                 459 N
      E        Dunlin       1 kn                1586 N
      F        Puffin       1 kn                 458 N

      Conflicts: 1
      Moorings  Boats            Apart  Overlap  From wind  Cleared by
      C / D     Skua / Petrel  64.00 m   0.00 m       1 kn  nothing found

      Suggestions: none

      """,
  )
}

test "a line that's too short at the highest tide is reported, even in a calm" with scenarios {
  rows = """
    short,0,0,4,5,8,1.99,0.03,Auk,9,3,1.5,1.4
    exact,100,0,4,5,8,2,0.03,Brant,9,3,1.5,1.4
    enough,200,0,4,5,8,2.01,0.03,Coot,9,3,1.5,1.4
    """
  with_tool(() => {
    result = run_command("- -w 0 -t 1,3,0", input: header + rows)
    expect result.exit_code == 1
    expect result.stdout.contains("""
      Lines too short at high tide: 2
      Mooring  Boat     Line   Water
      short    Auk    6.99 m  7.00 m
      exact    Brant  7.00 m  7.00 m

      """)
  })
}

test "an anchor that only a gale lifts is reported" with scenarios {
  with_tool(() => {
    result = run_command("cove.csv -w 10,70,80 -t 0,3")
    expect result.exit_code == 1
    expect result.stdout.contains("Anchors lifted: 1\n")
    expect result.stdout.contains("A1       Tern      70 kn")
  })
}

test "a pair that touches in several conditions is listed once" with scenarios {
  with_tool(() => {
    neighbor = "B1,80,0,4,30,8,6,0.03,Skua,9,3,1.5,1.4"
    result = run_command("- -w 0,10 -t -4,0,3", input: quiet_cove + neighbor)
    expect result.exit_code == 1
    expect result.stdout.contains("Conflicts: 1\n")
    expect result.stdout.count("A1 / B1   Tern / Skua  80.00 m  10.00 m       0 kn") == 1
  })
}
