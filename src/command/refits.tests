// The refits that `--chains` suggests.
import server/scenarios { run_command }
import /src/fixtures { header }
import ./helpers { example_rows, expect_report, quiet_cove, with_tool }

test "a lifted anchor gets the lightest chain that's heavy enough, if there is one" with scenarios {
  rows = """
    A,0,0,3.8,18,4.5,6,0.03,Gannet,10.4,3.4,1.6,1.7
    B,300,0,5.9,6,14,2.5,0.03,Skua,5.5,2.1,0.8,0.5
    C,600,0,3,0,30,15,0.03,Auk,8,3,1.2,1
    D,900,0,4,24,14,4,0.03,Tern,8,3,1.2,1
    """
  expect_report(
    rows,
    "--winds 10,35 --tides 0,3 --chains 12,3,4.5,7,3",
    """
      4 moorings in 4 conditions: winds 10,35 kn, tides 0.00,3.00 m

      Swing circles: 4
      Mooring  Boat    Least radius  Greatest radius
      A        Gannet       31.70 m          33.99 m
      B        Skua          5.50 m          11.39 m
      C        Auk          21.75 m          22.70 m
      D        Tern         31.00 m          35.06 m

      Lines too short at high tide: 1
      Mooring  Boat    Line   Water
      B        Skua  8.50 m  8.90 m

      Anchors lifted: 3
      Mooring  Boat    From wind  Greatest upward pull  Cleared by
      A        Gannet      35 kn                 279 N  #1
      B        Skua        10 kn        line too short  nothing found
      C        Auk         10 kn                 684 N  #2

      Conflicts: none

      Suggestions: 2
      #1  On A (Gannet), fit a new chain: 23.60 m at 4.5 kg/m.
      #2  On C (Auk), fit a new chain: 14.80 m at 3 kg/m.
      These clear 0 of 0 conflicts and 2 of 3 lifted anchors. Each is safe to make with or without the others.

      """,
  )
}

test "a heavier chain is chosen where a lighter one would just touch" with scenarios {
  rows = """
    A,0,0,3.8,18,4.5,6,0.03,Gannet,10.4,3.4,1.6,1.7
    B,74.65,0,4,24,14,4,0.03,Tern,8,3,1.2,1
    C,0,500,3.8,18,4.5,6,0.03,Fulmar,10.4,3.4,1.6,1.7
    D,74.66,500,4,24,14,4,0.03,Auk,8,3,1.2,1
    """
  expect_report(
    rows,
    "--winds 10,35 --tides 0,3 --chains 4.5,7,12",
    """
      4 moorings in 4 conditions: winds 10,35 kn, tides 0.00,3.00 m

      Swing circles: 4
      Mooring  Boat    Least radius  Greatest radius
      A        Gannet       31.70 m          33.99 m
      B        Tern         31.00 m          35.06 m
      C        Fulmar       31.70 m          33.99 m
      D        Auk          31.00 m          35.06 m

      Lines too short at high tide: none

      Anchors lifted: 2
      Mooring  Boat    From wind  Greatest upward pull  Cleared by
      A        Gannet      35 kn                 279 N  #1
      C        Fulmar      35 kn                 279 N  #2

      Conflicts: none

      Suggestions: 2
      #1  On A (Gannet), fit a new chain: 18.30 m at 7 kg/m.
      #2  On C (Fulmar), fit a new chain: 23.60 m at 4.5 kg/m.
      These clear 0 of 0 conflicts and 2 of 2 lifted anchors. Each is safe to make with or without the others.

      """,
  )
}

test "a refit keeps clear of an earlier one" with scenarios {
  rows = """
    A,0,0,3.8,18,4.5,6,0.03,Gannet,10.4,3.4,1.6,1.7
    B,76,0,3.8,18,4.5,6,0.03,Fulmar,10.4,3.4,1.6,1.7
    """
  expect_report(
    rows,
    "--winds 10,35 --tides 0,3 --chains 4.5,7,12",
    """
      2 moorings in 4 conditions: winds 10,35 kn, tides 0.00,3.00 m

      Swing circles: 2
      Mooring  Boat    Least radius  Greatest radius
      A        Gannet       31.70 m          33.99 m
      B        Fulmar       31.70 m          33.99 m

      Lines too short at high tide: none

      Anchors lifted: 2
      Mooring  Boat    From wind  Greatest upward pull  Cleared by
      A        Gannet      35 kn                 279 N  #1
      B        Fulmar      35 kn                 279 N  #2

      Conflicts: none

      Suggestions: 2
      #1  On A (Gannet), fit a new chain: 23.60 m at 4.5 kg/m.
      #2  On B (Fulmar), fit a new chain: 18.30 m at 7 kg/m.
      These clear 0 of 0 conflicts and 2 of 2 lifted anchors. Each is safe to make with or without the others.

      """,
  )
}

test "a refit clears a conflict alone, or with a neighbor's cut" with scenarios {
  rows = """
    A,0,0,3.8,18,4.5,6,0.03,Gannet,10.4,3.4,1.6,1.7
    B,66,0,4,24,14,4,0.03,Tern,8,3,1.2,1
    C,0,500,3.8,18,4.5,6,0.03,Fulmar,10.4,3.4,1.6,1.7
    D,60,500,4,24,14,4,0.03,Auk,8,3,1.2,1
    """
  expect_report(
    rows,
    "--winds 10,35 --tides 0,3 --chains 4.5,8,10,12",
    """
      4 moorings in 4 conditions: winds 10,35 kn, tides 0.00,3.00 m

      Swing circles: 4
      Mooring  Boat    Least radius  Greatest radius
      A        Gannet       31.70 m          33.99 m
      B        Tern         31.00 m          35.06 m
      C        Fulmar       31.70 m          33.99 m
      D        Auk          31.00 m          35.06 m

      Lines too short at high tide: none

      Anchors lifted: 2
      Mooring  Boat    From wind  Greatest upward pull  Cleared by
      A        Gannet      35 kn                 279 N  #1
      C        Fulmar      35 kn                 279 N  #2

      Conflicts: 2
      Moorings  Boats            Apart  Overlap  From wind  Cleared by
      A / B     Gannet / Tern  66.00 m   3.05 m      10 kn  #1
      C / D     Fulmar / Auk   60.00 m   9.05 m      10 kn  #2 and #3

      Suggestions: 3
      #1  On A (Gannet), fit a new chain: 14.80 m at 10 kg/m.
      #2  On C (Fulmar), fit a new chain: 13.30 m at 12 kg/m.
      #3  On D (Auk), shorten the rope from 4.00 m to 0.00 m and the chain from 24.00 m to 23.90 m.
      These clear 2 of 2 conflicts and 2 of 2 lifted anchors. Each is safe to make with or without the others.

      """,
  )
}

test "a short line is refitted, or is blocked by the file's first mooring that's in its way"
    with scenarios {
  rows = """
    A,-55,0,4,24,14,4,0.03,Tern,8,3,1.2,1
    B,0,0,5.9,6,14,2.5,0.03,Skua,5.5,2.1,0.8,0.5
    C,50,0,4,24,14,4,0.03,Auk,8,3,1.2,1
    D,0,500,5.9,6,14,2.5,0.03,Petrel,5.5,2.1,0.8,0.5
    """
  expect_report(
    rows,
    "--winds 10,35 --tides 0,3 --chains 14,20",
    """
      4 moorings in 4 conditions: winds 10,35 kn, tides 0.00,3.00 m

      Swing circles: 4
      Mooring  Boat    Least radius  Greatest radius
      A        Tern         31.00 m          35.06 m
      B        Skua          5.50 m          11.39 m
      C        Auk          31.00 m          35.06 m
      D        Petrel        5.50 m          11.39 m

      Lines too short at high tide: 2
      Mooring  Boat      Line   Water
      B        Skua    8.50 m  8.90 m
      D        Petrel  8.50 m  8.90 m

      Anchors lifted: 2
      Mooring  Boat    From wind  Greatest upward pull  Cleared by
      B        Skua        10 kn        line too short  blocked by A
      D        Petrel      10 kn        line too short  #1

      Conflicts: none

      Suggestions: 1
      #1  On D (Petrel), fit a new chain: 15.30 m at 14 kg/m.
      These clear 0 of 0 conflicts and 1 of 2 lifted anchors. Each is safe to make with or without the others.

      """,
  )
}

test "a chain is blocked though it only swings farther in a calm" with scenarios {
  rows = """
    A,0,0,8,22,2,2,0.03,Gannet,10.4,3.4,1.6,1.7
    B,58.5,0,4,24,14,4,0.03,Tern,8,3,1.2,1
    """
  expect_report(
    rows,
    "--winds 0,35 --tides 0,1 --chains 9.5",
    """
      2 moorings in 4 conditions: winds 0,35 kn, tides 0.00,1.00 m

      Swing circles: 2
      Mooring  Boat    Least radius  Greatest radius
      A        Gannet       25.40 m          33.01 m
      B        Tern         31.00 m          35.06 m

      Lines too short at high tide: none

      Anchors lifted: 1
      Mooring  Boat    From wind  Greatest upward pull  Cleared by
      A        Gannet      35 kn                 817 N  blocked by B

      Conflicts: 1
      Moorings  Boats            Apart  Overlap  From wind  Cleared by
      A / B     Gannet / Tern  58.50 m   9.57 m      35 kn  #1

      Suggestions: 1
      #1  On B (Tern), shorten the rope from 4.00 m to 0.00 m and the chain from 24.00 m to 18.50 m.
      These clear 1 of 1 conflict and 0 of 1 lifted anchor. Each is safe to make with or without the others.

      """,
  )
}

test "refits are numbered among the cuts and swaps" with scenarios {
  expect_report(
    example_rows,
    "--winds 10,25,35 --tides 0,1.5,3 --chains 4.5,7,14,20",
    """
      11 moorings in 9 conditions: winds 10,25,35 kn, tides 0.00,1.50,3.00 m

      Swing circles: 11
      Mooring  Boat        Least radius  Greatest radius
      A1       Tern             28.29 m          31.62 m
      A2       Petrel           36.62 m          38.94 m
      A3       Dunlin           26.30 m          30.60 m
      A4       Albatross        41.34 m          44.81 m
      B1       Gannet           31.70 m          33.99 m
      B2       Kittiwake        29.93 m          34.39 m
      B3       Shearwater       38.07 m          40.88 m
      B4       Puffin           27.91 m          32.21 m
      C1       Skua              5.50 m          11.39 m
      C2       Fulmar           35.79 m          40.51 m
      C3       Sandpiper        27.95 m          32.62 m

      Lines too short at high tide: 1
      Mooring  Boat    Line   Water
      C1       Skua  8.50 m  8.90 m

      Anchors lifted: 2
      Mooring  Boat    From wind  Greatest upward pull  Cleared by
      B1       Gannet      35 kn                 279 N  #3
      C1       Skua        10 kn        line too short  #5

      Conflicts: 5
      Moorings  Boats                     Apart  Overlap  From wind  Cleared by
      A1 / A2   Tern / Petrel           66.28 m   4.28 m      10 kn  #1
      A3 / A4   Dunlin / Albatross      67.48 m   7.93 m      10 kn  #2
      A4 / B4   Albatross / Puffin      64.20 m  12.82 m      10 kn  #2
      B2 / B3   Kittiwake / Shearwater  69.06 m   6.21 m      10 kn  #4
      B3 / B4   Shearwater / Puffin     72.00 m   1.09 m      25 kn  #4

      Suggestions: 5
      #1  On A2 (Petrel), shorten the rope from 8.00 m to 3.80 m.
      #2  Swap Albatross on A4 with Sandpiper on C3.
      #3  On B1 (Gannet), fit a new chain: 18.30 m at 7 kg/m.
      #4  On B3 (Shearwater), shorten the rope from 9.00 m to 3.00 m.
      #5  On C1 (Skua), fit a new chain: 15.30 m at 14 kg/m.
      These clear 5 of 5 conflicts and 2 of 2 lifted anchors. Each is safe to make with or without the others.

      """,
  )
}

test "a lifted anchor that no chain suits can be cleared by a swap" with scenarios {
  rows = """
    A,0,0,4,25,4,0,0,Albatross,20,4,1.5,2
    B,61,0,4,25,6,0,0,Brant,9,3,1.5,1.4
    C,0,500,4,25,20,0,0,Coot,3,2,0.5,0.3
    """
  with_tool(() => {
    report = run_command("- -w 0,32 -t 0,3 --chains {each(3, 4)}", input: header + rows).stdout
    expect report.contains(" N  #1\n\nConflicts: 1\n")
    expect report.contains("Coot on C.\nThese clear 1 of 1 conflict and 1 of 1 lifted anchor. ")
  })
}

test "with chains, the closing line counts anchors though none lifts, and needs a suggestion"
    with scenarios {
  with_tool(() => {
    neighbor = "B1,70,0,4,25,8,6,0.03,Skua,9,3,1.5,1.4"
    expect run_command("- -w 0 -t 0,3 --chains 8", input: quiet_cove + neighbor).stdout
      .contains("These clear 1 of 1 conflict and 0 of 0 lifted anchors. ")
    expect run_command("cove.csv -w 0 -t 0,3 --chains 8") == run_command("cove.csv -w 0 -t 0,3")
    expect run_command("cove.csv -w 80 -t 0,3 --chains 7").stdout
      .ends_with(" N  nothing found\n\nConflicts: none\n\nSuggestions: none\n")
  })
}

test "one swap is named for both the lifted anchor and the conflict that it clears" with scenarios {
  rows = """
    A,0,0,4,25,4,0,0,Albatross,20,4,1.5,2
    B,61,0,4,25,6,0,0,Brant,9,3,1.5,1.4
    C,0,500,4,25,20,0,0,Coot,3,2,0.5,0.3
    """
  expect_report(
    rows,
    "--winds 0,32 --tides 0,3 --chains 3",
    """
      3 moorings in 4 conditions: winds 0,32 kn, tides 0.00,3.00 m

      Swing circles: 3
      Mooring  Boat       Least radius  Greatest radius
      A        Albatross       38.00 m          44.60 m
      B        Brant           27.00 m          33.33 m
      C        Coot            21.00 m          25.61 m

      Lines too short at high tide: none

      Anchors lifted: 1
      Mooring  Boat       From wind  Greatest upward pull  Cleared by
      A        Albatross      32 kn                 498 N  #1

      Conflicts: 1
      Moorings  Boats                Apart  Overlap  From wind  Cleared by
      A / B     Albatross / Brant  61.00 m  16.93 m       0 kn  #1

      Suggestions: 1
      #1  Swap Albatross on A with Coot on C.
      These clear 1 of 1 conflict and 1 of 1 lifted anchor. Each is safe to make with or without the others.

      """,
  )
}
