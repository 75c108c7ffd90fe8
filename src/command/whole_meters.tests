// What `--whole-meters` does to the refits.
import server/scenarios
import ./helpers { example_rows, expect_report }

test "--whole-meters rounds up the chain alone, unless it's whole already" with scenarios {
  rows = """
    A,0,0,3.42,18,4.5,5.5,0.03,Gannet,10.4,3.4,1.6,1.7
    B,300,0,3.48,18,4.5,5.5,0.03,Fulmar,10.4,3.4,1.6,1.7
    C,600,0,3.91,18,4.5,5.5,0.03,Skua,10.4,3.4,1.6,1.7
    """
  expect_report(
    rows,
    "--winds 10,35 --tides 0,3 --chains 7 --whole-meters",
    """
      3 moorings in 4 conditions: winds 10,35 kn, tides 0.00,3.00 m

      Swing circles: 3
      Mooring  Boat    Least radius  Greatest radius
      A        Gannet       31.37 m          33.55 m
      B        Fulmar       31.33 m          33.54 m
      C        Skua         31.05 m          33.46 m

      Lines too short at high tide: none

      Anchors lifted: 3
      Mooring  Boat    From wind  Greatest upward pull  Cleared by
      A        Gannet      35 kn                 255 N  #1
      B        Fulmar      35 kn                 263 N  #2
      C        Skua        35 kn                 317 N  #3

      Conflicts: none

      Suggestions: 3
      #1  On A (Gannet), fit a new chain: 18.00 m at 7 kg/m.
      #2  On B (Fulmar), fit a new chain: 19.00 m at 7 kg/m.
      #3  On C (Skua), fit a new chain: 19.00 m at 7 kg/m.
      These clear 0 of 0 conflicts and 3 of 3 lifted anchors. Each is safe to make with or without the others.

      """,
  )
}

test "without --whole-meters, new chains go in steps of 10 cm" with scenarios {
  rows = """
    A,0,0,3.42,18,4.5,5.5,0.03,Gannet,10.4,3.4,1.6,1.7
    B,300,0,3.48,18,4.5,5.5,0.03,Fulmar,10.4,3.4,1.6,1.7
    C,600,0,3.91,18,4.5,5.5,0.03,Skua,10.4,3.4,1.6,1.7
    """
  expect_report(
    rows,
    "--winds 10,35 --tides 0,3 --chains 7",
    """
      3 moorings in 4 conditions: winds 10,35 kn, tides 0.00,3.00 m

      Swing circles: 3
      Mooring  Boat    Least radius  Greatest radius
      A        Gannet       31.37 m          33.55 m
      B        Fulmar       31.33 m          33.54 m
      C        Skua         31.05 m          33.46 m

      Lines too short at high tide: none

      Anchors lifted: 3
      Mooring  Boat    From wind  Greatest upward pull  Cleared by
      A        Gannet      35 kn                 255 N  #1
      B        Fulmar      35 kn                 263 N  #2
      C        Skua        35 kn                 317 N  #3

      Conflicts: none

      Suggestions: 3
      #1  On A (Gannet), fit a new chain: 18.00 m at 7 kg/m.
      #2  On B (Fulmar), fit a new chain: 18.10 m at 7 kg/m.
      #3  On C (Skua), fit a new chain: 18.90 m at 7 kg/m.
      These clear 0 of 0 conflicts and 3 of 3 lifted anchors. Each is safe to make with or without the others.

      """,
  )
}

test "a rounded chain keeps its weight" with scenarios {
  rows = """
    A,0,0,3.8,18,4.5,6,0.03,Gannet,10.4,3.4,1.6,1.7
    B,300,0,5.9,6,14,2.5,0.03,Skua,5.5,2.1,0.8,0.5
    C,600,0,3,0,30,15,0.03,Auk,8,3,1.2,1
    D,900,0,4,24,14,4,0.03,Tern,8,3,1.2,1
    """
  expect_report(
    rows,
    "--winds 10,35 --tides 0,3 --chains 3,4.5,7,12 --whole-meters",
    """
      4 moorings in 4 conditions: winds 10,35 kn, tides 0.00,3.00 m

      Swing circles: 4
      Mooring  Boat    Least radius  Greatest radius
      A        Gannet       31.70 m          33.99 m
      B        Skua          5.50 m          11.39 m
      C        Auk          21.75 m          22.70 m
      D        Tern         31.00 m          35.06 m

      Lines too short at high tide: 1
      Mooring  Boat    Line   Water
      B        Skua  8.50 m  8.90 m

      Anchors lifted: 3
      Mooring  Boat    From wind  Greatest upward pull  Cleared by
      A        Gannet      35 kn                 279 N  #1
      B        Skua        10 kn        line too short  nothing found
      C        Auk         10 kn                 684 N  #2

      Conflicts: none

      Suggestions: 2
      #1  On A (Gannet), fit a new chain: 24.00 m at 4.5 kg/m.
      #2  On C (Auk), fit a new chain: 15.00 m at 3 kg/m.
      These clear 0 of 0 conflicts and 2 of 3 lifted anchors. Each is safe to make with or without the others.

      """,
  )
}

test "a short line's chain is rounded too, and a blocked one stays blocked" with scenarios {
  rows = """
    A,-55,0,4,24,14,4,0.03,Tern,8,3,1.2,1
    B,0,0,5.9,6,14,2.5,0.03,Skua,5.5,2.1,0.8,0.5
    C,50,0,4,24,14,4,0.03,Auk,8,3,1.2,1
    D,0,500,5.9,6,14,2.5,0.03,Petrel,5.5,2.1,0.8,0.5
    """
  expect_report(
    rows,
    "--winds 10,35 --tides 0,3 --chains 14,20 --whole-meters",
    """
      4 moorings in 4 conditions: winds 10,35 kn, tides 0.00,3.00 m

      Swing circles: 4
      Mooring  Boat    Least radius  Greatest radius
      A        Tern         31.00 m          35.06 m
      B        Skua          5.50 m          11.39 m
      C        Auk          31.00 m          35.06 m
      D        Petrel        5.50 m          11.39 m

      Lines too short at high tide: 2
      Mooring  Boat      Line   Water
      B        Skua    8.50 m  8.90 m
      D        Petrel  8.50 m  8.90 m

      Anchors lifted: 2
      Mooring  Boat    From wind  Greatest upward pull  Cleared by
      B        Skua        10 kn        line too short  blocked by A
      D        Petrel      10 kn        line too short  #1

      Conflicts: none

      Suggestions: 1
      #1  On D (Petrel), fit a new chain: 16.00 m at 14 kg/m.
      These clear 0 of 0 conflicts and 1 of 2 lifted anchors. Each is safe to make with or without the others.

      """,
  )
}

test "--whole-meters doesn't round cuts" with scenarios {
  expect_report(
    example_rows,
    "--winds 10,25,35 --tides 0,1.5,3 --chains 4.5,7,14,20 --whole-meters",
    """
      11 moorings in 9 conditions: winds 10,25,35 kn, tides 0.00,1.50,3.00 m

      Swing circles: 11
      Mooring  Boat        Least radius  Greatest radius
      A1       Tern             28.29 m          31.62 m
      A2       Petrel           36.62 m          38.94 m
      A3       Dunlin           26.30 m          30.60 m
      A4       Albatross        41.34 m          44.81 m
      B1       Gannet           31.70 m          33.99 m
      B2       Kittiwake        29.93 m          34.39 m
      B3       Shearwater       38.07 m          40.88 m
      B4       Puffin           27.91 m          32.21 m
      C1       Skua              5.50 m          11.39 m
      C2       Fulmar           35.79 m          40.51 m
      C3       Sandpiper        27.95 m          32.62 m

      Lines too short at high tide: 1
      Mooring  Boat    Line   Water
      C1       Skua  8.50 m  8.90 m

      Anchors lifted: 2
      Mooring  Boat    From wind  Greatest upward pull  Cleared by
      B1       Gannet      35 kn                 279 N  #3
      C1       Skua        10 kn        line too short  #5

      Conflicts: 5
      Moorings  Boats                     Apart  Overlap  From wind  Cleared by
      A1 / A2   Tern / Petrel           66.28 m   4.28 m      10 kn  #1
      A3 / A4   Dunlin / Albatross      67.48 m   7.93 m      10 kn  #2
      A4 / B4   Albatross / Puffin      64.20 m  12.82 m      10 kn  #2
      B2 / B3   Kittiwake / Shearwater  69.06 m   6.21 m      10 kn  #4
      B3 / B4   Shearwater / Puffin     72.00 m   1.09 m      25 kn  #4

      Suggestions: 5
      #1  On A2 (Petrel), shorten the rope from 8.00 m to 3.80 m.
      #2  Swap Albatross on A4 with Sandpiper on C3.
      #3  On B1 (Gannet), fit a new chain: 19.00 m at 7 kg/m.
      #4  On B3 (Shearwater), shorten the rope from 9.00 m to 3.00 m.
      #5  On C1 (Skua), fit a new chain: 16.00 m at 14 kg/m.
      These clear 5 of 5 conflicts and 2 of 2 lifted anchors. Each is safe to make with or without the others.

      """,
  )
}

test "a chain that there's no room to round comes with a warning" with scenarios {
  rows = """
    A,0,0,3.8,18,4.5,6,0.03,Gannet,10.4,3.4,1.6,1.7
    B,69.5,0,4,24,14,4,0.03,Tern,8,3,1.2,1
    C,0,500,3.8,18,4.5,6,0.03,Fulmar,10.4,3.4,1.6,1.7
    """
  expect_report(
    rows,
    "--winds 10,35 --tides 0,3 --chains 7 --whole-meters",
    """
      3 moorings in 4 conditions: winds 10,35 kn, tides 0.00,3.00 m

      Swing circles: 3
      Mooring  Boat    Least radius  Greatest radius
      A        Gannet       31.70 m          33.99 m
      B        Tern         31.00 m          35.06 m
      C        Fulmar       31.70 m          33.99 m

      Lines too short at high tide: none

      Anchors lifted: 2
      Mooring  Boat    From wind  Greatest upward pull  Cleared by
      A        Gannet      35 kn                 279 N  #1
      C        Fulmar      35 kn                 279 N  #2

      Conflicts: none

      Suggestions: 2
      #1  On A (Gannet), fit a new chain: 18.30 m at 7 kg/m. Cut it to length: there's no room for 19.00 m.
      #2  On C (Fulmar), fit a new chain: 19.00 m at 7 kg/m.
      These clear 0 of 0 conflicts and 2 of 2 lifted anchors. Each is safe to make with or without the others.

      """,
  )
}

test "without --whole-meters, a chain that there's no room to round has no warning" with scenarios {
  rows = """
    A,0,0,3.8,18,4.5,6,0.03,Gannet,10.4,3.4,1.6,1.7
    B,69.5,0,4,24,14,4,0.03,Tern,8,3,1.2,1
    C,0,500,3.8,18,4.5,6,0.03,Fulmar,10.4,3.4,1.6,1.7
    """
  expect_report(
    rows,
    "--winds 10,35 --tides 0,3 --chains 7",
    """
      3 moorings in 4 conditions: winds 10,35 kn, tides 0.00,3.00 m

      Swing circles: 3
      Mooring  Boat    Least radius  Greatest radius
      A        Gannet       31.70 m          33.99 m
      B        Tern         31.00 m          35.06 m
      C        Fulmar       31.70 m          33.99 m

      Lines too short at high tide: none

      Anchors lifted: 2
      Mooring  Boat    From wind  Greatest upward pull  Cleared by
      A        Gannet      35 kn                 279 N  #1
      C        Fulmar      35 kn                 279 N  #2

      Conflicts: none

      Suggestions: 2
      #1  On A (Gannet), fit a new chain: 18.30 m at 7 kg/m.
      #2  On C (Fulmar), fit a new chain: 18.30 m at 7 kg/m.
      These clear 0 of 0 conflicts and 2 of 2 lifted anchors. Each is safe to make with or without the others.

      """,
  )
}

test "chains are rounded even if that leaves a conflict that they'd have cleared" with scenarios {
  rows = """
    A,0,0,3.8,18,4.5,6,0.03,Gannet,10.4,3.4,1.6,1.7
    B,56.5,0,3.8,18,4.5,6,0.03,Fulmar,10.4,3.4,1.6,1.7
    """
  expect_report(
    rows,
    "--winds 10,35 --tides 0,3 --chains 14 --whole-meters",
    """
      2 moorings in 4 conditions: winds 10,35 kn, tides 0.00,3.00 m

      Swing circles: 2
      Mooring  Boat    Least radius  Greatest radius
      A        Gannet       31.70 m          33.99 m
      B        Fulmar       31.70 m          33.99 m

      Lines too short at high tide: none

      Anchors lifted: 2
      Mooring  Boat    From wind  Greatest upward pull  Cleared by
      A        Gannet      35 kn                 279 N  #1
      B        Fulmar      35 kn                 279 N  #2

      Conflicts: 1
      Moorings  Boats              Apart  Overlap  From wind  Cleared by
      A / B     Gannet / Fulmar  56.50 m  11.48 m      10 kn  nothing found

      Suggestions: 2
      #1  On A (Gannet), fit a new chain: 13.00 m at 14 kg/m.
      #2  On B (Fulmar), fit a new chain: 13.00 m at 14 kg/m.
      These clear 0 of 1 conflict and 2 of 2 lifted anchors. Each is safe to make with or without the others.

      """,
  )
}
