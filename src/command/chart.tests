// The chart that `--chart` prints above the report.
import server/scenarios
import ./helpers { example_rows, expect_report }

test "a line under the chart's legend counts the marks that there's no room for" with scenarios {
  expect_report(
    example_rows + "D1,1500,0,4,24,14,4,0.03,Auk,8,3,1.2,1",
    "--winds 10,25,35 --tides 0,1.5,3 --chart",
    """
            ⡴⠋⠉⠳⡀⢠C3⢳⡀
         ⣔⡆ ⢧C2⣠⠇⠘⢦⣀⡼⠁
      ⣠⠴⠤⣄⠖⠋⠲⡭⠛⠳⢤⣠⠤⢄
      ⢇  ⡸⣆⣀⣸B3!⢸⡇⣀⣀⡇
       ⡽⠛⠢⡞⠉⠉⢻⡶⠒⢽⠋⠉⠉⠱⡀                                                            ⡴⠒⠒⢄
       ⢇⣀⣠⢧⣀⣀⡼⣆⣀⣸A4!⡰⠃                                                            ⢧D1⡼
                 ⠈⠉⠉                                                               ⠈⠁
      ! could touch a neighbor, ^ anchor lifted. North is up, and a column is 19.9 m.
      No room to mark 7 of 9 moorings with ! or ^. The report lists them all.

      12 moorings in 9 conditions: winds 10,25,35 kn, tides 0.00,1.50,3.00 m

      Swing circles: 12
      Mooring  Boat        Least radius  Greatest radius
      A1       Tern             28.29 m          31.62 m
      A2       Petrel           36.62 m          38.94 m
      A3       Dunlin           26.30 m          30.60 m
      A4       Albatross        41.34 m          44.81 m
      B1       Gannet           31.70 m          33.99 m
      B2       Kittiwake        29.93 m          34.39 m
      B3       Shearwater       38.07 m          40.88 m
      B4       Puffin           27.91 m          32.21 m
      C1       Skua              5.50 m          11.39 m
      C2       Fulmar           35.79 m          40.51 m
      C3       Sandpiper        27.95 m          32.62 m
      D1       Auk              31.00 m          35.06 m

      Lines too short at high tide: 1
      Mooring  Boat    Line   Water
      C1       Skua  8.50 m  8.90 m

      Anchors lifted: 2
      Mooring  Boat    From wind  Greatest upward pull
      B1       Gannet      35 kn                 279 N
      C1       Skua        10 kn        line too short

      Conflicts: 5
      Moorings  Boats                     Apart  Overlap  From wind  Cleared by
      A1 / A2   Tern / Petrel           66.28 m   4.28 m      10 kn  #1
      A3 / A4   Dunlin / Albatross      67.48 m   7.93 m      10 kn  #2
      A4 / B4   Albatross / Puffin      64.20 m  12.82 m      10 kn  #2
      B2 / B3   Kittiwake / Shearwater  69.06 m   6.21 m      10 kn  #3
      B3 / B4   Shearwater / Puffin     72.00 m   1.09 m      25 kn  #3

      Suggestions: 3
      #1  On A2 (Petrel), shorten the rope from 8.00 m to 3.80 m.
      #2  Swap Albatross on A4 with Sandpiper on C3.
      #3  On B3 (Shearwater), shorten the rope from 9.00 m to 3.00 m.
      These clear 5 of 5 conflicts. Each is safe to make with or without the others.

      """,
  )
}

test "the chart doesn't count a missing label that has no mark" with scenarios {
  rows = """
    A,0,0,3.8,18,4.5,6,0.03,Gannet,10.4,3.4,1.6,1.7
    Pontoon,1000,0,4,24,14,4,0.03,Tern,8,3,1.2,1
    """
  expect_report(
    rows,
    "--winds 10,35 --tides 0,3 --chart",
    """
      ⣠⠞⠉⠙⠢⡀                                                                    ⢀⠖⠉⠉⠓⣄
      ⡇ A^ ⡇                                                                    ⢸    ⢸
      ⠘⠦⠤⠤⠞⠁                                                                    ⠈⠳⠤⠤⠔⠃
      ! could touch a neighbor, ^ anchor lifted. North is up, and a column is 13.4 m.

      2 moorings in 4 conditions: winds 10,35 kn, tides 0.00,3.00 m

      Swing circles: 2
      Mooring  Boat    Least radius  Greatest radius
      A        Gannet       31.70 m          33.99 m
      Pontoon  Tern         31.00 m          35.06 m

      Lines too short at high tide: none

      Anchors lifted: 1
      Mooring  Boat    From wind  Greatest upward pull
      A        Gannet      35 kn                 279 N

      Conflicts: none

      Suggestions: none

      """,
  )
}
