# Mooring Swing Planner

`swing` solves the hanging shape of every mooring line in every wind at every tide that you name. It
draws the swing circles, lists the boats that could touch, the anchors that would be lifted and the
lines that are too short, and suggests shorter lines or swaps that clear the conflicts.

    stet release -o out/swing
    out/swing examples/cove.csv --winds 10,25,35 --tides 0,1.5,3 --chart --svg /tmp/cove.svg

`--chart` draws in the terminal, and `--svg` in a file. The report ends like this:

    Conflicts: 5
    Moorings  Boats                     Apart  Overlap  From wind  Cleared by
    A1 / A2   Tern / Petrel           66.28 m   4.28 m      10 kn  #1
    A3 / A4   Dunlin / Albatross      67.48 m   7.93 m      10 kn  #2
    A4 / B4   Albatross / Puffin      64.20 m  12.82 m      10 kn  #2
    B2 / B3   Kittiwake / Shearwater  69.06 m   6.21 m      10 kn  #3
    B3 / B4   Shearwater / Puffin     72.00 m   1.09 m      25 kn  #3

    Suggestions: 3
    #1  On A2 (Petrel), shorten the rope from 8.00 m to 3.80 m.
    #2  Swap Albatross on A4 with Sandpiper on C3.
    #3  On B3 (Shearwater), shorten the rope from 9.00 m to 3.00 m.
    These clear 5 of 5 conflicts. Each is safe to make with or without the others.

It exits with 0 if all is clear, 1 if it found a problem, 2 for bad input and 3 if output was lost.

## The harbor file
It's CSV, with a row for each mooring, or `-` for standard input. Lengths are in meters, to at most
two decimal places. Winds are in knots, and tides in meters above chart datum.

| Column | Holds |
|-|-|
| `mooring`, `boat` | Their names. No two moorings may have the same one. |
| `x`, `y` | The anchor's position, east and north of any origin, such as UTM's. |
| `depth` | The depth below chart datum, which is negative where the seabed dries. |
| `chain`, `rope` | Their lengths. Chain starts at the anchor, and rope ends at the surface. Either may be 0. |
| `chain_weight`, `rope_weight` | Kilograms per meter **in water**: about 0.87 of the dry weight for steel, 0.1 for nylon, and 0 for a rope that floats. |
| `length`, `beam`, `draft` | The boat's size. |
| `height` | The average height of its hull and cabin above the water. |

## The model
A line doesn't stretch, and lies on a flat seabed. A steady wind blows 30° off the bow, with a drag
coefficient of 1. A circle's radius is the line's reach plus the boat's length. There are no waves,
gusts or currents, and **no safety margin is added**, so test a stronger wind and a wider range of
tides than you expect.

Each SIMD lane solves one boat in one condition by Newton's method, in about 50 ns, or some 80 times
as fast as the plain solver. A lane that lands too near a rounding step is redone by the plain solver.
On four cores, 10,000 moorings in 99 conditions take 0.1 s, and 100,000 take 5 s.

## What's proved, and what's tested
These are proved for all inputs:
- A line is listed as too short just if it's no longer than the water is deep at some tested tide.
- Given the solved radii, every pair whose circles meet in some condition is listed once, and no other
  pair is.
- Given the solved radii, no choice among the suggestions lets two boats touch in a condition unless
  those same boats, on the same moorings, could touch in it before.
- No mooring that a suggestion changes is one that the solver marked as lifting its anchor afterward.

These are only tested:
- The radii and lifts themselves. The lanes are compared with the plain solver, and that with textbook
  formulas and with a line that's laid out link by link.
- That the conflicts and lifted anchors match a plain planner's, on generated harbors.
- That suggestions are found, clear the conflicts that they're listed beside, and don't ground a boat.
  The search is greedy, so it may miss a better plan.
- Reading the file, passing it to the proved parts, and turning their answers into text and drawings.
