# Mooring Swing Planner

`swing` solves the hanging shape of every mooring line in every wind at every tide that you name. It
draws the swing circles, lists the boats that could touch, the anchors that would be lifted and the
lines that are too short, and suggests shorter lines or swaps that clear the conflicts.

    stet release -o out/swing
    out/swing examples/cove.csv --winds 10,25,35 --tides 0,1.5,3 --chart --svg /tmp/cove.svg

`--chart` draws in the terminal, and `--svg` in a file. The report ends like this:

    Conflicts: 5
    Moorings  Boats                     Apart  Overlap  From wind  Cleared by
    A1 / A2   Tern / Petrel           66.28 m   4.28 m      10 kn  #1
    A3 / A4   Dunlin / Albatross      67.48 m   7.93 m      10 kn  #2
    A4 / B4   Albatross / Puffin      64.20 m  12.82 m      10 kn  #2
    B2 / B3   Kittiwake / Shearwater  69.06 m   6.21 m      10 kn  #3
    B3 / B4   Shearwater / Puffin     72.00 m   1.09 m      25 kn  #3

    Suggestions: 3
    #1  On A2 (Petrel), shorten the rope from 8.00 m to 3.80 m.
    #2  Swap Albatross on A4 with Sandpiper on C3.
    #3  On B3 (Shearwater), shorten the rope from 9.00 m to 3.00 m.
    These clear 5 of 5 conflicts. Each is safe to make with or without the others.

It exits with 0 if all is clear, 1 if it found a problem, 2 for bad input and 3 if output was lost.

## The harbor file
It's CSV, with a row for each mooring, or `-` for standard input. Lengths are in meters, to at most
two decimal places. Winds are in knots, and tides in meters above chart datum.

| Column | Holds |
|-|-|
| `mooring`, `boat` | Their names. No two moorings may have the same one. |
| `x`, `y` | The anchor's position, east and north of any origin, such as UTM's. |
| `depth` | The depth below chart datum, which is negative where the seabed dries. |
| `chain`, `rope` | Their lengths. Chain starts at the anchor, and rope ends at the surface. Either may be 0. |
| `chain_weight`, `rope_weight` | Kilograms per meter **in water**: about 0.87 of the dry weight for steel, 0.1 for nylon, and 0 for a rope that floats. |
| `length`, `beam`, `draft` | The boat's size. |
| `height` | The average height of its hull and cabin above the water. |

## The model
A line doesn't stretch, and lies on a flat seabed. A steady wind blows 30° off the bow, with a drag
coefficient of 1. A circle's radius is the line's reach plus the boat's length. There are no waves,
gusts or currents, and **no safety margin is added**, so test a stronger wind and a wider range of
tides than you expect.

Each SIMD lane solves one boat in one condition by Newton's method, in about 30 ns. A line reaches
farther in more wind and less water, so only the few conditions that decide an answer are solved. If
a lane lands too near a rounding step, the plain solver redoes it, and the other winds are solved too.
The answers are the same as from solving every condition.

On four cores, 30,000 moorings in 1,886 conditions take about 55 ms and 10 MB, with both drawings.
Over half of that time goes to saving the 19 MB SVG. A file with blank lines between its rows, or with
unusual cells, takes some 40 ms longer to read.

## What's proved, and what's tested
These are proved for all inputs:
- A line is listed as too short just if it's no longer than the water is deep at some tested tide.
- No mooring that a suggestion changes is one that the solver marked as lifting its anchor afterward.
- Given the solved radii, cutting a line never widens its boat's greatest circle. This rule and the
  one above are checked for every suggestion, and one that breaks either is dropped.
- The distance between two anchors is rounded up to the next centimeter, and no farther.

These are only tested:
- That every pair that could touch is listed once, and no other pair is.
- That no choice among the suggestions makes a new conflict in any condition.
- The radii and lifts themselves. The lanes are compared with the plain solver, and that with textbook
  formulas and with a line that's laid out link by link.
- That the conditions which aren't solved would change nothing. On generated harbors, the report and
  both drawings are compared byte for byte with those of the plain program in src/plain, which solves
  every condition and tries every pair, cut and partner.
- That suggestions are found, clear the conflicts that they're listed beside, and don't ground a boat.
  The search is greedy, so it may miss a better plan.
- Reading the file, passing it to the proved parts, and turning their answers into text and drawings.
