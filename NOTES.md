# Notes

## Rules that must always hold
1. Every pair of boats that could touch is listed, once, and no other pair is. The list is the one
   that a plain solver gives.
2. Following a suggestion never gives me a new conflict, or makes an overlap grow, in any tested
   condition, whichever of the other suggestions I follow or skip. That includes refits.
3. A suggestion never leaves a line that it changes or reassigns too short, or pulling upward on its
   anchor.
4. A line that's too short to reach the surface at high tide is always reported.
5. An anchor that would be lifted in any tested condition is reported.
6. A conflict or a lifted anchor that's said to be cleared really is gone once I've made those changes,
   whichever others I make.
7. No suggested cut or refit leaves a line, chain and rope together, shorter than 5 m, or than twice the
   water at the highest tested tide.
8. `--svg` never replaces a file that holds anything but a drawing, however it's reached.
9. A run that exits with 0 or 1 hasn't lost its report to its own drawing. That doesn't cover a report
   that another program saves, as in `--svg out | tee out`.
10. Rounding a new chain to whole meters never makes it shorter, and adds less than a meter to it.
11. Every mooring's row in my file is either in the report, or the file is refused. That has one limit.
    Where several ditto marks put a row's commas and its line break in different cells, the file is only
    refused if that row has a cell for each column and reads as a mooring. Otherwise it's taken for a note.

## Other rules that a user would notice
### Findings
- Two boats could touch if their swing circles overlap, or just meet, at the same wind speed and tide,
  whichever way each one points.
- Any upward pull lifts an anchor, and one whose line is too short is also listed as lifted.
- Radii are rounded up to a centimeter, and upward pulls to a newton.
- A line is weightless if each of its parts has no weight or no length. Any other is solved as a curve.
- Where a mooring has dried, its boat is taken to lie at the line's full length.
- "From wind" is the lightest tested wind that causes the problem, at any tested tide.

### Suggestions
- A mooring is in at most one suggestion. Refits are settled and rounded first. Swaps and cuts are for the
  conflicts that remain with those chains fitted, and "Cleared by" goes by them too.
- Lines are cut in steps of 10 cm, rope first, and only to clear a conflict. The cut is shared between both
  lines if need be. A line that already lifts its anchor isn't cut. Only a refit makes a line heavier.
- A cut may leave exactly the least length of rule 7. A line that's already that short, or shorter,
  isn't cut. Its length alone isn't a finding, and doesn't stop a swap.
- A swap is only tried for a conflict that shorter lines can't clear. Lines stay with their moorings,
  and the nearest partner that works is chosen. Both boats then have to be clear of everybody, with and
  without any other suggestion. So swaps are rare in a crowded harbor, and a conflict may be left as
  "nothing found".
- Refits are tried in the file's order. Each weight gets the shortest chain, in steps of 10 cm up to 1000 m,
  that keeps rules 3 and 7, which may be shorter than the old one. A weight that has none is skipped. If the
  present chain has no length, every listed weight is tried.
- A boat can be in the way of a chain even if the two could touch before, and one with an earlier refit
  counts both with and without it. But whether a chain could touch nobody goes by the harbor as it stands,
  with no suggestion made.
- Chains are rounded in the file's order. Every other boat counts both with and without its refit, as
  rounded so far.
- With `--chains`, a lifted anchor is "Cleared by" its mooring's refit or swap. Failing that, "blocked by"
  names the file's first mooring that was in the way when its turn came. The closing line counts conflicts
  and lifted anchors, even if one is 0 of 0.

### The file and the options
- Every mooring has a boat, and a file with no moorings is refused.
- Columns may be in any order and either case. One that's needed can't be there twice.
- A quoted cell with a line break and 12 commas is named before any other mistake, if the file is good CSV
  up to the end of its row. A carriage return by itself counts as a line break there.
- Numbers far beyond any harbor's are refused: lines, depths, tides and drafts over 1,000 m, weights
  over 1,000 kg/m, boats over 500 m, positions over 10,000 km, and winds over 200 kn or between 0 and
  0.1 kn.
- `--chains` lists weights in any order, and repeats are ignored. Each is above 0, to two decimal places at
  most, though zeros may follow those.
- An option that takes a value is refused if it's given twice. All of the winds go in one list, and so
  do the tides and the chains.

### Drawings
- `--svg` refuses the harbor's own file in words of its own, whether it's named or redirected with `<`. Any
  other is judged after the harbor has been read, just before the drawing is saved. It refuses one that
  begins with `<?xml`, one that can't be read, even if it's empty, and a path that can't be looked at.
- A symbolic link to the file that standard output or standard error is going to counts as that stream,
  as /dev/stdout does. The drawing is written to the stream, and nothing is replaced or refused. If the
  stream only has the file open for reading, and it holds anything but a drawing, it's left as it was and
  the run exits with 3.
- The drawings show the harbor as it stands. The SVG adds a green ring for the swing after each
  suggestion, refits included.
- The terminal chart is at most 80 columns by 60 rows. It leaves out a label that doesn't fit its circle,
  or that would run into an earlier mooring's. The line under its legend counts each mooring once.
