# Notes

## Rules that must always hold
1. Every pair of boats that could touch is listed, once, and no other pair is. The list is the one
   that a plain solver gives.
2. Following a suggestion never gives me a new conflict, or makes an overlap grow, in any tested
   condition, whichever of the other suggestions I follow or skip. That includes refits.
3. A suggestion never leaves a line that it changes or reassigns too short, or pulling upward on its
   anchor.
4. A line that's too short to reach the surface at high tide is always reported.
5. An anchor that would be lifted in any tested condition is reported.
6. A conflict or a lifted anchor that's said to be cleared really is gone once I've made those changes,
   whichever others I make.
7. No suggested cut or refit leaves a line, chain and rope together, shorter than 5 m, or than twice the
   water at the highest tested tide.
8. `--svg` never replaces a file that holds anything but a drawing, however it's reached.
9. A run that exits with 0 or 1 hasn't lost its report to its own drawing. That doesn't cover a report
   that another program saves, as in `--svg out | tee out`.
10. Rounding a new chain to whole meters never makes it shorter, and adds less than a meter to it.
11. Every mooring's row in my file is either in the report, or the file is refused. That has one limit.
    Where several ditto marks put a row's commas and its line break in different cells, the file is only
    refused if that row has a cell for each column and reads as a mooring. Otherwise it's taken for a note.

## Other rules that a user would notice
- Two boats could touch if their swing circles meet at the same wind speed and tide, whichever way each
  one points.
- Any upward pull lifts an anchor.
- A line that's exactly as long as the water is deep is too short.
- A conflict is new unless it's between the same two boats, on the same two moorings, in the same
  condition as before.
- Radii and distances are rounded up to a centimeter, and upward pulls to a newton. Circles that just
  meet are a conflict.
- A line whose parts all have no weight or no length reaches equally far in every wind above 0 at a given
  tide, and an exact centimeter isn't rounded up. Any weight at all, however small, is solved as a curve.
- Where a line is too short, its boat is taken to lie over its anchor, and the anchor is also listed
  as lifted. Where a mooring has dried, its boat is taken to lie at the line's full length.
- "From wind" is the lightest tested wind that causes the problem, at any tested tide.
- Lines are cut in steps of 10 cm, rope first, by no more than is needed, and only to clear a conflict.
  A line that already lifts its anchor isn't cut. Only a refit makes a line longer or heavier.
- A cut may leave exactly the least length of rule 7. A line that's already that short, or shorter,
  isn't cut. Its length alone isn't a finding, and doesn't stop a swap.
- A conflict that cuts can clear is cleared, by sharing the cut between both lines if need be.
- A swap is only tried for a conflict that shorter lines can't clear. Lines stay with their moorings,
  and the nearest partner that works is chosen.
- After a swap, both boats have to be clear of everybody, without help from any other suggestion. So
  swaps are rare in a crowded harbor, and a conflict may be left as "nothing found".
- A boat is only moved to a mooring where it floats at every tested tide, or that's at least as deep as
  its own. A swap doesn't check a mooring's rated load.
- `--chains` lists weights in any order, and repeats are ignored. Each is above 0 and at most 1000, to
  two decimal places at most, though zeros may follow those. Without it, no refit is tried.
- A refit is tried for each lifted anchor, short lines included, in the file's order. It replaces the
  whole chain, and keeps the rope and the boat.
- It tries each listed weight that's at least the present chain's, or all of them if that has no length.
  Each gets the shortest chain, in steps of 10 cm up to 1000 m, that keeps rules 3 and 7, which may be
  shorter than the old one. A weight that has none is skipped.
- Another boat is in the way of a chain if, in some tested condition, the new radius is greater than the
  old one and the two could then touch, even if they could before. A boat with an earlier refit counts
  both with and without it. A chain fits if nobody is in the way.
- The refit is the lightest chain that fits and could touch no boat as the harbor stands, with no
  suggestion made. Failing that, it's the heaviest that fits.
- `--whole-meters` needs `--chains`. All of the refits are chosen as they are without it. Then, in the
  file's order, each one's chain is rounded up to a whole meter if it still fits, counting every other
  boat both with and without its refit, as rounded so far. The weight and the rope stay. Cuts aren't
  rounded. A chain that no longer fits keeps its length and weight, and its refit ends with a warning that
  names the next whole meter.
- A chain is rounded even if it then leaves a conflict that it would have cleared. Swaps, cuts and
  "Cleared by" go by the rounded chains.
- Refits are settled first. Swaps and cuts are for the conflicts that remain with the refits made, and a
  swapped boat has to be clear of a refitted one both with and without its refit.
- With `--chains`, a lifted anchor is "Cleared by" its mooring's refit or swap. Failing that, it's
  "blocked by" the file's first mooring that was in the way of its heaviest chain when its turn came, or
  "nothing found" if no weight had a chain. The closing line counts conflicts and lifted anchors, even
  if one is 0 of 0.
- A mooring is in at most one suggestion. Every mooring has a boat, and a file with none is refused.
- Columns may be in any order and either case, and others are ignored. One that's needed can't be there
  twice.
- A quoted cell that may hide a row is named before any other mistake, if the file is good CSV up to the
  end of its row. A carriage return by itself counts as a line break there.
- Numbers far beyond any harbor's are refused: lines, depths, tides and drafts over 1,000 m, weights
  over 1,000 kg/m, boats over 500 m, positions over 10,000 km, and winds over 200 kn or between 0 and
  0.1 kn.
- An option that takes a value is refused if it's given twice. All of the winds go in one list, and so
  do the tides and the chains.
- To `--svg`, a drawing is a file whose first four bytes are `<svg`, so one that begins with `<?xml`
  is refused. So is a file that can't be read, even an empty one, and a path that can't be looked at.
- The harbor's own file is refused in words of its own, whether it's named or redirected with `<`. Any
  other is judged after the harbor has been read, just before the drawing is saved.
- A symbolic link to the file that standard output or standard error is going to counts as that stream,
  as /dev/stdout does. The drawing is written to the stream, and nothing is replaced or refused. If the
  stream only has the file open for reading, and it holds anything but a drawing, it's left as it was and
  the run exits with 3.
- The drawings show the harbor as it stands. The SVG adds a green ring for the swing after each
  suggestion, refits included.
- The terminal chart is at most 80 columns by 60 rows. It leaves out a label that doesn't fit its circle,
  or that would run into an earlier mooring's. If any of those has a `!` or a `^`, a line under the legend
  counts them, each mooring once.
