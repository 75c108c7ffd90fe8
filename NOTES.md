# Notes

## Open questions about the spec
- **Do neighbors lie the same way?** We assume not. Two boats "could touch" if their swing circles
  meet at the same wind speed and tide, whichever way each one points.
- **How much upward pull lifts an anchor?** The spec enters no anchor weights, so any at all counts.
- **Is a line that's exactly as long as the water is deep too short?** We say so, since it has no
  slack and any wind would lift its anchor.
- **What's a "new" conflict after a swap?** We take the strictest reading: any that isn't between the
  same two boats, on the same two moorings, in the same condition as before.

## Rules that must always hold
1. Every pair of boats that could touch is listed, once, and no other pair is. The list is the one
   that a plain solver gives.
2. Following a suggestion never gives me a new conflict in any tested condition, whichever of the
   other suggestions I follow or skip.
3. A suggestion never leaves a line that it changes or reassigns pulling upward on its anchor.
4. A line that's too short to reach the surface at high tide is always reported.
5. An anchor that would be lifted in any tested condition is reported.
6. A conflict that's said to be cleared really is gone once I've made those changes.
