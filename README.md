# Mooring Swing Planner

`swing` is a command for harbormasters. It shows which moored boats could touch each other, which anchors
would be lifted, and which lines are too short to reach the surface at high tide. To find out, it solves
the hanging shape of every mooring line in every wind at every tide that you name.

It also draws the swing circles, and suggests shorter lines or swaps that clear the conflicts. If you tell
it what chain you can buy, it says what to fit where an anchor lifts.

## Running it
These two commands build the program and run it on a sample harbor. Winds are in knots, and tides are in
meters above chart datum.

    stet release -o out/swing
    out/swing examples/cove.csv --winds 10,25,35 --tides 0,1.5,3

The report lists the swing circles, the short lines and the lifted anchors, and then ends like this:

    Conflicts: 5
    Moorings  Boats                     Apart  Overlap  From wind  Cleared by
    A1 / A2   Tern / Petrel           66.28 m   4.28 m      10 kn  #1
    A3 / A4   Dunlin / Albatross      67.48 m   7.93 m      10 kn  #2
    A4 / B4   Albatross / Puffin      64.20 m  12.82 m      10 kn  #2
    B2 / B3   Kittiwake / Shearwater  69.06 m   6.21 m      10 kn  #3
    B3 / B4   Shearwater / Puffin     72.00 m   1.09 m      25 kn  #3

    Suggestions: 3
    #1  On A2 (Petrel), shorten the rope from 8.00 m to 3.80 m.
    #2  Swap Albatross on A4 with Sandpiper on C3.
    #3  On B3 (Shearwater), shorten the rope from 9.00 m to 3.00 m.
    These clear 5 of 5 conflicts. Each is safe to make with or without the others.

`swing` exits with 0 if all is clear, 1 if it found a problem, 2 for bad input and 3 if output was lost.

## The harbor file
The harbor is a CSV file with a row for each mooring. To read it from standard input, write `-` in place
of its name. examples/cove.csv begins like this:

    mooring,x,y,depth,chain,chain_weight,rope,rope_weight,boat,length,beam,height,draft
    A1,0,0,3.2,20,11,4,0.03,Tern,8.2,2.8,1.3,1.3

Lengths are in meters, to at most two decimal places.

| Column | Holds |
|-|-|
| `mooring`, `boat` | Their names. No two moorings may have the same one. |
| `x`, `y` | The anchor's position, east and north of any origin, such as UTM's. |
| `depth` | The depth below chart datum, which is negative where the seabed dries. |
| `chain`, `rope` | Their lengths. Chain starts at the anchor, and rope ends at the surface. Either may be 0. |
| `chain_weight`, `rope_weight` | Kilograms per meter **in water**: about 0.87 of the dry weight for steel, 0.1 for nylon, and 0 for a rope that floats. |
| `length`, `beam`, `draft` | The boat's size. |
| `height` | The average height of its hull and cabin above the water. |

Other columns, such as notes, are ignored.

## Warnings and limits
Read these before you act on a report.
- **No safety margin is added.** There are no waves, gusts or currents, so test a stronger wind and a wider
  range of tides than you expect.
- **A swap doesn't check a mooring's rated load,** so check that yourself. Suggestion #2 above sends a
  19.5 m boat to a 4.3 m boat's mooring.
- **A line that's too short can hide conflicts,** since its boat is taken to lie over its anchor. If you
  replace that line with anything but its suggested refit, run again.
- **Don't fit a longer chain than the report names,** since more chain lets a boat swing farther. If the
  report warns you to cut one to length, have it cut.
- **A blocked refit may fit once the other suggestions are made,** so run again then.
- **A line with a mere trace of weight may gain a centimeter, and be slow to solve.** Write 0 for the
  weight of a rope that floats.
- **A file that's cut short in its last cell may be taken for a whole one.** A final `12.5` that has lost
  its `2.5` is read as 1.
- **Don't use ditto marks (`"`) in the file,** since a mooring's row can be hidden between two of them. A
  file is refused if any quoted cell holds both a line break and 12 or more commas, even in the header. The
  message names the line where that cell's row begins.
- **Several ditto marks can still hide a faulty row.** Where they put a row's commas and its line break in
  different cells, the file is only refused if that row has a cell for each column and reads as a mooring.
  Otherwise the row is taken for a note.
- **Don't write `--svg out | tee out`.** The program can't see through a pipe, so the report would be lost.
- **`--svg` takes no lock,** so it can't protect what another program writes to the same file while the
  drawing is being saved.

## Refits
A refit replaces a mooring's whole chain. `--chains` lists the weights of chain that you can buy, in kg/m
**in water**, and a refit is then tried for each lifted anchor or short line. With `--chains 4.5,7,14,20`,
the report above has these lines:

    Anchors lifted: 2
    Mooring  Boat    From wind  Greatest upward pull  Cleared by
    B1       Gannet      35 kn                 279 N  #3
    C1       Skua        10 kn        line too short  #5
    …
    #3  On B1 (Gannet), fit a new chain: 18.30 m at 7 kg/m.
    #4  On B3 (Shearwater), shorten the rope from 9.00 m to 3.00 m.
    #5  On C1 (Skua), fit a new chain: 15.30 m at 14 kg/m.
    These clear 5 of 5 conflicts and 2 of 2 lifted anchors. Each is safe to make with or without the others.

Each weight that's at least the present chain's is tried at the shortest length that holds. A chain fits
unless, in some condition, the boat would swing farther than it does now and could touch a neighbor.
The lightest that fits and could touch nobody is chosen, or else the heaviest that fits.

"blocked by B2" means that none fits, and B2 is in the way of the heaviest. "nothing found" means that no
listed weight is heavy enough, or that over 1000 m of chain would be needed.

`--whole-meters` rounds each new chain up to a whole meter, so that you can order it from the report. It
needs `--chains`. The refits are chosen just as above, and keep their weights and ropes. Cuts aren't
rounded.

    #3  On B1 (Gannet), fit a new chain: 19.00 m at 7 kg/m.
    #4  On B3 (Shearwater), shorten the rope from 9.00 m to 3.00 m.
    #5  On C1 (Skua), fit a new chain: 16.00 m at 14 kg/m.

A chain isn't rounded if that could make a new conflict or grow an overlap. The report then warns you:

    #1  On A (Gannet), fit a new chain: 18.30 m at 7 kg/m. Cut it to length: there's no room for 19.00 m.

A rounded chain may also leave a conflict that the shorter one would have cleared, so the cuts, the swaps
and what they clear may differ.

## Drawings
`--chart` draws the swing circles in the terminal, and `--svg` draws them in a file.

    out/swing examples/cove.csv --winds 10,25,35 --tides 0,1.5,3 --chart --svg /tmp/cove.svg

The chart puts `!` after a mooring that could touch a neighbor, and `^` after one whose anchor lifts. If
there's no room for some of those labels, it says so under its legend:

    No room to mark 7 of 9 moorings with ! or ^. The report lists them all.

`--svg` only replaces a file that's empty or begins with `<svg`, whoever drew it. It leaves any other as it
was, and exits with 2. It can also write a new file, a device or a pipe. `--svg out > out` is refused, since
the report would be lost. `--svg /dev/stdout` prints the drawing and then the report. Outlines vanish from
an SVG drawing that's hundreds of kilometers across.

## How it's solved
A line doesn't stretch, and lies on a flat seabed. A steady wind blows 30° off the bow, with a drag
coefficient of 1. A circle's radius is the line's reach plus the boat's length.

Each SIMD lane solves one boat in one condition by Newton's method, in about 30 ns. A line reaches
farther in more wind and less water, so only the few conditions that decide an answer are solved. If
a lane lands too near a rounding step, a slow, plain solver redoes it, and the other winds are solved too.
The answers are the same as from solving every condition. A weightless line is straight, so its reach is
worked out exactly, and takes no lane.

On four cores, 30,000 moorings in 1,886 conditions take about 55 ms and 11 MB, with both drawings.
Over half of that time goes to saving the 19 MB SVG. A file with blank lines between its rows, or with
unusual cells, takes some 40 ms longer to read. The search for swaps slows when thousands of boats want
the same partners, and took 19 s on 30,000 moorings that were laid out to cause that.

A new chain that comes within reach of a neighbor may have to be solved in every condition. With five
weights, and a sixth of those 30,000 anchors lifted, a run takes about half a second. `--whole-meters`
checks each rounded chain again, which can nearly double that.

## What's proved, and what's tested
The proofs are about the lists and suggestions that the program works out. **Reading your file and
options, and printing and drawing the answers, are only tested.** The proofs don't rule out a crash, and
only cover a suggestion that's followed exactly, so not a longer chain than it names.

"Could touch" and "would lift" go by a slow, plain solver in every condition, which means each wind that
you name at each tide that you name. A boat whose line is too short counts as lying over its anchor.

### Proved
These hold for all inputs.
- A line is listed as too short just if it's no longer than the water is deep at some tested tide.
- In any wind that pulls on it, the plain solver gives a slack, weightless line in water the reach of a
  straight one, rounded up to the next centimeter and no farther.
- No pair is listed twice. Its distance is rounded up to the next centimeter, and no farther.
- No suggestion leaves a line that it changes or reassigns too short. None moves a boat to a mooring
  that's shallower than its own, unless it floats there at every tested tide.
- No cut or refit leaves a line shorter than 5 m, or than twice the water at any tested tide.
- A refit keeps the rope and the boat, and no other suggestion makes a line longer.
- Rounding either leaves a new chain as it is, or lengthens it by less than a meter to a whole number of
  meters. Its weight stays the same.
- The harbor, the winds and the tides that are solved are just those that were read.
- Apart from printing to the standard streams, only the step that saves the drawing can change a file, and
  it's only given a path that has just passed `--svg`'s check. No ordinary file passes without a look at
  how it begins. That look and the saving themselves are only tested.
- Only suggestions that passed the safety checks are sent to be printed, and no two have the same number.

### Proved, given four facts
**These four facts about floating point are only tested.** They're stated in src/numerics.stet. The tests
try them on usual lines, extreme ones, and ones that are on the edge of a rounding step or a lift.
1. A SIMD lane gives the plain solver's reach. If it says that it's sure, no lighter wind gives more.
2. The quick formula for a lift agrees with the plain solver. If it says no, so do all lighter winds.
3. In more water, the plain solver's line reaches no farther, and a lifted anchor is still lifted.
4. A line that's been cut reaches no farther. This isn't checked for each condition as the program runs.

If the four facts are true, these hold for all inputs too.
- Every pair that could touch is listed, and no other pair is.
- An anchor is listed as lifted just if some condition would lift it.
- Whichever suggestions are followed, in any order, two boats can then touch in a condition only if the
  same two could before, on the same moorings and in that condition. Their overlap in it is no greater.
- No suggestion leaves a line that it changes or reassigns lifting its anchor in any condition. So a
  lifted anchor rests once its mooring's refit or swap is made, whichever others are made too.
- A conflict is gone once the changes that are said to clear it are made, whichever others are made
  too. With all of them made, the conflicts that are gone are just those that are counted as cleared.
- A harbor is found to be all clear just if no line is too short, no anchor would lift and no boats
  could touch.

Both lists hold with `--whole-meters` too, though it may lead to different cuts and swaps.

The searches for refits, cuts and swaps aren't proved. Each suggestion is solved and checked for safety
on every run, and one that fails is never offered. It's those checks that are proved to be enough.

The claims are in src/survey.stet and src/promises.stet, and on `main`, `svg_target.choose`, the report's
instructions, `catenary.solve`, `Chain.rounded_up` and `Plan.round_up_chains`. Their terms are defined in
src/rules.stet.

### Only tested
- The plain solver and the wind's pull are compared with textbook formulas, and with a line that's laid out
  link by link.
- The least radius, the overlap, the "From wind" and the size of an upward pull are checked against the
  plain program in src/plain, which solves every condition and tries every pair, chain, cut and partner. On
  generated harbors, the report and both drawings have to match its own byte for byte.
- Tests check that suggestions are found, that every conflict that cuts can clear is cleared, and that a cut
  is no deeper than it has to be. The search is greedy, so it may miss a better plan.
- They check that a refit gets the right one of the listed weights, at the shortest length, and that a
  blocked refit names the right mooring.
- They check that `--whole-meters` starts from the same refits, rounds every chain that there's room to
  round, and warns of every other.
- They cover reading the file and the options, and turning the answers into text, drawings and an exit code.
  One test reads the report as a harbormaster would, follows it, and has a slow model judge the result.
- They scatter quote marks among the notes to see that no row goes missing, and check that the chart counts
  every mark that it leaves out.
- They check that `--svg` refuses every file that isn't a drawing, and the file that the report is going to.
