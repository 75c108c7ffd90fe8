# Reviews

## 2027-01-07, at b178404
**No bug was found in the program.**

### What was tried
- 9,000 random harbors against a separate model, which uses the textbook formulas in every condition.
  Most had `--chains`, and about half `--whole-meters`. Radii, short lines, lifts, conflicts, refits,
  blockers and rounding all matched. Following all or some of the printed suggestions broke no rule.
  On 3,000 of them, the swap partners and the depth of each cut were checked too.
- 24,000 harbors at the limits of every number, with rounded refits and both drawings. None panicked or
  hung, and every SVG was well formed.
- Large harbors in 1,886 conditions, with five weights and `--whole-meters`. Five layouts of 30,000
  moorings took 0.2 to 5.3 s, the slowest being crowded with every anchor lifted. A million took 29 s.
- Odd files: a byte-order mark, mixed line endings, the same file twice, a row inside a quoted note,
  unusual numbers and names, a slow pipe, a mistake on line 20,000, and the program's own output.
- `--svg` to the harbor's file, to links, a folder, a pipe and a full device. Bad and repeated options.

### For the owner to decide
Each case has these columns, and `--winds 10,35 --tides 0,3`. "Gannet" stands for this row.

    mooring,x,y,depth,chain,chain_weight,rope,rope_weight,boat,length,beam,height,draft
    A,0,0,3.8,18,4.5,6,0.03,Gannet,10.4,3.4,1.6,1.7

1. **Should the report warn of a chain that mustn't be rounded up?** Take Gannet and
   `B,69.5,0,4,24,14,4,0.03,Tern,8,3,1.2,1`, with `--chains 7 --whole-meters`. It says to fit 18.30 m,
   and gives no reason. Someone who fits the 19 m that they paid for gets a new conflict, with an overlap
   of 0.46 m. Only README.md warns of that. It's the open question in NOTES.md, and came up for 3% of the
   random harbors' refits.
2. **Should a chain be rounded if that leaves a conflict with no remedy?** Take Gannet and
   `B,56.5,0,3.8,18,4.5,6,0.03,Fulmar,10.4,3.4,1.6,1.7`, with `--chains 14`. Two chains of 12.20 m clear
   their conflict. With `--whole-meters`, both are 13.00 m and the conflict reads "nothing found", with no
   hint that cutting 80 cm off each would clear it.
3. **Should ditto marks be able to hide a mooring?** Add a `notes` column, and use just these rows:

       A,0,0,4,24,14,4,0.03,Tern,8,3,1.2,1,"
       B,20,0,5.9,3,14,2,0.03,Auk,5.5,2.1,0.8,0.5,"

   By CSV's rules, B's row is A's note. So it reports "1 mooring" and exits with 0, though B's line is
   too short. A spreadsheet would escape the marks, so it takes a file that's typed by hand.
4. **Should `--svg` replace a picture that it didn't draw?** A file that held `<svg>my logo</svg>` was
   replaced without warning, as the rule about the first four bytes allows.

These gaps are already in README.md, and can still hurt:
- **A short line hides conflicts.** `A,0,0,5.9,3,14,2,0.03,Skua,5.5,2.1,0.8,0.5` and a twin 30 m away
  have none. With `--chains 14`, A gets 15.80 m and the twin is "blocked by A". If both get that chain,
  they overlap by 11.62 m.
- **A refit has no margin.** Gannet's 18.30 m at 7 kg/m holds at 35 kn, and lifts at 36 kn.
- **A swap ignores rated load.** examples/cove.csv sends a 19.5 m boat to a 4.3 m boat's mooring.
- **`--svg out | tee out`** left no report in `out`, and exited with 1.

### What README.md called proved
- It said that rounding "changes no other kind of suggestion". That's only proved of the rounding step,
  and cuts and swaps are chosen afterward. With Gannet, `B,63.5,0,4,24,14,4,0.03,Tern,8,3,1.2,1` and
  `--chains 14`, `--whole-meters` adds a cut of 40 cm to B's rope.
- The next item had lost its first words, and so read as part of that one.

Both are corrected. The other items match their claims.

## 2027-01-07, at 32e38ee
**One bug was found.** It loses a file, but takes an unlikely command. None was found in the planning.

### The bug: `--svg` replaces a register through a link, if an output stream has it open for reading
    cp examples/cove.csv north.csv
    ln -s north.csv link
    swing examples/cove.csv -w 10 -t 0 --svg link 2< north.csv

- **The right answer** is to leave north.csv as it was, and exit with 2 or 3. Rule 8 in NOTES.md says that
  `--svg` never replaces anything but a drawing, and its rule about a link to a stream says that "nothing
  is replaced". Without the redirection the command exits with 2, and with `/dev/stderr` in place of
  `link` it exits with 3. Both of those keep the file.
- **The program** replaced north.csv with the drawing, printed the report and exited with 1, as usual.
  With `1< north.csv` it replaced the file too, and then exited with 3, because of the report.

### What was tried
- 173 harbors of 200 to 2,100 moorings, many at a block's or a page's edge, against a separate model of
  the whole planner. They had rivers, far-apart coves, tied distances, drying moorings and floating rope,
  in files with shuffled columns, quoted and padded cells, and names that aren't ASCII. Each table row and
  suggestion was compared, apart from the size of an upward pull, and so were the SVG's colors. 172
  matched, with 23,512 cuts, 13,051 refits and 683 swaps, 207 of those over 10 km. In the other, one
  radius was 1 cm greater, as in question 1 below.
- 19 layouts of 30,000 moorings in 1,886 conditions, such as one line, one ship among yachts, one stray
  position and 2,000 anchors on one spot. With five weights and `--whole-meters`, they took at most
  3.5 s, apart from the one in question 1.
- `--svg` with closed and shared streams, hard, dangling and looping links, four runs at once, a limit on
  file size, and signals while it runs. No failed or stopped run left a stray file behind.
- One, two and four cores, and a reader that stalls for 70 s. The output was the same.
- examples/cove.csv cut short at every byte, bare CRs, UTF-16, ragged rows, and invisible characters and
  markup in names. None panicked.

### For the owner to decide
The rows have the same columns as in the review above.

1. **Should a reach that's an exact number of centimeters be able to gain one?** Take
   `A,0,0,7,0,0,25,0,Tern,8,3,1.2,1` and a twin 64.01 m away, with `--tides 0`. A floating rope of 25 m in
   7 m of water reaches just 24 m, so the radius is 32.00 m, as it says with `--winds 25`. With
   `--winds 35` it says 32.01 m, and lists a conflict. That errs on the safe side, and rule 1 goes by the
   plain solver. Such lines are slow too: 30,000 of them took 43 s with the options above, against 0.9 s
   in 7.01 m of water.
2. **Should a last row with no line ending get a warning?** A file that's cut short in its last cell is
   accepted. Move `depth` to the last column, and take `A,0,0,12,30,2,0.03,Tern,8,3,1.2,1,12.5`, with
   `--winds 10,35 --tides 0,3`. The line is too short, but without the final `2.5` it exits with 0.
3. **Should the chart say when it has left marks out?** A label that's left out takes its `!` and `^` with
   it. Add `D1,1500,0,4,24,14,4,0.03,Auk,8,3,1.2,1` to README.md's example, and the chart marks just two
   of the seven boats in conflict, and neither lifted anchor. The report under it is complete.
4. **Should `--svg` replace a saved report?** `--svg /dev/stdout > out` saves a drawing and a report. A
   later `--svg out` replaces both, since the file begins with `<svg`.
