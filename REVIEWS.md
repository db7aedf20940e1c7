# Reviews

## 2027-01-07, of commit 4d55ebb
**No bug was found.**

### What was tried
- 12,000 random plans, with several cups, loose parts, tilted molds, ties and names that the mend wants,
  against a separate model of README.md and NOTES.md. The spots, totals, exit codes and mended text all
  matched. About 2,200 got a joined vent. The model tried each such rod to see whether it does harm.
  `vents-to` never changed a check.
- Mending each of those again. Three got a further feeder, each since a new vent made a feeder slant that
  wouldn't have filled going straight up. That's within the rules.
- 3,000 plans with numbers at their limits. Each got a verdict or a refusal, and none a panic.
- Four shuffled plans of about 400,000 segments: 100,000 cups, a random tree, a level grid, and feeders
  all on one line. A check took up to 3 s, and a mend up to 8 s.
- Odd numbers, a byte-order mark, CR LF and CR, wrong `vents-to` lines, a plan given twice or cut short,
  links, pipes, a full disk, closed streams, and `--trace` at new points.

### For the owner to decide
Each of these follows the written rules, but could hurt a user. The first three add their lines to this
plan, and are run with `--mend`:

    pour up +z
    ratio 0.8
    point cup 0 0 100 cup
    point base 0 0 0
    rod sprue cup base 30
    vents-to cup

1. **A joined vent can be all that feeds a section.** Here the finger is cut off at its 2 mm gate, and
   has no room for a feeder. Without `vents-to` the mend says so, and exits with 1. With it, the 4 mm
   vent counts as a reservoir, and the answer is "No trouble found." Should a vent count as one?

       melt-out up -z
       vent-thickness 4
       point wrist 40 0 10
       point tip 40 0 98
       rod gate base wrist 2
       piece finger wrist tip 5

2. **`vents-to` can leave more openings, though the ticket wants as few as it can.** Without it, this
   gets one vent, which drains the wax too. With it, it gets a joined vent, a drain, and a vent with an
   opening for that drain: three rods and two openings. Six of the random plans gained openings as well.
   Should a vent keep its opening where that saves a drain?

       melt-out up -1 0 -2
       point hand 60 0 95
       piece arm base hand 8

3. **A new rod can lie inside other wax, with no warning.** `rod vent-1 toe cup 3` runs through `base`
   and up the whole middle of the sprue, and the answer is "No trouble found." Without `vents-to`, the
   vent does the same and opens 1 mm above the cup. README.md says that a rod may have to be bent, but
   the mend doesn't say which.

       melt-out up -z
       point knee 40 0 -60
       point toe 0 0 -20
       piece thigh base knee 10
       piece shin knee toe 10

4. **How much a reservoir holds isn't judged.** A sprue that's 48 mm thick and 1 mm long passes as the
   only supply of a section that's 60 mm thick and 199 mm long. That plan has no vent either, since the
   cup counts as open air.
5. **The estimate can be off with no warning.** A bar that's listed whole and as two halves weighs
   62.8 cm3 for 31.4. A vent that stands far above the cup is weighed as full. And a last line with no
   line ending is accepted, so `volume 140` that's cut short to `volume 14` gives a tenth of the metal.

The open question in NOTES.md still stands: a vent that can't be joined gets an opening, and nothing that's
printed says why.

## 2027-01-07, a second review, of commit 541da21
**No bug was found.** This one looked where the first didn't, and used a release build.

### What was tried
- 8,000 random plans of up to 60 points, with `--trace` at every point, against a separate model. Every
  path was a real one that keeps its rule. The rest of each line matched too: the distances, the
  thicknesses, the other points of a pocket, and the weights.
- The same plans, checked and mended by the program from before `vents-to` (commit bbf4d3a). It printed
  just the same. Each mend's report was also that of a check of the printed plan.
- The same plans turned and moved, which changed nothing, and with their lines shuffled, which changed no
  count and no mend's exit code. Swapping a segment's ends changed only which end of a level, unfilled
  one is named.
- Eight more mends of 400,000 segments, which took up to 8 s. They had long names, the names that the mend
  wants, coordinates on a power-of-two grid, a tilted mold, and feeders that are left out. A plan with
  400 MB of comments took 2 s.
- Names in other scripts, or that look like options or keywords; UTF-16 and Latin-1; wrong command lines;
  a terminal as input; slow and non-blocking pipes; signals while reading and writing; and a limit on the
  output's size. No run that was stopped, or lost output, exited with 0 or 1.

### For the owner to decide
The first review's five still stand. These follow the written rules too, but could hurt a user. The first
four add their lines to this plan:

    pour up +z
    melt-out up -z
    ratio 0.8
    point cup 0 0 200 cup
    point a 0 0 0
    point b 70 0 0
    piece lump a b 60

6. **A reservoir can feed over a hill that's higher than itself.** README.md says that nothing pushes
   metal uphill, but only the two tops are compared. Here the ball's metal would have to climb 130 mm
   above the ball's top. `--mend` adds two vents and no feeder, and says "No trouble found." Should a
   path that rises above its reservoir count?

       rod sprue cup a 20
       point crest 140 0 190
       point c 210 0 0
       point d 210 0 60
       rod up b crest 48
       rod down crest c 48
       reservoir ball c d 48

7. **A gate can be as thin as a hair.** With `rod sprue cup a 0.1`, as from a slip for 10, the check says
   that the lump is cut off. `--mend` adds a feeder and a vent and says "No trouble found", though about
   3 kg has to pass through 0.1 mm. Should there be a least thickness for filling?
8. **Heights are those of a segment's center line.** With `rod sprue cup a 48`, and `a` and `b` raised to
   199, the lump stands 29 mm above the cup. It isn't called unfilled: "No trouble found."
9. **The blamed neck and `--trace` can point to a reservoir that's too low.** Here the report blames
   `neck`. Thickening that to 48 only gets "ball is 70 mm too low", while thickening the sprue to 48
   cures the plan. And with the sprue at 48 and the other two at 50, `--trace b` says that the ball
   feeds the lump, though it's the sprue that lets the plan pass.

       rod sprue cup a 8
       point c 70 0 -10
       point d 70 0 -30
       rod neck b c 10
       reservoir ball c d 48

10. **Noise in the measurements becomes vents.** A level bar that's 30 mm thick and in 40 sections needs
    none. With every other point 0.001 mm higher, `--mend` adds 20. Should a rise that small count?
11. **`castcheck --mend my.plan > my.plan` loses the plan.** The shell empties the file first, and the
    program then says that it has no piece. There's no way to mend in place, and README.md doesn't warn.
