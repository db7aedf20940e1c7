# Reviews

## 2027-01-07, of commit 4d55ebb
**No bug was found.**

### What was tried
- 12,000 random plans, with several cups, loose parts, tilted molds, ties and names that the mend wants,
  against a separate model of README.md and NOTES.md. The spots, totals, exit codes and mended text all
  matched. About 2,200 got a joined vent. The model tried each such rod to see whether it does harm.
  `vents-to` never changed a check.
- Mending each of those again. Three got a further feeder, each since a new vent made a feeder slant that
  wouldn't have filled going straight up. That's within the rules.
- 3,000 plans with numbers at their limits. Each got a verdict or a refusal, and none a panic.
- Four shuffled plans of about 400,000 segments: 100,000 cups, a random tree, a level grid, and feeders
  all on one line. A check took up to 3 s, and a mend up to 8 s.
- Odd numbers, a byte-order mark, CR LF and CR, wrong `vents-to` lines, a plan given twice or cut short,
  links, pipes, a full disk, closed streams, and `--trace` at new points.

### For the owner to decide
Each of these follows the written rules, but could hurt a user. The first three add their lines to this
plan, and are run with `--mend`:

    pour up +z
    ratio 0.8
    point cup 0 0 100 cup
    point base 0 0 0
    rod sprue cup base 30
    vents-to cup

1. **A joined vent can be all that feeds a section.** Here the finger is cut off at its 2 mm gate, and
   has no room for a feeder. Without `vents-to` the mend says so, and exits with 1. With it, the 4 mm
   vent counts as a reservoir, and the answer is "No trouble found." Should a vent count as one?

       melt-out up -z
       vent-thickness 4
       point wrist 40 0 10
       point tip 40 0 98
       rod gate base wrist 2
       piece finger wrist tip 5

2. **`vents-to` can leave more openings, though the ticket wants as few as it can.** Without it, this
   gets one vent, which drains the wax too. With it, it gets a joined vent, a drain, and a vent with an
   opening for that drain: three rods and two openings. Six of the random plans gained openings as well.
   Should a vent keep its opening where that saves a drain?

       melt-out up -1 0 -2
       point hand 60 0 95
       piece arm base hand 8

3. **A new rod can lie inside other wax, with no warning.** `rod vent-1 toe cup 3` runs through `base`
   and up the whole middle of the sprue, and the answer is "No trouble found." Without `vents-to`, the
   vent does the same and opens 1 mm above the cup. README.md says that a rod may have to be bent, but
   the mend doesn't say which.

       melt-out up -z
       point knee 40 0 -60
       point toe 0 0 -20
       piece thigh base knee 10
       piece shin knee toe 10

4. **How much a reservoir holds isn't judged.** A sprue that's 48 mm thick and 1 mm long passes as the
   only supply of a section that's 60 mm thick and 199 mm long. That plan has no vent either, since the
   cup counts as open air.
5. **The estimate can be off with no warning.** A bar that's listed whole and as two halves weighs
   62.8 cm3 for 31.4. A vent that stands far above the cup is weighed as full. And a last line with no
   line ending is accepted, so `volume 140` that's cut short to `volume 14` gives a tenth of the metal.

The open question in NOTES.md still stands: a vent that can't be joined gets an opening, and nothing that's
printed says why.
