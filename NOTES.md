# Notes

## Rules that must always hold
1. Air is reported as trapped at a point exactly when every path from there to open air descends
   somewhere, in the pouring position.
2. Wax is reported as undrained at a point exactly when every path from there to an opening rises
   somewhere, in the melt-out position.
3. A section of the piece is reported as unfilled exactly when metal can't reach both of its ends
   without rising above the cup that it was poured into, or its middle lies less than half its
   thickness below the metal there.
4. A section of the piece is reported as cut off exactly when every path of metal from it to a
   reservoir narrows below the foundry's ratio.
5. The neck that's blamed for a section lies on its thickest path to a reservoir that's high enough for
   it, and holds it back, whichever way round the segments are written.
6. A section of the piece is reported with too little head exactly when it has a reservoir in reach,
   and none of those ends at a cup or rises the section's thickness above it.
7. The report names every troubled spot, once under each kind of trouble that it has, and counts them.
8. A plan with any trouble is never called sound, so a mend exits with 0 only if the printed plan is
   sound. A plan that can't be read gets no verdict.
9. Each segment's volume is counted once, however many paths run through it.
10. A mended plan is the given plan plus new channels, and can always be read. A sound plan comes back
    unchanged.
11. A mended plan has no trapped air or undrained wax, and just the given plan's unfilled parts and
    spills. No section that was fed, with enough head, stops being so.
12. A valid `vents-to` changes nothing without `--mend`, and a plan without it gets no joined vent. A
    joined vent ends at the cup that it names and adds no opening, and a mend with the setting never
    leaves more openings than that of the same plan without it.

## Other rules that a user would notice
### Reading a plan
- A plan is refused if it has two points with one name or in one place, two segments with one name or
  between the same points, a segment from a point to itself, a point that no segment ends at, or a
  setting twice. A point and a segment may share a name.
- Lines end in LF or CR LF. A comment with any other line break inside it is refused, since it could
  hide a statement.
- A refusal gives one mistake. An unknown or unused point, or a second segment between two points, is
  looked for only once every line has been read.
- Segments meet only at the points that they share, even if they cross or overlap in space.

### Checking
- A level stretch neither descends nor rises, so air and wax both pass along it.
- Rods and reservoirs are checked for trapped air and wax, just as the piece is. They're never cut off
  or short of head, since they aren't part of the finished casting.
- Every cup is poured, and metal stands at the highest cup that it can come from. After a spill, the
  other checks go on as if that were mended.
- A section can draw metal through either of its ends.
- The cup doesn't itself feed a section that ends at it. At a ratio above 1, such a section is too
  thin to be its own reservoir, and needs another, such as a thicker rod from the same cup.

### The report
- One fault can be several troubled spots: a part that's not attached is unvented, undrained, unfilled
  and cut off.
- A point that lies under several pockets' tops is named once, under the highest.
- An unfilled part is measured from the cup whose metal gets to its lower end, or from the plan's
  highest cup if none does. If metal doesn't get to both ends, its line says nothing of its side.
- Of several equally thin segments on a section's best path, the neck that's blamed is the nearest to the
  reservoir. Of several paths that are equally thick, any may be the best.
- Sections with too little head are listed in the plan's order, right after those that are cut off.
- The estimate adds up the segments' volumes to a thousandth of a cubic millimeter.

### Mending
- The lines that `--mend` adds end in LF, even if the plan's own end in CR LF.
- A feeder that wouldn't fill is left out before its numbers are looked at, so it never gets a mend
  refused. No other place or direction is tried for it.
- A feeder slants backwards if going forwards along the next axis would, by itself, descend. It slants
  even if a segment leaves its point in the slanted direction too. Vents and drains never slant.
- A feeder at a cup fills only if a higher cup's metal gets there. It then ends at a cup, and so gives
  enough head to every section that has it in reach.
- A vent that can't be joined to the named cup isn't tried at another.
- Joined vents and those with openings are numbered in one series. A joined vent takes up no place, and
  never gets a mend refused for a number that's too large.
- Feeders are chosen before any vent is joined, so no joined vent counts as a reservoir for that choice.
