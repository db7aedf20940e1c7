# Notes

## Open questions about the spec
None.

## Rules that must always hold
1. Air is reported as trapped at a point exactly when every path from there to open air descends
   somewhere, in the pouring position.
2. Wax is reported as undrained at a point exactly when every path from there to an opening rises
   somewhere, in the melt-out position.
3. A section of the piece is reported as unfilled exactly when metal can't reach both of its ends
   without rising above the cup that it was poured into, or its middle lies less than half its
   thickness below the metal there. Such a plan is never called sound.
4. A section of the piece is reported as cut off exactly when every path of metal from it to a
   reservoir narrows below the foundry's ratio.
5. Each segment's volume is counted once, however many paths run through it.
6. A plan with any trouble is never called sound, and a plan that can't be read gets no verdict.
7. The report names every troubled spot, once under each kind of trouble that it has, and counts them.
8. The neck that's blamed for a section lies on its thickest path to a reservoir that's high enough for
   it, and holds it back, whichever way round the segments are written.
9. A section of the piece is reported with too little head exactly when it has a reservoir in reach,
   and none of those ends at a cup or rises the section's thickness above it. Such a plan is never
   called sound.
10. A plan with no `reservoir` line never has too little head, so rule 9 changes nothing in its report.
11. A mended plan is the given plan plus new channels, and can always be read. A sound plan comes back
    unchanged.
12. A mended plan has no trapped air or undrained wax, and just the given plan's unfilled parts and
    spills. No section that was fed, with enough head, stops being so.
13. The mend exits with 0 only if the printed plan is sound.
14. A plan without `vents-to` gets no joined vent, and a valid `vents-to` changes nothing without `--mend`.
15. A joined vent ends at the cup that `vents-to` names, and adds no opening.
16. A mend with `vents-to` never leaves more openings than that of the same plan without it.

## Other rules that a user would notice
- The cup is open air, so air may leave by a path that climbs to it, and a plan with no vent can pass.
- The ratio is the narrowest thickness on a path, over the thickness of the section that the path
  feeds. Exactly the ratio is enough. It has no default.
- Every segment of the piece is judged against its own thickness. Rods and reservoirs aren't judged,
  since they're cut off the casting.
- A reservoir is a segment that's declared as one, or that ends at a cup. Its own thickness is part of
  the path, since a thin reservoir freezes first too. How much it holds isn't judged.
- A feeding path or a reservoir counts only if it fills.
- The cup doesn't itself feed a section that ends at it. At a ratio above 1, such a section is too
  thin to be its own reservoir, and needs another, such as a thicker rod from the same cup.
- A reservoir is in reach of a section if it's full, and neither it nor some full path to it, from
  either end of the section, narrows below the ratio. The path may run through other reservoirs.
- Head is measured from the section's top to the reservoir's, each the higher of its two points in the
  pouring position. Exactly the section's thickness is enough, in a tilted mold too.
- Sections with too little head are listed in the plan's order, right after those that are cut off, and
  no section is under both. Each line names the reservoir in reach whose top is highest, or the first
  in the plan of several that tie, and how much higher its top has to be.
- A level stretch neither descends nor rises, so air and wax both pass along it. Heights are compared
  exactly, with no tolerance.
- Rods and reservoirs are checked for trapped air and wax, just as the piece is.
- A rod may stay empty, as the top of a tall vent does. A declared reservoir has to fill.
- Every cup is poured, and metal stands at the highest cup that it can come from. A lower cup or vent
  that it reaches is reported as a spill, and the other checks go on as if that were mended.
- An unfilled part is measured from the cup whose metal gets to its lower end, or from the plan's
  highest cup if none does. If metal doesn't get to both ends, its line says nothing of its side.
- A point that lies under several pockets' tops is named once, under the highest.
- The neck that's blamed is the thinnest segment on a section's best path, and of several that tie,
  the nearest to the reservoir. A section is its own neck only if it ends at a cup, and so is its own
  reservoir. Of several paths that are equally thick, any may be taken.
- One fault can be several troubled spots: a part that's not attached is unvented, undrained, unfilled
  and cut off.
- A plan is refused if it has two points with one name or in one place, two segments with one name or
  between the same points, a segment from a point to itself, a point that no segment ends at, or a
  setting twice. A point and a segment may share a name.
- Lines end in LF or CR LF. A comment with any other line break inside it is refused, since it could
  hide a statement.
- A refusal gives one mistake. An unknown or unused point, or a second segment between two points, is
  looked for only once every line has been read.
- Segments meet only at the points that they share, even if they cross or overlap in space.
- The estimate has every segment in full, to a thousandth of a cubic millimeter, even a vent that stays
  empty. Nothing is taken off for overlap at joints, or added for loss in the crucible.
- Wax that's described twice is weighed twice, with no warning, as when a bar is listed whole and again
  as two halves.
- The lines that `--mend` adds end in LF, even if the plan's own end in CR LF.
- A feeder that wouldn't fill is left out before its numbers are looked at, so it never gets a mend
  refused. No other place or direction is tried for it.
- A feeder slants backwards if going forwards along the next axis would, by itself, descend. It slants
  even if a segment leaves its point in the slanted direction too. Vents and drains never slant.
- A feeder at a cup fills only if a higher cup's metal gets there. It then ends at a cup, and so gives
  enough head to every section that has it in reach.
- The mend exits with 3 if either the plan or its report couldn't be written.
- With `vents-to`, a new vent is joined unless that would break rule 12, or joining all that can be would
  break rule 16. So one is joined from a point that's level with the cup, or from one that got no metal,
  if all that then fills is rods and nothing spills. A vent that can't be joined to the named cup isn't
  tried at another.
- Joined vents and those with openings are numbered in one series. A joined vent takes up no place, and
  never gets a mend refused for a number that's too large.
- A joined vent is a reservoir, like any rod at a cup, but feeders are chosen before it's there. It can
  drain wax only through the cup, so a pocket that a vent's opening would have drained may get a drain.
