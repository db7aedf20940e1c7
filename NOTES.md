# Notes

## Open questions about the spec
- **Is the pouring cup open air?** Taken as yes, so air may leave by a path that climbs to the cup.
  So a plan with no vent at all can pass. A foundry that never lets air out against the incoming
  metal would want no.
- **What is the ratio a ratio of?** Taken as the narrowest thickness on a path, over the thickness of
  the section that the path feeds. Exactly the ratio is enough. It has no default.
- **Which sections are "thick"?** Every segment of the piece is judged against its own thickness.
  Rods and reservoirs aren't judged, since they're cut off the casting.
- **What is a reservoir?** A segment that's declared as one, or that ends at a cup. Its own thickness
  is part of the path, since a thin reservoir freezes first too.
- **Does the cup itself feed a section that ends at it?** Taken as no, since a plan gives the cup no
  size. It matters only at a ratio above 1. At 1.2, a 20 mm section at the cup is flagged as its own
  neck, and no thickness cures that. Any 24 mm rod from the same cup does, even a dead end, and a
  22 mm one is blamed as the neck. With yes, such a section would never be flagged.
- **Does a reservoir's height or volume matter?** Taken as no, since the spec speaks only of
  narrowing. So a reservoir that's 48 mm thick and 1 mm long, and hangs below a 60 mm section, passes
  at a ratio of 0.8. A foundry may want it to stand above the section, or to hold a share of its metal.
- **May a feeding path run through a channel that stays empty?** The spec speaks only of narrowing.
  Taken as no, which flags more: a path or a reservoir counts only if it fills.
- **Should wax that's described twice be refused?** It is only if both segments have the same two
  ends. A bar that's listed whole, and again as two halves, is weighed twice with no warning.
- **Should the estimate leave out what stays empty?** Taken as no, which errs toward melting too
  much. A vent that stands far above the cup is weighed as if it were full.
- **The spec gives no rule for filling or draining.** Rules 2 and 3 below are the ones chosen.

## Rules that must always hold
1. Air is reported as trapped at a point exactly when every path from there to open air descends
   somewhere, in the pouring position.
2. Wax is reported as undrained at a point exactly when every path from there to an opening rises
   somewhere, in the melt-out position.
3. A part of the piece is reported as unfilled exactly when metal can't reach all of it without
   rising above the cup that it was poured into.
4. A section of the piece is flagged exactly when every path of metal from it to a reservoir narrows
   below the foundry's ratio.
5. Each segment's volume is counted once, however many paths run through it.
6. A plan with any trouble is never called sound, and a plan that can't be read gets no verdict.
7. The report names every troubled spot, once under each kind of trouble that it has, and counts them.
8. The neck that's blamed for a section is one that holds it back, whichever way round the segments
   are written.

## Other rules that a user would notice
- A level stretch neither descends nor rises, so air and wax both pass along it. Heights are compared
  exactly, with no tolerance.
- Rods and reservoirs are checked for trapped air and wax, just as the piece is.
- A rod may stay empty, as the top of a tall vent does. A declared reservoir has to fill.
- Every cup is poured, and metal stands at the highest cup that it can come from. A lower cup or vent
  that it reaches is reported as a spill, and the other checks go on as if that were mended.
- An unfilled part is measured from the cup whose metal gets to its lower end, or from the plan's
  highest cup if none does.
- A point that lies under several pockets' tops is named once, under the highest.
- The neck that's blamed is the thinnest segment on a section's best path, and of several that tie,
  the nearest to the reservoir. A section is its own neck only if it ends at a cup, and so is its own
  reservoir.
- One fault can be several troubled spots: a part that's not attached is unvented, undrained, unfilled
  and cut off.
- A plan is refused if it has two points with one name or in one place, two segments with one name or
  between the same points, a segment from a point to itself, a point that no segment ends at, or a
  setting twice. A point and a segment may share a name.
- Lines end in LF or CR LF. A comment with any other line break inside it is refused, since it could
  hide a statement.
- A refusal gives one mistake. An unknown or unused point, or a second segment between two points, is
  looked for only once every line has been read.
- Segments meet only at the points that they share, even if they cross or overlap in space.
- The estimate has every segment in full, to a thousandth of a cubic millimeter, whether or not it
  fills. Nothing is taken off for overlap at joints, or added for loss in the crucible.
