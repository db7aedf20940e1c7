# Casting Channel Checker

In lost-wax casting, wax rods that are attached to a model become the channels that let bronze in and air
out. `castcheck` checks those channels before the mold is made. It names each spot where air would be
trapped, wax wouldn't drain, metal wouldn't arrive or would run out, or a thick part would be starved of
metal as it freezes. It also estimates the metal needed, and can add the channels that are missing.

## A first plan and its report
A *plan* is a text file that describes the sculpture and its rods as straight segments between points.
This one is a small dancer, with one rod from her foot to the cup that the bronze is poured into:

    $ cat examples/dancer.plan
    # A dancer, measured as she stands, and sprued from under her foot.
    pour up -z       # poured upside down
    melt-out up +z   # melted out standing, so the wax runs out of the cup
    ratio 0.8

    #     name        x  y    z
    point mouth       0  0  -70 cup
    point foot        0  0    0
    point hip         0  0  110
    point shoulder    0  0  170
    point crown       0  0  200
    point elbow      35  0  140
    point hand       55  0  115

    #     name       from      to        thickness
    piece leg        foot      hip       14
    piece torso      hip       shoulder  30
    piece head       shoulder  crown     16
    piece upper-arm  shoulder  elbow     9
    piece forearm    elbow     hand      7
    rod   sprue      mouth     foot      26

Build the program with `stet release -o out/castcheck`, and give it the plan as a file or on standard
input:

    $ out/castcheck examples/dancer.plan
    Trapped air: in the pouring position, every path to open air descends
      at hand (in forearm), reaching back to elbow

    Undrained wax: in the melt-out position, every path to an opening rises
      at hand (in forearm), reaching back to elbow

    Cut off from molten metal: every path to a reservoir narrows below the ratio of 0.8
      torso (30 mm) needs 24 mm, but its best path narrows to 14 mm at leg

    Metal needed, at 8.8 g/cm3
      piece      69.5 cm3  0.612 kg
      channels   37.2 cm3  0.327 kg
      total     106.7 cm3  0.939 kg

    3 troubled spots found.

The dancer is poured upside down, so air collects in her hand. Her leg is thinner than her torso and
freezes first, which leaves the torso with no metal to draw on as it shrinks. The first point on a line of
trapped air or wax is where a vent or a drain should be attached. You can add those by hand, as in
examples/dancer-gated.plan, or have [`--mend`](#mending-a-plan) add them.

The program exits with 0 for no trouble, 1 for trouble, 2 if the plan or the command line can't be read,
and 3 if its output couldn't be written. Before you trust a pass, read [its limits](#limits), and
[what's proved](#whats-proved-and-whats-only-tested).

## Writing a plan
A plan has one statement on each line, in any order, and `#` starts a comment. Measure the model in
any position that's handy, in millimeters, and then say which way is up at each stage. Every plan has to
give `pour up`, `melt-out up` and `ratio`.

| Statement | Meaning |
|-|-|
| `point NAME X Y Z` | A place where segments end or meet. |
| `point NAME X Y Z cup` | The mouth of a pouring cup. There has to be at least one. |
| `point NAME X Y Z vent` | An opening that stays open during the pour. |
| `point NAME X Y Z drain` | An opening for wax, which is plugged before the pour. |
| `piece NAME POINT POINT THICKNESS` | A straight section of the sculpture. There has to be at least one. |
| `rod NAME POINT POINT THICKNESS` | A sprue, runner, gate or vent rod. |
| `reservoir NAME POINT POINT THICKNESS` | A feeder. Any segment that ends at a cup is one too. |
| `pour up -z` | Which way is up during the pour: an axis, or for a tilted mold a direction, as in `pour up 1 0 -2`. |
| `melt-out up +z` | The same, while the wax is melted out. |
| `ratio 0.8` | The foundry's ratio: a section needs a path to a reservoir that's at least this many times its own thickness. |
| `density 8.5` | The alloy's density in g/cm3. It's 8.8 if it's left out. |
| `vent-thickness 4.5` | How thick the vents and drains are that `--mend` adds. It's 3 if it's left out. |
| `vents-to mouth` | The cup that `--mend` joins its vents to, named by its point. If it's left out, each gets an opening. |

A segment's volume is that of a solid round bar. For a hollow or flat part, give the wall as the
thickness and add the volume in cm3, as in `piece skirt waist hem 5 volume 140`. Numbers have at most
three decimals, and are at most 100000 in size.

## What's checked
A *section* is a `piece` line, and a segment is *full* if metal gets to both of its ends. Heights are
those of the pouring position, except for wax. A plan is *sound* if it has none of these troubles:

- **Trapped air.** Every path from a point to a cup or a vent descends somewhere.
- **Undrained wax.** Every path from a point to an opening rises somewhere, in the melt-out position.
- **Unfilled.** Metal rises no higher than the cup that it was poured into. A section or a declared
  reservoir isn't full, or a section doesn't lie deep enough. A rod may stay empty.
- **Spills.** Metal gets to a vent or a cup that's lower than the cup that it came from.
- **Cut off.** Thinner segments freeze first, and every path from a section to a reservoir narrows below
  the ratio.
- **Too little head.** A section can draw on reservoirs, but none of them stands high enough to feed it.

### How deep a section has to lie
A section that's full is still unfilled if the point midway between its ends lies less than half its
thickness below the metal there. Exactly half is enough, in a tilted mold too. It's listed among the
unfilled parts, with how much lower it has to lie:

    Unfilled: metal rises no higher than the cup
      lump: its side is 29 mm above the cup

Rods and reservoirs aren't judged so. Such a section counts as full for every other check, and for
choosing what the mend adds.

### How high a reservoir has to stand
Once the sprue has frozen, nothing pushes metal uphill. So a section of the piece needs a reservoir in
reach that ends at a cup, or whose top is above the section's top by at least the section's thickness.
Exactly that much is enough, in a tilted mold too.

A reservoir is *in reach* if it's full, and neither it nor some full path to it narrows below the ratio.
The path may run through other reservoirs. A segment's *top* is the higher of its two points, in the
pouring position. A section with no reservoir in reach is cut off. One whose reservoirs are all too low
is listed with the highest of them, and how much higher its top has to be:

    Too little head: no reservoir in reach rises a section's thickness above it
      lump (60 mm): ball is 60 mm too low

A reservoir that ends at a cup or rises that far is *high enough*. A section that's cut off is listed with
its *neck*. That's the thinnest segment on its *best path*, which is its thickest to a reservoir that's
high enough for it. That path may run through lower reservoirs.

## Tracing the paths at a point
`--trace POINT` adds the filling, venting, draining and feeding paths at a point to the report. It can be
given more than once.

    $ out/castcheck --trace hip examples/dancer-gated.plan
    Paths at hip
      filling   mouth -(sprue)-> foot -(leg)-> hip
      venting   hip -(leg)-> foot -(sprue)-> mouth
      draining  hip -(leg)-> foot -(sprue)-> mouth
      feeding   from runner, at least 24 mm thick: bend -(hip-gate)-> hip

    Metal needed, at 8.8 g/cm3
      piece      69.5 cm3  0.612 kg
      channels  127.9 cm3  1.125 kg
      total     197.4 cm3  1.737 kg

    No trouble found.

The feeding path is the thickest from the point to a reservoir. Where sections end there, that reservoir
has to be high enough for the thickest of them, or the first in the plan of several that tie.

## Mending a plan
`--mend` prints the plan's text, byte for byte, followed by the channels that it lacks. The report goes
to standard error. It and the exit code are those of a check of the printed plan, and `--trace` can name
the new points.

**Send the mended plan to another file.** With `castcheck --mend my.plan > my.plan`, the shell empties
my.plan before castcheck can read it, and the plan is lost.

    $ out/castcheck --mend examples/dancer.plan > new.plan
    Metal needed, at 8.8 g/cm3
      piece      69.5 cm3  0.612 kg
      channels   58.7 cm3  0.517 kg
      total     128.3 cm3  1.129 kg

    No trouble found.
    $ tail -n 7 new.plan
    # Added by castcheck --mend
    point feeder-1 30 0 80
    reservoir feeder-1 hip feeder-1 24
    point vent-1 30 0 -70 vent
    rod vent-1 feeder-1 vent-1 3
    point vent-2 55 0 -70 vent
    rod vent-2 hand vent-2 3

Each kind is numbered from 1, skipping any name that a point or a segment has. They're added in this
order:

1. **Feeders.** The sections are taken thickest first, then highest top first, then in the plan's order.
   One that's cut off or has too little head, counting the feeders so far, gets a feeder at its top, or
   if it's level at the end that's written first. The feeder is the ratio times as thick as the section,
   rounded up to 0.001, and rises at least the section's thickness.
2. **Vents.** Each air pocket gets one, in the report's order, at the point that the report names. It
   rises at least as high as the highest cup, unless it's joined to a cup, as below.
3. **Drains.** So does each wax pocket that's then left. In the melt-out position, a drain descends at
   least as low as the given plan's lowest point.
4. **Vents again,** since a plugged drain can trap air.

Each runs in steps of 1 mm along the plan's axis that's nearest to its way, which is up in the pouring
position, or for a drain down in the melt-out position. Ties go to x, then y. It takes the fewest steps
that do its job and end where no point is yet, and a vent or a drain takes at least 10.

A feeder slants if a segment already leaves its point in exactly that direction, as the dancer's leg
does. Each step then also goes 1 mm along the next axis (y after x, z after y, x after z): forwards, or
backwards if forwards would descend.

### Running the vents back to the cup
With `vents-to` and the name of a cup's point, new vents are joined to that cup in place of getting
openings. Each is one straight rod, however short, and adds no point.

    $ (cat examples/dancer.plan; echo 'vents-to mouth') | out/castcheck --mend > new.plan
    Metal needed, at 8.8 g/cm3
      piece      69.5 cm3  0.612 kg
      channels   58.8 cm3  0.517 kg
      total     128.3 cm3  1.129 kg

    No trouble found.
    $ tail -n 5 new.plan
    # Added by castcheck --mend
    point feeder-1 30 0 80
    reservoir feeder-1 hip feeder-1 24
    rod vent-1 feeder-1 mouth 3
    rod vent-2 hand mouth 3

The check treats a joined vent like any other rod that ends at a cup, so metal runs down it too. A vent
still gets an opening of its own if joining it would:
- leave its air trapped, because its point is above the cup in the pouring position;
- make a cup or a vent spill, as by linking two cups whose metal stands at different levels; or
- fill a section or a declared reservoir that isn't full, which would then have nothing but a vent to
  fill through.

A vent's own opening can drain wax that a joined vent can't. If joining would leave more openings than
the mend without the setting, counting vents and drains, then no vent is joined, and just the lines of
that mend are added. On a tie, they're joined. If either of the two would need too large a number, the
answer is that of the joined one: its lines, or its refusal.

## Limits
"No trouble found" means that a plan keeps the rules above. A casting can still fail in ways that they
don't cover.

**The check** knows nothing of how fast metal flows or cools, beyond thinner sections freezing first.
- No channel is too thin to fill through. A sprue of 0.1 mm, written by mistake for 10, passes once the
  piece has a feeder.
- The cup counts as open air, so a plan with no vent can pass.
- How much a reservoir holds isn't judged. One that's thick enough and stands high enough passes, however
  short it is.
- Only the tops of a reservoir and a section are compared. So a reservoir can pass though its metal would
  have to climb over a hill that's higher than itself.
- Apart from how deep a section has to lie, all heights are those of center lines.
- Heights are compared with no tolerance, so noise in the measurements counts. In a level bar, a point
  that's 0.001 mm too high traps air, and `--mend` gives it a vent.

**The estimate** weighs each segment in full, and gives no warning when that's wrong.
- Segments that overlap in space are each counted, so a bar that's listed whole and again as two halves
  weighs double. A vent that stays empty is counted too. Nothing is added for loss in the crucible.
- A last line needs no line ending, so a file that was cut short can still be read. If `volume 140` is cut
  to `volume 14`, that segment gets a tenth of its metal.

**The mend** can only add channels.
- It can't cure unfilled parts or spills.
- A feeder that wouldn't fill is left out, and its section stays in trouble.
- It doesn't see what else is in a rod's way, so a new rod can lie inside other wax, and it doesn't say
  which. You may have to bend one around the model, keeping its rise or fall.
- A joined vent counts as a reservoir, like any rod at a cup. So it can be all that feeds a thin section,
  which would be cut off without `vents-to`.
- When a vent gets an opening in spite of `vents-to`, nothing that's printed says why.
- If a new number would be over 100000 in size, it says so, prints no plan and exits with 2, as it does
  for a plan or a command line that can't be read.
- It can't mend a file in place.

## What's proved, and what's only tested
The Stet compiler proves the following of the program's code, and a release isn't built without those
proofs. In short, the verdict follows the rules above, every troubled spot is named, and a mend leaves
no trapped air or undrained wax. The report's figures, the traced paths, the choice of feeders and the
shape of the new channels are only tested.

The proofs cover every plan, in any run that finishes. They take its points and settings as they were
read, such as which points are cups and which one `vents-to` names. Reading those is only tested.

**Reading.** A plan that's accepted has one segment for each `piece`, `rod` or `reservoir` line, with
the role, name, ends, thickness and volume that are written there, and has no others. No two segments
run between the same two places, and no two segments or two points have the same name.

**Checking.**
- A point is in an air pocket exactly when every path from it to a cup or a vent descends somewhere in
  the pouring position. It's in a wax pocket exactly when every path to an opening rises somewhere in
  the melt-out position.
- Air can rise from every point of a pocket to its top, and from there it can neither get higher nor
  leave the pocket. So each pocket needs a vent of its own, and one at its top is enough. The same
  goes for wax and drains.
- A section or a declared reservoir is unfilled exactly when one of its ends has no path from a cup
  that stays at or below that cup, or it's a section and no cup with such a path is half its thickness
  above its middle. A plan with such a section never passes.
- A cup or a vent spills exactly when it has such a path from a cup that's higher than it.
- A section is cut off exactly when it has no path of full segments to a full reservoir in which each
  of them, and the reservoir, is at least the ratio times the section's thickness.
- The neck that's blamed is just as thick as the section's thickest path to a reservoir that's high
  enough for it, and a path that thick leads to it. It's such a reservoir, or has a thicker path to one.
  It's never thick enough already, and is the section itself only if it ends at a cup. None is blamed
  exactly when no path of metal leads to a reservoir.
- A section has too little head exactly when it has a reservoir in reach, and none of those ends at a
  cup or rises the section's thickness above it. The one that's named is in reach, has the highest top
  of those, and is the first in the plan of any that tie.
- No section is both cut off and short of head. One that's neither has a reservoir in reach that ends
  at a cup or stands higher than it. A plan with no declared reservoir never has too little head.
- Nothing is listed twice under one kind of trouble. The count is the number of pockets, unfilled
  parts, spills, sections that are cut off and sections with too little head, so it's zero exactly when
  the plan has none of those.
- The metal's total has each segment's volume once, and the piece's has just the piece's segments.
- The search behind `--trace` finds a filling route for a point exactly when metal gets to it.

**Reporting.** What's printed has a line for each of those spots, under the heading of its kind, and
ends with their count. Each line starts with the spot's name, which for a pocket is its top. That of a
section that's cut off ends with its neck, and that of one with too little head names its reservoir.
Once the report is written, the exit code is 0 for a plan with no trouble and 1 for any other. A plan
that's refused exits with neither, and nothing is printed on standard output.

**Mending.**
- A mended plan has the given plan's points, segments and settings as they were, and adds no section
  and no cup. A sound plan is never too large to mend, and comes back byte for byte.
- It has no trapped air or undrained wax, and just the given plan's unfilled parts and spills. No
  section that was fed, with enough head, stops being so.
- A joined vent ends at the cup that `vents-to` names, and adds no opening. Without that setting, no
  vent is joined.
- A mend with the setting never leaves more openings than that of the same plan without it, where
  neither is refused.
- In the mend that joins vents, one is given an opening exactly when its point is above the cup, or the
  metal that would run down it from the cup would get to:
  - metal that stands at another level;
  - an empty vent whose opening is lower than the cup's metal; or
  - a part that isn't full, and whose ends are both low enough for it.
- What's printed starts with the given text. That it can be read, and reads as just the mended plan, is
  checked on every run before anything is printed, and the program would stop if it didn't.
- Once both are written, the report is that of the printed plan, and the exit code is 0 if that's sound
  and 1 if it isn't. A mend that's refused exits with neither, and prints no plan.

**The proofs stop there.** The rest of the check is only tested, by examples and on random plans, whose
whole report is compared with that of a slow model in src/model.tests. The tests check that:
- The command line and the file are read rightly, no comment hides a line, a valid plan is accepted, and
  any other is refused for the right reason.
- Each segment's own volume is right, and so are the weights and the table that shows them.
- The rest of each line is right: distances from the cup, how much too low a reservoir is, thicknesses,
  and the other points of a pocket. The report has no other lines.
- A point that lies under several tops goes to the right pocket.
- The best path needn't double back to take in the neck that's blamed, and the neck doesn't depend on
  which way round a segment is written.
- `vents-to` changes nothing in a check.
- The paths that `--trace` shows keep their rules.
- Each failure exits with the right one of 2 and 3.

The rest of the mend is only tested too, by examples and against a slow model in src/mend_model.tests.
The tests check that:
- The right sections get a feeder, and it cures them.
- Each pocket gets just one vent or drain, at the point that the report names, and no others are added.
- Each channel has the right name, thickness, direction and length, and they come in the right order.
- No vent gets an opening needlessly: joining it really would have left air trapped, changed what fills
  or spills, or left more openings. In the last case, the lines are those of a mend without `vents-to`.
- The new lines are laid out as shown, and a mend is refused only for a number that's too large.

Tests on plans of up to 400,000 segments show that the checks and the mend finish, and without overflow.
Overflow is checked at run time, and would stop the program rather than give a wrong verdict.

`stet prove` runs the proofs, and `stet test --scripts` runs the tests, including the commands on this page.
