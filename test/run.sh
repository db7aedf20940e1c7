#!/bin/sh
# Runs the built program, $PROGRAM, on the plans in examples/.
set -eu
examples=$(dirname "$0")/../examples

# Runs the program, saves what it prints in the files out and err, and checks its exit code.
expect_exit() {
  expected=$1
  shift
  code=0
  "$PROGRAM" "$@" > out 2> err || code=$?
  [ "$code" = "$expected" ] || { echo "$*: exit code $code, not $expected: $(cat err)"; exit 1; }
}

expect_exit 1 "$examples/dancer.plan"
diff - out <<'REPORT'
Trapped air: in the pouring position, every path to open air descends
  at hand (in forearm), reaching back to elbow

Undrained wax: in the melt-out position, every path to an opening rises
  at hand (in forearm), reaching back to elbow

Cut off from molten metal: every path to a reservoir narrows below the ratio of 0.8
  torso (30 mm) needs 24 mm, but its best path narrows to 14 mm at leg

Metal needed, at 8.8 g/cm3
  piece      69.5 cm3  0.612 kg
  channels   37.2 cm3  0.327 kg
  total     106.7 cm3  0.939 kg

3 troubled spots found.
REPORT

expect_exit 0 --trace hand < "$examples/dancer-gated.plan"
grep -qxF '  venting   hand -(hand-vent)-> air-hole' out
grep -qxF 'No trouble found.' out

expect_exit 2 missing.plan
grep -qF 'no such file or folder' err
[ ! -s out ]

# A report that couldn't be written isn't taken for a verdict.
if [ -w /dev/full ]; then
  code=0
  "$PROGRAM" "$examples/dancer-gated.plan" > /dev/full 2> err || code=$?
  [ "$code" = 3 ]
  grep -qF 'the report is incomplete' err
fi

# The mended dancer is her plan and three channels, and its report is that of a check of it.
expect_exit 0 --mend "$examples/dancer.plan"
cat "$examples/dancer.plan" - > expected <<'ADDED'

# Added by castcheck --mend
point feeder-1 30 0 80
reservoir feeder-1 hip feeder-1 24
point vent-1 30 0 -70 vent
rod vent-1 feeder-1 vent-1 3
point vent-2 55 0 -70 vent
rod vent-2 hand vent-2 3
ADDED
cmp expected out
mv err report
grep -qF '1.129 kg' report
expect_exit 0 expected
cmp report out

# With vents-to, her vents are joined to the cup.
{ cat "$examples/dancer.plan"; echo 'vents-to mouth'; } > joined
expect_exit 0 --mend joined
cat joined - > expected <<'ADDED'

# Added by castcheck --mend
point feeder-1 30 0 80
reservoir feeder-1 hip feeder-1 24
rod vent-1 feeder-1 mouth 3
rod vent-2 hand mouth 3
ADDED
cmp expected out

# A mend that lost its plan or its report isn't taken for a verdict either.
if [ -w /dev/full ]; then
  code=0
  "$PROGRAM" --mend "$examples/dancer.plan" > /dev/full 2> err || code=$?
  [ "$code" = 3 ]
  grep -qF 'the mended plan is incomplete' err

  code=0
  "$PROGRAM" --mend "$examples/dancer.plan" > out 2> /dev/full || code=$?
  [ "$code" = 3 ]
fi
