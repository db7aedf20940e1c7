#!/bin/sh
# Mends plans of 400,000 segments, half of which need a feeder. They're shaped to be slow for a mend
# that looks again at all that it has added, or at all of a point's segments, for each section.
set -eu
size=200000

settings() { printf 'pour up +z\nmelt-out up %s\nratio 0.8\n' "$1"; }

# Checks the exit code, how many feeders, vents with openings, drains and joined vents are added, and
# the verdict.
mend() {
  code=0
  "$PROGRAM" --mend "$1" > out 2> err || code=$?
  added=$(for kind in feeder vent drain; do grep -c "^point $kind-" out || true; done | paste -s -d " " -)
  joined=$(grep -c '^rod vent-[0-9]* [^ ]* cup ' out || true)
  found="$code, $added $joined, $(tail -n 1 err)"
  [ "$found" = "$2" ] || { echo "$1: $found"; exit 1; }
  head -c "$(wc -c < "$1")" out | cmp - "$1"
}

# A level string of beads of many thicknesses. Each needs a feeder, and that needs a vent.
{ settings -z; awk -v n=$size 'BEGIN {
  print "point q0 0 0 500 cup"
  for (i = 1; i <= n; i++) {
    printf "point p%d %.1f 0 0\npoint q%d %.1f 1 0\n", i, i / 10, i, i / 10
    printf "rod r%d q%d p%d 1\n", i, i - 1, i
    printf "piece s%d p%d q%d %.3f\n", i, i, i, 10 + (i * 7919 % 200000) / 1000
  }
}'; } > beads
mend beads "0, 200000 200000 0 0, No trouble found."

# Four columns of beads, 1 mm apart, each hung from a hub far below. In a column, every feeder has to
# pass the points and feeders above it, and every vent the vents before it.
{ settings -z; awk -v n=$size 'BEGIN {
  print "point cup 9 9 10000 cup\npoint hub 9 9 -100000\nrod sprue cup hub 1"
  for (i = 0; i < n; i++) {
    printf "point p%d %d 0 %d\n", i, i % 4, int(i / 4) - 99000
    printf "point q%d %d 1 %d\n", i, i % 4, int(i / 4) - 99000
    printf "rod r%d hub q%d 1\npiece s%d p%d q%d 10\n", i, i, i, i, i
  }
}'; } > columns
mend columns "0, 200000 200000 0 0, No trouble found."

# The same, with every vent joined to the one cup.
{ cat columns; echo 'vents-to cup'; } > joined
mend joined "0, 200000 0 0 200000, No trouble found."

# A comb that's not attached, whose last tooth is a section. Metal from a vent at any tooth would get
# to that one, so none is joined, and a mend that searched again for each would be slow.
{ settings -z; awk -v n=$size 'BEGIN {
  print "vents-to cup\npoint cup 0 9 500 cup\npoint base 0 9 0\npiece post cup base 9"
  for (i = 1; i <= n; i++) {
    printf "point p%d %.1f 0 0\npoint q%d %.1f 0 5\n", i, i / 10, i, i / 10
    printf "%s s%d p%d q%d 1\n", i < n ? "rod" : "piece", i, i, i
    if (i > 1) printf "rod r%d p%d p%d 1\n", i, i - 1, i
  }
}'; } > comb
mend comb "1, 0 200000 0 0, 2 troubled spots found."

# Spikes that all hang from one hub, too near the cup for a feeder. The mold is melted out as it's
# poured, so each spike needs a drain.
{ settings +z; awk -v n=$size 'BEGIN {
  print "point cup 0 0 5 cup\npoint hub 0 0 0\nrod sprue cup hub 1"
  for (i = 1; i <= n; i++) {
    printf "point p%d %.1f 0 -1\npoint q%d %.1f 0 -2\n", i, i / 10, i, i / 10
    printf "piece s%d hub p%d 10\nrod r%d p%d q%d 1\n", i, i, i, i, i
  }
}'; } > spikes
mend spikes "1, 0 0 200000 0, 200,000 troubled spots found."
