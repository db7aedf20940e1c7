#!/bin/sh
# Plans have no size limit, so these are far larger than any real one, and shaped to be slow for a
# search that recurses, or that starts again for each section.
set -eu
size=200000

settings() { printf 'pour up +z\nmelt-out up -z\nratio 0.8\npoint p0 0 0 200 cup\n'; }

check() {
  code=0
  "$PROGRAM" --trace "p$size" "$1" > out || code=$?
  [ "$code" = "$2" ] && [ "$(tail -n 1 out)" = "$3" ] || { echo "$1: $code, $(tail -n 1 out)"; exit 1; }
}

# One long level bar, behind a neck that's too thin for every section of it.
{ settings; awk -v n=$size 'BEGIN {
  for (i = 1; i <= n; i++) {
    printf "point p%d %.1f 0 0\n", i, i / 10
    printf "piece s%d p%d p%d %.3f\n", i, i - 1, i, i == 1 ? 1 : 10 + i / 1000
  }
}'; } > chain
check chain 1 "199,999 troubled spots found."

# The same, just under its cup, so each of those sections is unfilled as well.
sed 's/ 200 cup$/ 1 cup/' chain > shallow
check shallow 1 "399,998 troubled spots found."
grep -qxF "  s$size: its side is 104 mm above the cup" out

# Spikes that all rise from one hub, so each holds both air and wax.
{ settings; awk -v n=$size 'BEGIN {
  print "point hub 0 0 -1\nrod sprue p0 hub 20"
  for (i = 1; i <= n; i++) printf "point p%d %.1f 0 0\npiece s%d hub p%d 5\n", i, i / 10, i, i
}'; } > star
check star 1 "400,000 troubled spots found."

# A level lattice with a great many paths, of many different widths.
{ settings; awk -v n=$size 'BEGIN {
  for (i = 1; i <= n; i++) {
    printf "point p%d %d %d 0\n", i, i % 500, i / 500
    printf "piece a%d p%d p%d %.3f\n", i, i - 1, i, 9 + (i * 7919 % 1000) / 1000
    if (i > 500) printf "rod b%d p%d p%d %.3f\n", i, i - 500, i, 1 + (i * 613 % 20000) / 1000
  }
}'; } > lattice
check lattice 0 "No trouble found."

# A stair of cups, each below the one before, which would be slow if each flooded all those below it.
{ settings; awk -v n=$size 'BEGIN {
  for (i = 1; i <= n; i++) printf "point p%d 0 0 %.1f cup\npiece s%d p%d p%d 5\n", i, -i / 10, i, i - 1, i
}'; } > stair
check stair 1 "200,000 troubled spots found."

# A level bar that thickens from 50 mm to 250, with a reservoir at a different height on each section.
# Every section reaches the last, which is 200 mm high, and so is too low for a quarter of them.
# Each reservoir traps air and wax as well.
{ settings; awk -v n=$size 'BEGIN {
  print "point q0 0 0 -400\nrod sprue p0 q0 1"
  for (i = 1; i <= n; i++) {
    printf "point q%d %.1f 0 -400\n", i, i / 10
    printf "point p%d %.1f 0 %.3f\n", i, i / 10, i / 1000 - 400
    printf "piece s%d q%d q%d %.3f\n", i, i - 1, i, 50 + i / 1000
    printf "reservoir r%d q%d p%d %.3f\n", i, i, i, 200 + (i * 7919 % 200000) / 1000
  }
}'; } > feeders
check feeders 1 "450,000 troubled spots found."
[ "$(grep -c ": r$size is .* too low$" out)" = 50000 ]
grep -qxF "  s$size (250 mm): r$size is 50 mm too low" out

# Such a bar from 50 mm to 150, whose reservoirs are all too thin, and thinner as they get higher.
# So each section has a best path of its own, past all the reservoirs that are too low for it.
{ settings; awk -v n=$size 'BEGIN {
  print "point q0 0 0 -400\nrod sprue p0 q0 1"
  for (i = 1; i <= n; i++) {
    printf "point q%d %.1f 0 -400\n", i, i / 10
    printf "point p%d %.1f 0 %.3f\n", i, i / 10, i / 1000 - 400
    printf "piece s%d q%d q%d %.3f\n", i, i - 1, i, 50 + int(i / 2) / 1000
    printf "reservoir r%d q%d p%d %.3f\n", i, i, i, 35 - int(i / 10) / 1000
  }
}'; } > necks
check necks 1 "600,000 troubled spots found."
grep -qxF "  s1 (50 mm) needs 40 mm, but its best path narrows to 30 mm at r50000" out
grep -qxF "  s$size (150 mm) needs 120 mm, but its best path narrows to 20 mm at r150000" out
