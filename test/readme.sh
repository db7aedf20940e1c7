#!/bin/sh
# Runs the commands that README.md shows after a $, and checks that each prints what's shown under it.
set -eu
project=$(dirname "$0")/..
mkdir out
ln -s "$PROGRAM" out/castcheck
cp -R "$project/examples" examples

# An example runs from its first command to the end of its indented block. Blank lines at its end
# aren't part of it.
awk '
  /^    \$ / { is_example = 1 }
  /^[^ ]/ { is_example = 0; blanks = "" }
  is_example && /^$/ { blanks = blanks "\n" }
  is_example && /^    / { print blanks substr($0, 5); blanks = "" }
' "$project/README.md" > shown
grep -q '^\$ out/castcheck ' shown

# A plan with trouble exits with 1. The exit codes are checked in run.sh.
sed -n 's/^\$ //p' shown | while read -r command; do
  echo "\$ $command"
  sh -c "$command" < /dev/null 2>&1 || [ $? = 1 ]
done > printed
diff shown printed
