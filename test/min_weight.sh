#!/bin/sh
# Runs the built program, $PROGRAM, with --min-weight on the laptop and 912 more letter triples.
set -eu

awk 'function letter(at) { return substr("ABCDEFGHIJKLMNOPQRSTUVWXYZ", at % 26 + 1, 1) }
BEGIN {
  for (n = 0; n < 912; n++) {
    second = n + 1 + int(n / 26) % 12
    print "typing", int(1000 / (n + 1)), letter(n), letter(second), letter(second + 1 + n % 11)
  }
}' | cat "$(dirname "$0")/../examples/laptop.txt" - > long_tail

# No light line is essential, so the report is the same as with them deleted, apart from two lines.
awk '!($1 == "typing" && $2 < 10)' long_tail | "$PROGRAM" --moves | grep -v '^Every ' > by_hand
"$PROGRAM" --moves --min-weight 10 long_tail > unprotected
grep -qx 'Left out: 820 listed combinations lighter than 10' unprotected
grep -v -e '^Left out: ' -e '^Every ' unprotected | diff by_hand -

# Now some of the light lines are essential.
grep -v '^row ' long_tail | sed 's/^typing \([3-9]\) /essential \1 /' > list

# Lists the essential shortcuts that are troubled on the grid in a description or a report.
troubled_essentials() {
  grep '^row ' "$1" | cat - list | "$PROGRAM" --max-swaps 0 | grep '^  still.*(essential' | sort
}

# The steps above would break one of them. The ones that are suggested now break none.
troubled_essentials long_tail > before
troubled_essentials unprotected | comm -13 before - | grep -q .
grep '^row ' long_tail | cat - list | "$PROGRAM" --moves --min-weight 10 > protected
grep -q '^1\. ' protected
if troubled_essentials protected | comm -13 before - | grep .; then exit 1; fi
