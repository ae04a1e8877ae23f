#!/bin/sh
# Runs the built program, $PROGRAM, on keyboards of a real size.
set -eu

expect_line() {
  tr -s ' ' < out | grep -qF -- "$1" || { echo "expected '$1' in: $(cat out)"; exit 1; }
}

laptop=$(dirname "$0")/../examples/laptop.txt
"$PROGRAM" "$laptop" > out
expect_line ' 5 32,801,517 '  # 85 choose 5
expect_line 'phantom S: row 3 -[A]- column 1 -[Q]- row 2 -[W]- column 2'
expect_line 'Every listed combination is now clean.'

# Checks that the counts after the moves in out are the ones that its new grid has when it's given.
expect_new_counts() {
  sed -n '/^The counts after these changes:$/,$p' out | sed -n 3,8p > new_counts
  grep '^row ' out | "$PROGRAM" | sed -n 3,8p | diff new_counts -
}

# This takes under half a second. The second time, S and F can't leave their row.
{ cat "$laptop"; echo 'reach 3 * S F'; } > limited
for description in "$laptop" limited; do
  timeout 10 "$PROGRAM" --moves "$description" > out || { echo "--moves failed or took 10 s"; exit 1; }
  expect_line '1. Move'
  expect_line 'Every listed combination is now clean.'
  expect_new_counts
done
grep '^row ' out | sed -n 4p | grep -w S | grep -qw F

# A full grid of 8 by 18, with 300 scattered combinations of three to five keys.
awk 'BEGIN {
  for (row = 0; row < 8; row++) {
    line = "row"
    for (column = 0; column < 18; column++) line = line " k" (row * 18 + column)
    print line
  }
}' > grid
awk 'BEGIN {
  print "pin k0 k1 k2"
  for (n = 0; n < 300; n++) {
    line = (n % 20 ? "typing " : "essential ") (1 + n * 7 % 100)
    for (key = 0; key < 3 + n % 3; key++) line = line " k" ((n * 31 + key * key * (1 + n % 37)) % 139)
    print line
  }
}' > list
cat grid list | "$PROGRAM" > out

# On a full grid, a combination is clean unless one of its keys shares both its row and its column
# with others. These counts were worked out from that.
expect_line ' 3 487,344 470,208 17,136'
expect_line ' 4 17,178,876 15,152,544 2,026,332'
expect_line ' 5 481,008,528 362,581,632 118,426,896'

# Given the new grid, the program finds the trouble that it said was left, and no more swaps.
expect_line 'row k0 k1 k2 '
left=$(sed -n 's/^  now troubled: //p' out | tail -n 1)
grep '^row ' out > new_grid
cat new_grid list | "$PROGRAM" > out
expect_line "Troubled: $left"
if grep '^1\. Swap' out; then exit 1; fi

# The same, with two spare columns to move to.
sed 's/$/ -- --/' grid | cat - list | "$PROGRAM" --moves > out
expect_line 'row k0 k1 k2 '
expect_new_counts
left=$(sed -n 's/^  now troubled: //p' out | tail -n 1)
grep '^row ' out | cat - list | "$PROGRAM" --moves > again
mv again out
expect_line "Troubled: $left"
if grep '^1\. ' out; then exit 1; fi

# Wires that have no key add nothing to the counts, and next to nothing to the time. This grid has
# 2 rows of 40 keys, among 1,000 rows and 1,000 columns.
awk 'BEGIN {
  for (row = 0; row < 1000; row++) {
    printf "row"
    for (column = 0; column < 1000; column++) {
      printf " %s", (row % 500 == 7 && column % 25 == 3 ? "k" row "_" column : "--")
    }
    print ""
  }
}' > sparse
timeout 30 "$PROGRAM" sparse > out || { echo "the sparse grid failed or took 30 s"; exit 1; }
expect_line '80 keys on 1,000 rows and 1,000 columns'
expect_line ' 3 82,160 79,040 3,120'  # Each of the 780 rectangles has four ambiguous triples.
