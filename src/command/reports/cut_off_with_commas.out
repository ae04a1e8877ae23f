5 keys on 3 rows and 3 columns

Keys held  Combinations  Clean  Ambiguous
        1             5      5          0
        2            10     10          0
        3            10      6          4
        4             5      0          5
        5             1      0          1

Troubled: 1 of 1 listed combination (0 essential), weight 2,000 of 2,000
Left out: 1 listed combination lighter than 1,000

A+B+C (shortcut, weight 2,000)
  phantom D: row 1 -[C]- column 0 -[A]- row 0 -[B]- column 1

Make these swaps in order. You can stop after any of them.

1. Swap A (row 0, column 0) with E (row 2, column 2)
  fixes A+B+C (shortcut, weight 2,000)
  now troubled: 0 of 1 listed combination

The grid after these swaps:

row  E   B   --
row  C   D   --
row  --  --  A

Every combination of weight 1,000 or more is now clean.
