5 keys on 2 rows and 3 columns

Keys held  Combinations  Clean  Ambiguous
        1             5      5          0
        2            10     10          0
        3            10      6          4
        4             5      0          5
        5             1      0          1

Troubled: 1 of 1 listed combination (1 essential), weight 1 of 1

A+B+C (essential, weight 1)
  phantom D: row 1 -[C]- column 0 -[A]- row 0 -[B]- column 1

Make these swaps in order. You can stop after any of them.

1. Swap A (row 0, column 0) with E (row 1, column 2)
  fixes A+B+C (essential, weight 1)
  now troubled: 0 of 1 listed combination

The grid after these swaps:

row  E  B  --
row  C  D  A

Every listed combination is now clean.
