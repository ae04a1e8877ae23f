4 keys on 2 rows and 3 columns

Keys held  Combinations  Clean  Ambiguous
        1             4      4          0
        2             6      6          0
        3             4      0          4
        4             1      0          1
        5             0      0          0

Troubled: 1 of 1 listed combination (1 essential), weight 1 of 1

A+B+C (essential, weight 1)
  phantom D: row 1 -[C]- column 0 -[A]- row 0 -[B]- column 1

Make these changes in order. You can stop after any of them.

1. Move D (row 1, column 1) to row 0, column 2
  fixes A+B+C (essential, weight 1)
  now troubled: 0 of 1 listed combination

The grid after these changes:

row  A  B   D
row  C  --  --

The counts after these changes:

Keys held  Combinations  Clean  Ambiguous
        1             4      4          0
        2             6      6          0
        3             4      4          0
        4             1      1          0
        5             0      0          0

Every listed combination is now clean.
