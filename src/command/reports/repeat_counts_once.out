6 keys on 2 rows and 3 columns

Keys held  Combinations  Clean  Ambiguous
        1             6      6          0
        2            15     15          0
        3            20      8         12
        4            15      0         15
        5             6      0          6

Troubled: 3 of 3 listed combinations (3 essential), weight 102 of 102

C+D+F (essential, weight 100)
  phantom A: row 0 -[C]- column 2 -[F]- row 1 -[D]- column 0

A+B+D (essential, weight 1)
  phantom E: row 1 -[D]- column 0 -[A]- row 0 -[B]- column 1

D+B+A (essential, weight 1)
  phantom E: row 1 -[D]- column 0 -[A]- row 0 -[B]- column 1

Make these swaps in order. You can stop after any of them.

1. Swap B (row 0, column 1) with C (row 0, column 2)
  fixes C+D+F (essential, weight 100)
  new phantom F in A+B+D (essential, weight 1)
  new phantom F in D+B+A (essential, weight 1)
  now troubled: 2 of 3 listed combinations (2 essential), weight 2 of 102

The grid after these swaps:

row  A  C  B
row  D  E  F

No single allowed swap improves on that.
  still troubled: A+B+D (essential, weight 1)
  still troubled: D+B+A (essential, weight 1)
