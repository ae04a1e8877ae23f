6 keys on 2 rows and 3 columns

Keys held  Combinations  Clean  Ambiguous
        1             6      6          0
        2            15     15          0
        3            20      8         12
        4            15      0         15
        5             6      0          6

Troubled: 3 of 3 listed combinations (3 essential), weight 220 of 220

C+D+F (essential, weight 100)
  phantom A: row 0 -[C]- column 2 -[F]- row 1 -[D]- column 0

A+B+D (essential, weight 60)
  phantom E: row 1 -[D]- column 0 -[A]- row 0 -[B]- column 1

A+B+D (essential, weight 60)
  phantom E: row 1 -[D]- column 0 -[A]- row 0 -[B]- column 1

Make these swaps in order. You can stop after any of them.

1. Swap A (row 0, column 0) with C (row 0, column 2)
  fixes A+B+D (essential, weight 60)
  fixes A+B+D (essential, weight 60)
  now troubled: 1 of 3 listed combinations (1 essential), weight 100 of 220

The grid after these swaps:

row  C  B  A
row  D  E  F

No single allowed swap improves on that.
  still troubled: C+D+F (essential, weight 100)
