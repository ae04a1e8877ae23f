6 keys on 2 rows and 3 columns

Keys held  Combinations  Clean  Ambiguous
        1             6      6          0
        2            15     15          0
        3            20      8         12
        4            15      0         15
        5             6      0          6

Troubled: 1 of 3 listed combinations (1 essential), weight 1 of 18,446,744,073,709,551,615

A+B+D (essential, weight 1)
  phantom E: row 1 -[D]- column 0 -[A]- row 0 -[B]- column 1

Make these swaps in order. You can stop after any of them.

1. Swap C (row 0, column 2) with D (row 1, column 0)
  fixes A+B+D (essential, weight 1)
  breaks A+B+C (shortcut, weight 9,223,372,036,854,775,807)
  breaks C+B+A (typing, weight 9,223,372,036,854,775,807)
  now troubled: 2 of 3 listed combinations (0 essential), weight 18,446,744,073,709,551,614 of 18,446,744,073,709,551,615

The grid after these swaps:

row  A  B  D
row  C  E  F

No single allowed swap improves on that.
  still troubled: A+B+C (shortcut, weight 9,223,372,036,854,775,807)
  still troubled: C+B+A (typing, weight 9,223,372,036,854,775,807)
