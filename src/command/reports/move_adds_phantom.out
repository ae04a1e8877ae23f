8 keys on 3 rows and 3 columns

Keys held  Combinations  Clean  Ambiguous
        1             8      8          0
        2            28     28          0
        3            56     36         20
        4            70      9         61
        5            56      0         56

Troubled: 2 of 2 listed combinations (2 essential), weight 2 of 2

A+C+E+H (essential, weight 1)
  phantom F: row 2 -[H]- column 2 -[C]- row 0 -[A]- column 0

B+C+D (essential, weight 1)
  phantom E: row 1 -[D]- column 1 -[B]- row 0 -[C]- column 2

Make these changes in order. You can stop after any of them.

1. Move B (row 0, column 1) to row 1, column 0
  fixes B+C+D (essential, weight 1)
  new phantom B in A+C+E+H (essential, weight 1)
  now troubled: 1 of 2 listed combinations (1 essential), weight 1 of 2

The grid after these changes:

row  A  --  C
row  B  D   E
row  F  G   H

The counts after these changes:

Keys held  Combinations  Clean  Ambiguous
        1             8      8          0
        2            28     28          0
        3            56     36         20
        4            70      9         61
        5            56      0         56

No single allowed swap or move improves on that.
  still troubled: A+C+E+H (essential, weight 1)
