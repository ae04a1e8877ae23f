8 keys on 3 rows and 3 columns

Keys held  Combinations  Clean  Ambiguous
        1             8      8          0
        2            28     28          0
        3            56     36         20
        4            70      9         61
        5            56      0         56

Troubled: 1 of 2 listed combinations (0 essential), weight 9 of 14

C+E+H (typing, weight 9)
  phantom F: row 2 -[H]- column 2 -[E]- row 1 -[C]- column 0

Make these changes in order. You can stop after any of them.

1. Move F (row 2, column 0) to row 0, column 1
  fixes C+E+H (typing, weight 9)
  breaks B+D+E (typing, weight 5)
  now troubled: 1 of 2 listed combinations (0 essential), weight 5 of 14

The grid after these changes:

row  A   F  B
row  C   D  E
row  --  G  H

The counts after these changes:

Keys held  Combinations  Clean  Ambiguous
        1             8      8          0
        2            28     28          0
        3            56     36         20
        4            70      9         61
        5            56      0         56

The search stopped at --max-swaps.
  still troubled: B+D+E (typing, weight 5)
