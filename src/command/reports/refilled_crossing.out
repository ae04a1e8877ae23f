8 keys on 3 rows and 3 columns

Keys held  Combinations  Clean  Ambiguous
        1             8      8          0
        2            28     28          0
        3            56     36         20
        4            70      9         61
        5            56      0         56

Troubled: 2 of 2 listed combinations (0 essential), weight 4 of 4

B+G+H (shortcut, weight 3)
  phantom A: row 0 -[B]- column 2 -[H]- row 2 -[G]- column 1

D+E+H (typing, weight 1)
  phantom G: row 2 -[H]- column 2 -[E]- row 1 -[D]- column 1

Make these changes in order. You can stop after any of them.

1. Move B (row 0, column 2) to row 0, column 0
  fixes B+G+H (shortcut, weight 3)
  now troubled: 1 of 2 listed combinations (0 essential), weight 1 of 4

2. Move E (row 1, column 2) to row 0, column 2
  fixes D+E+H (typing, weight 1)
  now troubled: 0 of 2 listed combinations

The grid after these changes:

row  B  A  E
row  C  D  --
row  F  G  H

The counts after these changes:

Keys held  Combinations  Clean  Ambiguous
        1             8      8          0
        2            28     28          0
        3            56     36         20
        4            70      9         61
        5            56      0         56

Every listed combination is now clean.
