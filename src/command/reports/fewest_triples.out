6 keys on 3 rows and 3 columns

Keys held  Combinations  Clean  Ambiguous
        1             6      6          0
        2            15     15          0
        3            20     16          4
        4            15      6          9
        5             6      0          6

Troubled: 1 of 1 listed combination (0 essential), weight 3 of 3

B+E+F (typing, weight 3)
  phantom A: row 0 -[B]- column 1 -[F]- row 2 -[E]- column 0

Make these changes in order. You can stop after any of them.

1. Move A (row 0, column 0) to row 1, column 2
  fixes B+E+F (typing, weight 3)
  now troubled: 0 of 1 listed combination

The grid after these changes:

row  --  B   C
row  D   --  A
row  E   F   --

The counts after these changes:

Keys held  Combinations  Clean  Ambiguous
        1             6      6          0
        2            15     15          0
        3            20     20          0
        4            15     15          0
        5             6      0          6

Every listed combination is now clean.
