8 keys on 4 rows and 4 columns

Keys held  Combinations  Clean  Ambiguous
        1             8      8          0
        2            28     28          0
        3            56     48          8
        4            70     36         34
        5            56      0         56

Troubled: 2 of 2 listed combinations (1 essential), weight 70 of 70
Left out: 2 listed combinations lighter than 5

A+B+C (essential, weight 50)
  phantom D: row 1 -[C]- column 0 -[A]- row 0 -[B]- column 1

E+F+G (shortcut, weight 20)
  phantom H: row 3 -[G]- column 2 -[E]- row 2 -[F]- column 3

Make these changes in order. You can stop after any of them.

1. Move D (row 1, column 1) to row 0, column 2
  fixes A+B+C (essential, weight 50)
  now troubled: 1 of 2 listed combinations (0 essential), weight 20 of 70

The grid after these changes:

row  A   B   D   --
row  C   --  --  --
row  --  --  E   F
row  --  --  G   H

The counts after these changes:

Keys held  Combinations  Clean  Ambiguous
        1             8      8          0
        2            28     28          0
        3            56     52          4
        4            70     53         17
        5            56     28         28

The search stopped at --max-swaps.
  still troubled: E+F+G (shortcut, weight 20)
