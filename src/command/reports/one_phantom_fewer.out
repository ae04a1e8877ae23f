7 keys on 3 rows and 3 columns

Keys held  Combinations  Clean  Ambiguous
        1             7      7          0
        2            21     21          0
        3            35     23         12
        4            35      8         27
        5            21      0         21

Troubled: 2 of 2 listed combinations (1 essential), weight 10 of 10

A+B+X+C (essential, weight 9)
  phantom Power: row 1 -[C]- column 0 -[A]- row 0 -[B]- column 1
  phantom Y: row 1 -[C]- column 0 -[A]- row 0 -[X]- column 2

Power+Y+B (typing, weight 1)
  phantom X: row 0 -[B]- column 1 -[Power]- row 1 -[Y]- column 2

Make these changes in order. You can stop after any of them.

1. Move Power (row 1, column 1) to row 2, column 1
  fixes Power+Y+B (typing, weight 1)
  now troubled: 1 of 2 listed combinations (1 essential), weight 9 of 10

The grid after these changes:

row  A  B      X
row  C  --     Y
row  D  Power  --

The counts after these changes:

Keys held  Combinations  Clean  Ambiguous
        1             7      7          0
        2            21     21          0
        3            35     27          8
        4            35      9         26
        5            21      0         21

No single allowed swap or move improves on that.
  still troubled: A+B+X+C (essential, weight 9)
