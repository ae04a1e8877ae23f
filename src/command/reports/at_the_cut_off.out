7 keys on 3 rows and 3 columns

Keys held  Combinations  Clean  Ambiguous
        1             7      7          0
        2            21     21          0
        3            35     27          8
        4            35      9         26
        5            21      0         21

Troubled: 1 of 1 listed combination (0 essential), weight 10 of 10
Left out: 2 listed combinations lighter than 10

A+B+D (shortcut, weight 10)
  phantom E: row 1 -[D]- column 0 -[A]- row 0 -[B]- column 1

Make these swaps in order. You can stop after any of them.

1. Swap A (row 0, column 0) with C (row 0, column 2)
  fixes A+B+D (shortcut, weight 10)
  now troubled: 0 of 1 listed combination

The grid after these swaps:

row  C   B  A
row  D   E  --
row  --  F  G

Every combination of weight 10 or more is now clean.
