5 keys on 2 rows and 3 columns

Keys held  Combinations  Clean  Ambiguous
        1             5      5          0
        2            10     10          0
        3            10      6          4
        4             5      0          5
        5             1      0          1

Troubled: 1 of 1 listed combination (0 essential), weight 1 of 1

1 + KP+ + Ctrl (shortcut, weight 1)
  phantom #: row 1 -[1]- column 1 -[KP+]- row 0 -[Ctrl]- column 0

Make these swaps in order. You can stop after any of them.

1. Swap KP+ (row 0, column 1) with Q (row 1, column 2)
  fixes 1 + KP+ + Ctrl (shortcut, weight 1)
  now troubled: 0 of 1 listed combination

The grid after these swaps:

row  Ctrl  Q  --
row  #     1  KP+

Every listed combination is now clean.
