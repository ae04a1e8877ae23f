10 keys on 3 rows and 4 columns

Keys held  Combinations  Clean  Ambiguous
        1            10     10          0
        2            45     45          0
        3           120     92         28
        4           210     71        139
        5           252     12        240

Troubled: 2 of 4 listed combinations (1 essential), weight 140 of 250
Left out: 1 listed combination lighter than 20

Ctrl+Alt+Del (essential, weight 100)
  phantom Shift: row 1 -[Del]- column 1 -[Alt]- row 0 -[Ctrl]- column 0

Ctrl+Shift+T (shortcut, weight 40)
  phantom Esc: row 0 -[Ctrl]- column 0 -[Shift]- row 1 -[T]- column 2

Make these swaps in order. You can stop after any of them.

1. Swap Alt (row 0, column 1) with H (row 1, column 3)
  fixes Ctrl+Alt+Del (essential, weight 100)
  now troubled: 1 of 4 listed combinations (0 essential), weight 40 of 250

2. Swap T (row 1, column 2) with E (row 2, column 2)
  fixes Ctrl+Shift+T (shortcut, weight 40)
  now troubled: 0 of 4 listed combinations

The grid after these swaps:

row  Ctrl   H    Esc  --
row  Shift  Del  E    Alt
row  --     S    T    Z

Every combination of weight 20 or more is now clean.
