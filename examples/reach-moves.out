10 keys on 3 rows and 4 columns

Keys held  Combinations  Clean  Ambiguous
        1            10     10          0
        2            45     45          0
        3           120     92         28
        4           210     71        139
        5           252     12        240

Troubled: 3 of 5 listed combinations (1 essential), weight 150 of 260

Ctrl+Alt+Del (essential, weight 100)
  phantom Shift: row 1 -[Del]- column 1 -[Alt]- row 0 -[Ctrl]- column 0

Ctrl+Shift+T (shortcut, weight 40)
  phantom Esc: row 0 -[Ctrl]- column 0 -[Shift]- row 1 -[T]- column 2

T+H+E (typing, weight 10)
  phantom Z: row 2 -[E]- column 2 -[T]- row 1 -[H]- column 3

Make these changes in order. You can stop after any of them.

1. Move Shift (row 1, column 0) to row 0, column 3
  fixes Ctrl+Alt+Del (essential, weight 100)
  fixes Ctrl+Shift+T (shortcut, weight 40)
  now troubled: 1 of 5 listed combinations (0 essential), weight 10 of 260

2. Move Z (row 2, column 3) to row 2, column 0
  fixes T+H+E (typing, weight 10)
  now troubled: 0 of 5 listed combinations

The grid after these changes:

row  Ctrl  Alt  Esc  Shift
row  --    Del  T    H
row  Z     S    E    --

The counts after these changes:

Keys held  Combinations  Clean  Ambiguous
        1            10     10          0
        2            45     45          0
        3           120     92         28
        4           210     71        139
        5           252     12        240

Every listed combination is now clean.
