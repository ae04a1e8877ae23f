8 keys on 3 rows and 3 columns

Keys held  Combinations  Clean  Ambiguous
        1             8      8          0
        2            28     28          0
        3            56     36         20
        4            70      9         61
        5            56      0         56

Troubled: 1 of 2 listed combinations (0 essential), weight 9 of 14

C+E+H (typing, weight 9)
  phantom F: row 2 -[H]- column 2 -[E]- row 1 -[C]- column 0

No single allowed swap or move improves on that.
  still troubled: C+E+H (typing, weight 9)
