8 keys on 3 rows and 3 columns

Keys held  Combinations  Clean  Ambiguous
        1             8      8          0
        2            28     28          0
        3            56     36         20
        4            70      9         61
        5            56      0         56

Troubled: 1 of 1 listed combination (0 essential), weight 10 of 10
Left out: 1 listed combination lighter than 10

Power+E+A (typing, weight 10)
  phantom B: row 0 -[A]- column 0 -[Power]- row 2 -[E]- column 1

No single allowed swap or move improves on that.
  still troubled: Power+E+A (typing, weight 10)
