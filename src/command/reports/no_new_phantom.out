8 keys on 3 rows and 3 columns

Keys held  Combinations  Clean  Ambiguous
        1             8      8          0
        2            28     28          0
        3            56     36         20
        4            70      9         61
        5            56      0         56

Troubled: 2 of 2 listed combinations (1 essential), weight 10 of 10

A+B+X+C (essential, weight 9)
  phantom Y: row 1 -[C]- column 0 -[A]- row 0 -[X]- column 2

A+B+D (typing, weight 1)
  phantom Power: row 2 -[D]- column 0 -[A]- row 0 -[B]- column 1

No single allowed swap improves on that.
  still troubled: A+B+X+C (essential, weight 9)
  still troubled: A+B+D (typing, weight 1)
