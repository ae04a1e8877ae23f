6 keys on 3 rows and 3 columns

Keys held  Combinations  Clean  Ambiguous
        1             6      6          0
        2            15     15          0
        3            20     20          0
        4            15     15          0
        5             6      0          6

Troubled: 1 of 1 listed combination (0 essential), weight 4 of 4

A+B+C+D+F (typing, weight 4)
  phantom E: row 2 -[F]- column 2 -[D]- row 1 -[C]- column 1 -[B]- row 0 -[A]- column 0

The search stopped at --max-swaps.
  still troubled: A+B+C+D+F (typing, weight 4)
