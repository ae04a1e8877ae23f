6 keys on 2 rows and 3 columns

Keys held  Combinations  Clean  Ambiguous
        1             6      6          0
        2            15     15          0
        3            20      8         12
        4            15      0         15
        5             6      0          6

Troubled: 1 of 1 listed combination (1 essential), weight 100 of 100
Left out: 1 listed combination lighter than 10

A+B+D (essential, weight 100)
  phantom E: row 1 -[D]- column 0 -[A]- row 0 -[B]- column 1

No single allowed swap improves on that.
  still troubled: A+B+D (essential, weight 100)
