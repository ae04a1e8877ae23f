6 keys on 2 rows and 3 columns

Keys held  Combinations  Clean  Ambiguous
        1             6      6          0
        2            15     15          0
        3            20      8         12
        4            15      0         15
        5             6      0          6

Troubled: 2 of 2 listed combinations (2 essential), weight 10 of 10

A+B+D+E (essential, weight 9)
  masked A: row 0 -[B]- column 1 -[E]- row 1 -[D]- column 0
  masked B: row 0 -[A]- column 0 -[D]- row 1 -[E]- column 1
  masked D: row 1 -[E]- column 1 -[B]- row 0 -[A]- column 0
  masked E: row 1 -[D]- column 0 -[A]- row 0 -[B]- column 1

A+B+D (essential, weight 1)
  phantom E: row 1 -[D]- column 0 -[A]- row 0 -[B]- column 1

No single allowed swap improves on that.
  still troubled: A+B+D+E (essential, weight 9)
  still troubled: A+B+D (essential, weight 1)
