4 keys on 2 rows and 3 columns

Keys held  Combinations  Clean  Ambiguous
        1             4      4          0
        2             6      6          0
        3             4      0          4
        4             1      0          1
        5             0      0          0

Troubled: 0 of 0 listed combinations
Left out: 1 listed combination lighter than 8

No swaps are needed.
