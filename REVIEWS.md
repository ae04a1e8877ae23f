# Reviews

## 2027-01-08, after `--min-weight`
No bug was found.

### What was tried
- 6,000 random keyboards of up to 5 rows and 6 columns, against a separate brute-force model. They
  had pins, reach lines, repeated listings, ties, the largest weights, names such as `row`, `#` and
  `KP+`, and all three options. Every line agreed. The paths and the alignment weren't compared.
- Edge values for the options, weights and wire lists, and a mistake on a light line.
- 3,000 damaged descriptions, with no panic, and 1,500 grids of random Unicode names, none of which
  was changed in the new grid.
- Input that's empty, cut short, doubled, in UTF-16, behind a link or a folder, the program's own
  report as input, and a closed input or output.
- Up to 256 keys, 15,600 listings, equal weights with `--moves`, and a listing of all 144 keys.

### For the owner to decide
README.md or NOTES.md allows each of these, but it could hurt a user. The worst is first. In the
inputs, ` / ` stands for a line break.

1. **A step can make a troubled essential shortcut worse, and not say so.**
   `row A B X / row C -- Y / row D Power Z / pin A B X Y Z Power / essential 9 A B X C / typing 1 A B D`
   suggests swapping C with D, for the sake of the weight of 1. The essential shortcut had one
   phantom, Y. Then it has two, Power and Z. The report has no "breaks" line, and says only "still
   troubled". Should a new phantom rule out the step, or be reported?
2. **`--min-weight` hides a troubled essential shortcut.**
   `row Ctrl Alt / row Del X / essential 5 Ctrl Alt Del` with `--min-weight 10` says "No swaps are
   needed.", though that shortcut also presses X. The "Left out" line doesn't say that it's essential.
   This is an open question in NOTES.md.
3. **A light essential shortcut can block a fix, and isn't named.**
   `row A B C / row D E F / pin A B E F / essential 100 A B D / essential 1 A C E` with
   `--min-weight 10` says "No single allowed swap improves on that." Nothing that's shown rules out
   swapping C with D, which is suggested once the last line is deleted. This is the other open question.
4. **A comment after a row, or a mistyped `--`, becomes a key.**
   `row A B #top / row C D #bottom / typing 1 A B C` suggests swapping A with `#top`, onto a column
   that the keyboard doesn't have. `row A B / row C — / essential 1 A B C` reports "phantom —" at the
   crossing that was meant to be empty. Neither gives a warning.
5. **An essential shortcut stays troubled where two swaps would fix it.** On
   `row A B C / row D E F / row G H I`, list G H I, B E G, A H I and A G H as essential, with weight 1.
   No swap is suggested, though swapping A with C and F with I leaves all four clean.
6. **A step can trouble a light combination that's nearly as heavy as what it fixes.**
   `row A B C / row D E F / pin A B E F / typing 10 A B D / shortcut 9 A C E` with `--min-weight 10`
   swaps C with D, and doesn't say that A+C+E is then ambiguous. The ticket asks for this.
7. **A long list is slow with `--moves`, and nothing is printed meanwhile.** The laptop with all 15,600
   letter triples, the nth of them weighing 20,000 / n, takes 26 seconds, and 111 with `--moves`.
   Adding `--min-weight 100` brings that down to 1.
