# Reviews

## 2027-01-08, after `--min-weight`
No bug was found.

### What was tried
- 6,000 random keyboards of up to 5 rows and 6 columns, against a separate brute-force model. They
  had pins, reach lines, repeated listings, ties, the largest weights, names such as `row`, `#` and
  `KP+`, and all three options. Every line agreed. The paths and the alignment weren't compared.
- Edge values for the options, weights and wire lists, and a mistake on a light line.
- 3,000 damaged descriptions, with no panic, and 1,500 grids of random Unicode names, none of which
  was changed in the new grid.
- Input that's empty, cut short, doubled, in UTF-16, behind a link or a folder, the program's own
  report as input, and a closed input or output.
- Up to 256 keys, 15,600 listings, equal weights with `--moves`, and a listing of all 144 keys.

### For the owner to decide
README.md or NOTES.md allows each of these, but it could hurt a user. The worst is first. In the
inputs, ` / ` stands for a line break.

1. **A step can make a troubled essential shortcut worse, and not say so.**
   `row A B X / row C -- Y / row D Power Z / pin A B X Y Z Power / essential 9 A B X C / typing 1 A B D`
   suggests swapping C with D, for the sake of the weight of 1. The essential shortcut had one
   phantom, Y. Then it has two, Power and Z. The report has no "breaks" line, and says only "still
   troubled". Should a new phantom rule out the step, or be reported?
2. **`--min-weight` hides a troubled essential shortcut.**
   `row Ctrl Alt / row Del X / essential 5 Ctrl Alt Del` with `--min-weight 10` says "No swaps are
   needed.", though that shortcut also presses X. The "Left out" line doesn't say that it's essential.
   This is an open question in NOTES.md.
3. **A light essential shortcut can block a fix, and isn't named.**
   `row A B C / row D E F / pin A B E F / essential 100 A B D / essential 1 A C E` with
   `--min-weight 10` says "No single allowed swap improves on that." Nothing that's shown rules out
   swapping C with D, which is suggested once the last line is deleted. This is the other open question.
4. **A comment after a row, or a mistyped `--`, becomes a key.**
   `row A B #top / row C D #bottom / typing 1 A B C` suggests swapping A with `#top`, onto a column
   that the keyboard doesn't have. `row A B / row C — / essential 1 A B C` reports "phantom —" at the
   crossing that was meant to be empty. Neither gives a warning.
5. **An essential shortcut stays troubled where two swaps would fix it.** On
   `row A B C / row D E F / row G H I`, list G H I, B E G, A H I and A G H as essential, with weight 1.
   No swap is suggested, though swapping A with C and F with I leaves all four clean.
6. **A step can trouble a light combination that's nearly as heavy as what it fixes.**
   `row A B C / row D E F / pin A B E F / typing 10 A B D / shortcut 9 A C E` with `--min-weight 10`
   swaps C with D, and doesn't say that A+C+E is then ambiguous. The ticket asks for this.
7. **A long list is slow with `--moves`, and nothing is printed meanwhile.** The laptop with all 15,600
   letter triples, the nth of them weighing 20,000 / n, takes 26 seconds, and 111 with `--moves`.
   Adding `--min-weight 100` brings that down to 1.

## 2027-01-08, a second look
No bug was found. This review looked where the one above didn't, and its seven gaps aren't repeated.

### What was tried
- 2,000 random keyboards of up to 12 rows, 14 columns and 45 keys, with listings of up to 14 keys
  and the rows scattered among the other lines. A separate model traced all 39,211 printed paths,
  and found none shorter. The tables lined up, even with wide or long names.
- On those keyboards, pasting the new grid back in, which left no step to suggest and gave the same
  counts, and stopping early with `--max-swaps`, which gave the start of the same plan.
- The counts against brute force on five keyboards of 85 to 108 keys, and after moves on four.
- Other ways to write the options, such as with `=`, twice or after the file, and the messages for
  odd names.
- Input from a terminal, a slow or non-blocking pipe, and a named pipe that stalls for 70 seconds. A
  slow reader, a file name that isn't UTF-8, a file overwritten during a run, and an interrupt.
- The laptop with 10,880 reach lines, with a million light listings, and padded to 64 rows and 64
  columns. Each took under 10 seconds with `--moves`. With 1,000 chords of 4 to 12 letters it took
  12 seconds, and 56 with `--moves`.

### For the owner to decide
README.md or NOTES.md allows each of these, but it could hurt a user. The worst is first. In the
inputs, ` / ` stands for a line break.

1. **`--moves` can leave an essential shortcut troubled that swaps alone would fix.**
   `row A B C / row -- D E / row F G H / essential 1 A C E H / essential 1 B C D` ends with "Every
   listed combination is now clean." after two swaps. With `--moves`, it moves B and stops, and
   A+C+E+H is still troubled. `--moves` lost a complete fix on 243 of 15,000 small, crowded grids.
   Should the search try swaps alone too, or README.md advise running it both ways?
2. **Listing an essential shortcut twice puts it ahead of a much heavier one.**
   `row A B C / row D E F / pin D E / essential 100 C D F / essential 1 A B D` fixes C+D+F. Repeat
   the last line, as joining two lists might, and it fixes A+B+D and leaves the weight of 100
   troubled. Should "fixes the most essential shortcuts" count the same keys just once?
3. **A plan can give Power as a phantom to keys that weren't listed.** The two swaps for
   examples/laptop.txt have no "breaks" line, but 462 triples that were clean become ambiguous, while
   as many become clean. LShift+R+Insert is one, and then also presses Power. There's no way to say
   that a key must never become a phantom.
4. **A forgotten weight goes unnoticed if the first key is a digit.**
   `row 1 2 3 / row Q W E / essential 1 2 Q` is read as 2+Q, and says "No swaps are needed.", though
   1+2+Q also presses W. The report never names a clean listing, so nothing shows the slip.
5. **Some characters that can't be seen still get through.** `row A B / row C A`, with a zero-width
   space after the second A, is accepted as four keys, two of which look alike. So is a key named by
   the blank Braille pattern, U+2800. Joining two files that each begin with a byte order mark is
   refused, but with a message that seems to say "expected row, pin, ... but found 'pin'".
