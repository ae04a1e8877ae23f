# Phantom Key Counter

On a keyboard without diodes, holding several keys can connect wires so that an untouched key reads
as pressed. Given a wiring grid and a weighted list of shortcuts, this command counts the ambiguous
combinations of one to five keys, explains each troubled shortcut by its electrical path, and
suggests swaps of keys that protect the important ones.

    stet release -o out/phantom-keys
    out/phantom-keys examples/small.txt
    out/phantom-keys --max-swaps 1 < examples/laptop.txt

It exits with 0 after a report, whatever that found, with 1 for a mistake in the description, 2 for a
wrong option or an unreadable file, and 3 if the report couldn't be written.

## Describing a keyboard
This is examples/small.txt:

    # Each row line is a row wire, and each position in it is a column wire.
    row  Ctrl   Alt  Esc  --
    row  Shift  Del  T    H
    row  --     S    E    Z

    pin Ctrl Esc

    essential 100  Ctrl Alt Del
    essential  80  Ctrl Shift Z
    shortcut   40  Ctrl Shift T
    shortcut   30  Ctrl Shift S
    typing     10  T H E

| Line | Meaning |
|-|-|
| `row KEY...` | The next row wire, with `--` at each empty crossing. All rows have the same length. |
| `pin KEY...` | These keys mustn't move. |
| `essential WEIGHT KEY...` | A shortcut that no swap may break. If it's troubled, fixing it comes first. |
| `shortcut WEIGHT KEY...` | Any other shortcut. A swap may break it, to fix something that matters more. |
| `typing WEIGHT KEY...` | Keys that overlap in fast typing. They're weighed just as a shortcut is. |

A key's name is any word but `--`, and case matters. A weight is a whole number, 1 or more. A listed
combination may have more than five keys. A line that begins with `#` is a comment.

## Reading the report
These are parts of the report on that keyboard, and [examples/small.out](examples/small.out) has all
of it. Rows and columns count from 0.

    Keys held  Combinations  Clean  Ambiguous
            1            10     10          0
            2            45     45          0
            3           120     92         28
            4           210     71        139
            5           252     12        240

    Ctrl+Alt+Del (essential, weight 100)
      phantom Shift: row 1 -[Del]- column 1 -[Alt]- row 0 -[Ctrl]- column 0

    1. Swap Alt (row 0, column 1) with H (row 1, column 3)
      fixes Ctrl+Alt+Del (essential, weight 100)
      fixes T+H+E (typing, weight 10)
      now troubled: 1 of 5 listed combinations (0 essential), weight 40 of 260

A combination is **ambiguous** if another one reads the same, and otherwise **clean**. It's ambiguous
when a path through held keys goes around some key. That key is a **phantom** if it isn't held, and
**masked** if it is, since releasing it would go unnoticed. A listed combination that's ambiguous is
**troubled**.

The search takes the best single swap again and again, until none helps, so it can miss a fix that
needs two at once. Make the swaps in order. They change which combinations are ambiguous and not how
many, so list every one that you care about.

Counting takes about 0.2 seconds for 85 keys, 2 seconds for 144, and 35 seconds for 256. The search
adds about 2 seconds for 300 listed combinations, and half a minute for 5,000.

## What's proved
For every keyboard, whenever the program gives an answer:
- An empty crossing is never a phantom. Every phantom or masked key is found, and no other.
- Each path leads from that key's row to its column, through other keys that are held.
- A clean combination reads like no other, and an ambiguous one does read like another.
- The counts are exact, and clean and ambiguous add up to all combinations of that size.
- Wherever you stop in the list of swaps, no pinned key has moved, and each essential shortcut that
  was clean at the start or after an earlier swap is still clean.
- Each swap exchanges just its two keys, and fixes an essential shortcut or lowers the troubled
  weight. Unless `--max-swaps` ends the search, no allowed swap that would do so is left.

## What's only tested
- Reading the description, and putting the results into words, including the new grid.
- That each swap is the best one available, and that the search ends and keeps to `--max-swaps`.
- That a path is the shortest. That one is found at all is also checked at run time.
