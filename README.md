# Phantom Key Counter

On a keyboard without diodes, holding several keys can connect wires so that an untouched key reads
as pressed. Given a wiring grid and a weighted list of shortcuts, this command counts the ambiguous
combinations of one to five keys, explains each troubled shortcut by its electrical path, and
suggests swaps or moves of keys that protect the important ones.

    stet release -o out/phantom-keys
    out/phantom-keys examples/small.txt
    out/phantom-keys --max-swaps 1 < examples/laptop.txt
    out/phantom-keys --moves examples/reach.txt
    out/phantom-keys --min-weight 10 examples/laptop.txt

It exits with 0 after a report, whatever that found, with 1 for a mistake in the description, 2 for a
wrong option or an unreadable file, and 3 if the report couldn't be written. If its reader goes away,
as with `| head`, it ends quietly with 141.

## Describing a keyboard
This is examples/small.txt:

    # Each row line is a row wire, and each position in it is a column wire.
    row  Ctrl   Alt  Esc  --
    row  Shift  Del  T    H
    row  --     S    E    Z

    pin Ctrl Esc

    essential 100  Ctrl Alt Del
    essential  80  Ctrl Shift Z
    shortcut   40  Ctrl Shift T
    shortcut   30  Ctrl Shift S
    typing     10  T H E

| Line | Meaning |
|-|-|
| `row KEY...` | The next row wire, with `--` at each empty crossing. All rows have the same length. |
| `pin KEY...` | These keys mustn't move. |
| `reach ROWS COLUMNS KEY...` | These keys may be put only where those rows cross those columns. |
| `essential WEIGHT KEY...` | A shortcut that no swap or move may break. If it's troubled, fixing it comes first, unless `--min-weight` leaves it out. |
| `shortcut WEIGHT KEY...` | Any other shortcut. A swap or move may break it, to fix something that matters more. |
| `typing WEIGHT KEY...` | Keys that overlap in fast typing. They're weighed just as a shortcut is. |

A key's name is any word but `--`, and case matters. It may have invisible characters, as some emoji
do, but two names can't differ only by those. A weight is a whole number, 1 or more. A listed
combination may have more than five keys. A line that begins with `#` is a comment. Anywhere else, a
word that begins with `#` is a key's name, so don't put a comment after a row.

The word after the kind is always the weight, even if a key has that name. So `essential 1 2 Q`
means 2+Q, with a weight of 1, and not 1+2+Q.

In a reach line, ROWS and COLUMNS are each `*` for all, or wire numbers and inclusive ranges joined
by commas, such as `2` or `0,4-6`. They count from 0. A key on several reach lines may go wherever
one of them allows, and a key on none may go anywhere. Every key has to start within its reach.
[examples/reach.txt](examples/reach.txt) has some.

## Reading the report
These are parts of the report on that keyboard, and [examples/small.out](examples/small.out) has all
of it. Rows and columns count from 0.

    Keys held  Combinations  Clean  Ambiguous
            1            10     10          0
            2            45     45          0
            3           120     92         28
            4           210     71        139
            5           252     12        240

    Ctrl+Alt+Del (essential, weight 100)
      phantom Shift: row 1 -[Del]- column 1 -[Alt]- row 0 -[Ctrl]- column 0

    1. Swap Alt (row 0, column 1) with H (row 1, column 3)
      fixes Ctrl+Alt+Del (essential, weight 100)
      fixes T+H+E (typing, weight 10)
      now troubled: 1 of 5 listed combinations (0 essential), weight 40 of 260

A combination is **ambiguous** if another one reads the same, and otherwise **clean**. It's ambiguous
when a path through held keys goes around some key. That key is a **phantom** if it isn't held, and
**masked** if it is, since releasing it would go unnoticed. A listed combination that's ambiguous is
**troubled**.

The search takes the best single step again and again, until none helps, so it can miss a fix that
needs two at once. Make the steps in order. A step can trouble combinations that you didn't list, so
list every one that you care about. Listing an essential shortcut again adds to its weight, but it's
still one shortcut when the search counts how many a step fixes.

A step may give an essential shortcut that already has phantoms a **new** one, which is a key that
wasn't among them just before. It may do so only if it also fixes an essential shortcut, and then it
has a line for each:

      new phantom F in A+B+D (essential, weight 1)

A step is a swap of two keys, which changes which combinations are ambiguous and not how many. With
`--moves`, it may also be a move of one key to an empty crossing:

    1. Move Shift (row 1, column 0) to row 0, column 3

That can fix or break a combination that doesn't hold the moved key. It changes the counts too, so
they're given again after the new grid, as in [examples/reach-moves.out](examples/reach-moves.out).
`--max-swaps` counts steps of both kinds.

`--moves` can end worse than swaps alone, since the best move may lead to a dead end. So if anything
stays troubled, run it both ways. Here two swaps fix both shortcuts, but `--moves` leaves A+C+E+H
troubled:

    row  A   B  C
    row  --  D  E
    row  F   G  H
    essential 1  A C E H
    essential 1  B C D

Counting takes about 0.2 seconds for 85 keys, 2 seconds for 144, and 35 seconds for 256. The search
adds about 2 seconds for 300 listed combinations, and 30 to 60 seconds for 5,000. With `--moves`,
the laptop takes 0.4 seconds in all. That search grows with the empty crossings, and with the moves
that tie: 144 keys with 300 combinations take 5 seconds with 16 empty crossings, and 8 with 112.

## Leaving out light combinations
`--min-weight N` tries a cut-off without editing the description. N is a whole number, 1 or more. A
listed combination is **light** if its weight is less than N, and each listing of the same keys goes
by its own weight. Light combinations aren't explained, named or added to any total, and their weight
counts for nothing in choosing a step. So a step may trouble them without saying so. If any were left
out, the report says how many:

    Troubled: 2 of 4 listed combinations (1 essential), weight 140 of 250
    Left out: 1 listed combination lighter than 20

If its steps then fix the rest, it ends with `Every combination of weight 20 or more is now clean.`
The tables still count every combination of keys, and a mistake on a light line is still a mistake.

An essential shortcut can be light too. It isn't reported then, even if it's troubled, and no step
is made to fix it. But no step may break it, or give it a new phantom without fixing an essential
shortcut that isn't light, so it can still rule out a step that would help others. Its new phantoms
aren't named.

## What's proved
These hold for every keyboard, whenever the program gives an answer.

**Your description.** If it's accepted, the keyboard has each key at the crossing that you gave it,
each pin, each reach line with its wires and keys, and each combination with its kind, weight and
keys, and it has no others. Every key starts within its reach. The proof splits lines at LF and
words at ASCII white space, whatever your editor shows, and skips a byte order mark that begins a
line.

**The cut-off.** Just the listings that weigh less than `--min-weight` are left out, and the rest
keep their order. If none is light, the keyboard that's searched and reported on is the same as
without the option. No step breaks an essential shortcut, even a light one, or gives one a new
phantom without fixing one that isn't light. Apart from that, the promises below about steps and the
report ignore light listings. So the report can say "No swaps are needed." while a light listing is
troubled, even an essential one.

**Ambiguity.**
- An empty crossing is never a phantom, even if a move has emptied it. Every phantom or masked key
  is found, and no other.
- Each of those has a path from its row to its column, through other keys that are held, and no
  shorter path exists.
- A clean combination reads like no other, and an ambiguous one does read like another.
- The counts are exact, and clean and ambiguous add up to all combinations of that size.

**Swaps and moves.**
- Wherever you stop in the list of steps, every key is on a crossing of its own, within its reach,
  and no pinned key has moved.
- No step breaks an essential shortcut: once it's clean it stays clean, and once it has no phantom
  it gets none. One that has phantoms gets a new one only from a step that fixes an essential
  shortcut.
- A swap exchanges just its two keys. A move takes just its key to a crossing that's empty by then,
  and is only suggested if moves are allowed.
- Each step fixes an essential shortcut or lowers the troubled weight, on the grid as it then stands.
  It's the best single step that's allowed, by the ranking in NOTES.md. The proof assumes that a
  swap changes no count of ambiguous combinations, since the same crossings still have keys.
- The search ends, and keeps to `--max-swaps`. Unless that stops it, no single allowed step that
  would help is left. Two steps together still might.

**The report's text,** which src/wording.stet spells out:
- The troubled list has just the ambiguous combinations, once for each time that they're listed,
  with essential ones first, then the heaviest, and then in the order that you listed them.
- Each phantom or masked key is printed with its own name and path. It's called masked if the
  combination holds it, and otherwise a phantom.
- The printed steps are the search's, in order. They give each key's place just before that step,
  and where a move goes.
- The "fixes" lines name just the listed combinations that the step turns from ambiguous to clean,
  and the "breaks" lines those that it turns from clean to ambiguous. One that stays ambiguous is on
  neither, even if it gains a phantom. No essential shortcut is ever on a "breaks" line.
- The "new phantom" lines name every new phantom of every essential listing, and no other key. The
  listings are in the order of the troubled list, and their phantoms by row and then column.
- The troubled totals, the "Left out" line and the closing lines are right.
- The cells of the tables are right: the counts, and the grid after the last step, which has every
  key at its new place and `--` everywhere else. That grid's own counts follow it if any step was a
  move, and not otherwise.

## What's only tested
- That a valid description is accepted, that a faulty one is refused, and the message for it. That
  includes refusing a stray line break, an unseen character or two names that differ only by
  invisible ones, which would make a description say something other than what you see.
- That two different combinations are never printed alike.
- Turning the cells of the tables into aligned lines, and the report's first line.
- The command itself: its options, reading the input, applying the cut-off that you gave, joining
  and printing the report's three sections, and its exit codes.
- That the program as a whole finishes without a crash, and how long it takes.

Besides fixed examples, the tests draw descriptions of up to 4 rows and 5 columns and run the command
on them, with and without `--moves` and `--min-weight`. src/audit.tests reads every line of each
report, and checks it against a plain model of the wiring. The scripts in test/ run the built program
on up to 144 keys, and on over 900 listed combinations.
