# Phantom Key Counter

On a keyboard without diodes, holding several keys can connect wires so that an untouched key reads
as pressed. This command is for firmware developers who want to catch that before the keyboard is
built. You give it a wiring grid and a weighted list of shortcuts. It counts the ambiguous
combinations of one to five keys, explains each troubled shortcut by its electrical path, and
suggests swaps or moves of keys that protect the important ones.

## Running it
Build the command, and give it the description of a keyboard:

    stet release -o out/phantom-keys
    out/phantom-keys examples/small.txt

That file describes a keyboard of ten keys:

    # Each row line is a row wire, and each position in it is a column wire.
    row  Ctrl   Alt  Esc  --
    row  Shift  Del  T    H
    row  --     S    E    Z

    pin Ctrl Esc

    essential 100  Ctrl Alt Del
    essential  80  Ctrl Shift Z
    shortcut   40  Ctrl Shift T
    shortcut   30  Ctrl Shift S
    typing     10  T H E

These are parts of its report, and [examples/small.out](examples/small.out) has all of it:

    Keys held  Combinations  Clean  Ambiguous
            1            10     10          0
            2            45     45          0
            3           120     92         28
            4           210     71        139
            5           252     12        240

    Ctrl+Alt+Del (essential, weight 100)
      phantom Shift: row 1 -[Del]- column 1 -[Alt]- row 0 -[Ctrl]- column 0

    1. Swap Alt (row 0, column 1) with H (row 1, column 3)
      fixes Ctrl+Alt+Del (essential, weight 100)
      fixes T+H+E (typing, weight 10)
      now troubled: 1 of 5 listed combinations (0 essential), weight 40 of 260

So holding Ctrl, Alt and Del also presses Shift, and swapping Alt with H fixes that.

If you name no file, the command reads standard input. Its three options are explained below.

    out/phantom-keys --max-swaps 1 < examples/laptop.txt
    out/phantom-keys --moves examples/reach.txt
    out/phantom-keys --min-weight 10 examples/laptop.txt

It exits with 0 after a report, whatever that found, with 1 for a mistake in the description, 2 for a
wrong option or an unreadable file, and 3 if the report couldn't be written. If its reader goes away,
as with `| head`, it ends quietly with 141.

## Describing a keyboard
A description has six kinds of line.

| Line | Meaning |
|-|-|
| `row KEY...` | This is the next row wire, with `--` at each empty crossing. All rows have the same length. |
| `pin KEY...` | These keys mustn't move. |
| `reach ROWS COLUMNS KEY...` | These keys may be put only where those rows cross those columns. |
| `essential WEIGHT KEY...` | This shortcut must be protected, as [Essential shortcuts](#essential-shortcuts) explains. |
| `shortcut WEIGHT KEY...` | This is any other shortcut. A swap or move may break it, to fix something that matters more. |
| `typing WEIGHT KEY...` | These keys overlap in fast typing. They're weighed just as a shortcut is. |

A key's name is any word but `--`, and case matters. It may have invisible characters, as some emoji
do, but two names can't differ only by those. A weight is a whole number, 1 or more. A listed
combination may have more than five keys. A line that begins with `#` is a comment. Anywhere else, a
word that begins with `#` is a key's name, so don't put a comment after a row. A byte order mark
at the start of any line is skipped.

Each `essential`, `shortcut` or `typing` line is a **listing**. The same keys may be listed more than
once. Their weights then add up, and the report shows and counts each listing.

The word after the kind is always the weight, even if a key has that name. So `essential 1 2 Q`
means 2+Q, with a weight of 1, and not 1+2+Q.

In a reach line, ROWS and COLUMNS are each `*` for all, or wire numbers and inclusive ranges joined
by commas, such as `2` or `0,4-6`. They count from 0. A key on several reach lines may go wherever
one of them allows, and a key on none may go anywhere. Every key has to start within its reach,
even a pinned one. [examples/reach.txt](examples/reach.txt) has some reach lines.

## Reading the report
A combination is **ambiguous** if another one reads the same, and otherwise **clean**. It's ambiguous
when a path through held keys goes around some key. That key is a **phantom** if it isn't held, and
**masked** if it is, since releasing it would go unnoticed. So the four corners of a rectangle are
ambiguous, though they show no phantom. A listed combination that's ambiguous is **troubled**.

The report gives the counts, then the path behind each troubled combination, and then a plan of
steps. Rows and columns count from 0.

### Following the plan
The search takes the best single **step** again and again, until none helps or it has made as many
as `--max-swaps` allows. [NOTES.md](NOTES.md) says how steps are ranked. Each is judged on the grid
as it then stands, so you can stop anywhere in the plan, but you can't reorder it or pick from it.

A step is a swap of two keys, which changes which combinations are ambiguous and not how many. With
`--moves`, it may also be a move of one key to an empty crossing:

    1. Move Shift (row 1, column 0) to row 0, column 3

That can fix or break a combination that doesn't hold the moved key. It changes the counts too, so
they're given again after the new grid, as in [examples/reach-moves.out](examples/reach-moves.out).
`--max-swaps` counts steps of both kinds.

### Leaving out light combinations
`--min-weight N` tries a cut-off without editing the description. N is a whole number, 1 or more. A
listed combination is **light** if its weight is less than N, and each listing of the same keys goes
by its own weight. Light combinations aren't explained, named or added to any total, and their weight
counts for nothing in choosing a step. So a step may trouble them without saying so. If any were left
out, the report says how many:

    Troubled: 2 of 4 listed combinations (1 essential), weight 140 of 250
    Left out: 1 listed combination lighter than 20

If its steps then fix the rest, it ends with `Every combination of weight 20 or more is now clean.`
The tables still count every combination of keys, and a mistake on a light line is still a mistake.

## Essential shortcuts
**No step may break one.** A clean one stays clean, and one that has no phantom gets none, even if
its keys mask each other.

**Fixing one comes before any weight.** Listing it again adds to its weight, but it's still one
shortcut when the search counts how many a step fixes. It may be left troubled if fixing it would
take two steps at once, or a step that gave it its first phantom.

**One that already has phantoms may get a new one,** which is a key that wasn't among them just
before. A step may do that only if it also fixes an essential shortcut that isn't light. The step
then has a line for each new phantom:

      new phantom F in A+B+D (essential, weight 1)

**A light one is protected in the same ways, but is never reported.** No step is made to fix it, and
its new phantoms aren't named. So the report can say "0 essential" or "No swaps are needed." while
one is troubled, and it can rule out a step that would help others.

## Limits
The search can miss a fix that needs two steps at once. A step can also trouble combinations that
you didn't list, so list every one that you care about.

`--moves` can end worse than swaps alone, since the best move may lead to a dead end. So if anything
stays troubled, run it both ways. Here two swaps fix both shortcuts, but `--moves` leaves A+C+E+H
troubled:

    row  A   B  C
    row  --  D  E
    row  F   G  H
    essential 1  A C E H
    essential 1  B C D

Counting takes about 0.2 seconds for 85 keys, 2 seconds for 144, and 35 seconds for 256. The search
adds about 2 seconds for 300 listed combinations, and 30 to 60 seconds for 5,000. With `--moves`,
the laptop takes 0.4 seconds in all. That search grows with the empty crossings, and with the moves
that tie: 144 keys with 300 combinations take 5 seconds with 16 empty crossings, and 8 with 112.

## What's proved
These hold for every keyboard, whenever the program gives an answer. The first three are the
promises of [SPEC.md](SPEC.md).

- A crossing with no key on it is never reported as a phantom key, even if a move has emptied it.
- Clean and ambiguous combinations add up to all combinations of that size, and the counts are exact.
- A suggested step never breaks an essential shortcut, even a light one, or moves a pinned key.

**The explanations are right.**
- Every phantom or masked key is found, and no other.
- Each of those has a path from its row to its column, through other keys that are held, and no
  shorter path exists.
- A clean combination reads like no other, and an ambiguous one does read like another.

**The plan is safe, and each step is the best.**
- Wherever you stop in the plan, every key is on a crossing of its own, within its reach.
- A swap exchanges just its two keys. A move takes just its key to a crossing that's empty by then,
  and is only suggested if moves are allowed.
- A step gives an essential shortcut a new phantom only if it fixes one that isn't light.
- Each step fixes an essential shortcut or lowers the troubled weight, on the grid as it then stands
  and leaving out light listings. It's the best single step that's allowed, by the ranking in
  NOTES.md. The proof assumes that a swap changes no count of ambiguous combinations, since the same
  crossings still have keys.
- The search ends, and keeps to `--max-swaps`. Unless that stops it, no single allowed step that
  would help is left. Two steps together still might.

**The report says what was found.** src/wording.stet spells out its text. Apart from the "Left out"
line, these promises ignore light listings.
- The troubled list has just the ambiguous combinations, once for each time that they're listed,
  with essential ones first, then the heaviest, and then in the order that you listed them.
- Each phantom or masked key is printed with its own name and path. It's called masked if the
  combination holds it, and otherwise a phantom.
- The printed steps are the search's, in order. They give each key's place just before that step,
  and where a move goes.
- The "fixes" lines name just the listed combinations that the step turns from ambiguous to clean,
  and the "breaks" lines those that it turns from clean to ambiguous. One that stays ambiguous is on
  neither, even if it gains a phantom. No essential shortcut is ever on a "breaks" line.
- The "new phantom" lines name every new phantom of every essential listing, and no other key. The
  listings are in the order of the troubled list, and their phantoms by row and then column.
- The troubled totals, the "Left out" line and the closing lines are right.
- The cells of the tables are right: the counts, and the grid after the last step, which has every
  key at its new place and `--` everywhere else. That grid's own counts follow it if any step was a
  move, and not otherwise.

**Your description is read as you wrote it.** If it's accepted, the keyboard has each key at the
crossing that you gave it, each pin, each reach line with its wires and keys, and each combination
with its kind, weight and keys, and it has no others. Every key starts within its reach. The proof
splits lines at LF and words at ASCII white space, whatever your editor shows, and skips a byte order
mark that begins a line.

**The cut-off leaves out just the light listings.** The rest keep their order. If none is light, the
keyboard that's searched and reported on is the same as without the option.

## What's only tested
- A valid description is accepted, and a faulty one is refused with the right message. That includes
  refusing a stray line break, an unseen character or two names that differ only by invisible ones,
  which would make a description say something other than what you see.
- Two different combinations are never printed alike.
- The cells of the tables are turned into aligned lines, and the report's first line is right.
- The command takes its options, reads the input, applies the cut-off that you gave, joins and prints
  the report's three sections, and exits with the right code.
- The program as a whole finishes without a crash, and in a reasonable time.

Besides the fixed examples in src/command/, the tests draw descriptions of up to 4 rows and 5 columns
and run the command on them, with and without `--moves` and `--min-weight`. src/audit.tests reads
every line of each report, and checks it against a plain model of the wiring. src/plain_search.tests
is a slow model of the search, which has to choose the same steps. The scripts in test/ run the built
program on up to 144 keys, and on over 900 listed combinations.
