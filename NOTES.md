# Notes

## Open questions
- **Is a combination ambiguous even if it shows no phantom key?** Taken as yes, where another
  combination reads the same. The four corners of a rectangle add no phantom, but can't be told from
  any three of them.
- **May a key move to an empty crossing?** Taken as no: a swap exchanges two keys. So swaps decide
  which combinations are ambiguous, and never how many.
- **What if an essential shortcut is troubled from the start?** Fixing it comes before any weight,
  even if heavier combinations suffer. If it shows phantoms, a swap may change which they are.
- **Is it breaking an essential shortcut to give it its first phantom, if it's troubled already?**
  Taken as yes. One whose keys only mask each other, such as the corners of a rectangle, reads as
  just those keys, and no swap may spoil that. The cost is that it may stay troubled, where swaps
  that passed through a phantom could have made it clean.
- **Does each swap have to be safe by itself?** Taken as no: the swaps are a sequence, which is safe
  to stop anywhere, but not to reorder or pick from.
- **Should the search try two swaps at once?** Taken as no. So an essential shortcut can be left
  troubled though two swaps would fix it, if the first doesn't help by itself.
- **Should a name that looks like a comment or a dash be refused?** Taken as no, since any symbol
  may name a key. So `#left` at the end of a row is a key, and so is a long dash that an editor put
  in place of `--`. Either can then be reported as a phantom.

## Rules that must always hold
1. A crossing with no key on it is never reported as a phantom key.
2. Clean and ambiguous combinations add up to all combinations of that size.
3. A suggested swap never breaks a shortcut marked essential: it never makes a clean one ambiguous,
   or gives a phantom to one that had none.
4. A suggested swap never moves a pinned key.
5. A combination that's called clean can't be mistaken for any other.
6. Every path that's shown can be traced on my grid, through keys that I'm holding.
7. Every suggested swap is an improvement, and none loses a key or puts two on one crossing.

## Other rules
- A line ends with LF or CR LF. Any other line break within a line, such as a bare CR, is a mistake,
  even in a comment.
- Only spaces and tabs separate words. Outside a comment, any other space is a mistake, such as a
  no-break space. So is a word that's invisible, or that's `--` with invisible characters added.
- The same keys may be listed as a combination more than once, and each listing counts.
- Troubled combinations are shown with the essential ones first, then the heaviest, and then in the
  order that they were listed.
- A combination is printed as `Ctrl+Shift+T`, or as `Ctrl + Shift + KP+` if a name has a plus in it.
- The path that's shown for a key passes through as few keys as any can.
- Of equally good swaps, the one that moves keys of the least listed weight is suggested, and then
  the one whose keys come first in the given grid.
