# Notes

## Rules that must always hold
A step is a swap of two keys or, with `--moves`, a move of one key to an empty crossing. A listing
is light if its own weight is less than `--min-weight`. A phantom is new if that key, by name,
wasn't a phantom of that shortcut just before the step.

1. A crossing with no key on it is never reported as a phantom key, even if a move has emptied it.
2. Clean and ambiguous combinations add up to all combinations of that size. The counts are exact,
   both on the given grid and after moves.
3. A combination that's called clean can't be mistaken for any other.
4. Every path that's shown can be traced on the grid, through keys that are held.
5. No step harms an essential shortcut, even a light one. It never makes a clean one ambiguous, or
   gives a phantom to one that had none, even if its keys mask each other. It gives a new phantom to
   one that already has some only if it fixes an essential shortcut that isn't light.
6. Every new phantom of an essential shortcut that isn't light is named under its step.
7. Wherever the plan is stopped, no pinned key has moved, and every key is on a crossing of its own,
   within its reach.
8. Every step is an improvement for the listings that aren't light.
9. A listing that weighs `--min-weight` or more is never left out.

## Other rules
### Reading a description
- A line ends with LF or CR LF. Any other line break within a line, such as a bare CR, is a mistake,
  even in a comment.
- Only spaces and tabs separate words. Outside a comment, any other space is a mistake, such as a
  no-break space. So is a word that's invisible, or that's `--` with invisible characters added.
- The invisible characters are Unicode's default ignorable ones and the blank Braille pattern,
  U+2800. If two names on the grid differ only by them, the mistake is on the later one's line.
  That goes even for emoji that are drawn differently, such as the flags of England and Wales.
- If an unknown keyword or key, a weight, a list of wires or a word with a control character is
  refused, the message shows any invisible character in it, as in `A<U+200B>`. For an unknown key,
  it also shows those in a name on the grid that looks the same.
- Any symbol may name a key, even a long dash that an editor put in place of `--`.
- In a reach line, a wire's number is just digits, and `*` has to stand alone.
- Reach lines are checked after all the others. A key that starts outside all of its reach is
  reported with its first reach line, and of several such keys, it's the one that's named first.

### Choosing a step
- Of the allowed steps that fix an essential shortcut or lower the troubled weight, the one that's
  suggested:
  1. fixes the most essential shortcuts, counting the same keys once in any order; then
  2. leaves the least troubled weight; then
  3. moves keys of the least listed weight; then
  4. leaves the fewest ambiguous three-key combinations on the whole grid, listed or not; then
  5. is a move rather than a swap; then
  6. has the keys that come first in the given grid; then
  7. goes to the lowest row, and then the lowest column.
- A light essential shortcut is protected as the grid stands before each step. So one that a step
  happens to fix stays fixed, and can rule out later steps, though the report never names it.

### Writing the report
- A combination is printed as `Ctrl+Shift+T`, or as `Ctrl + Shift + KP+` if a name has a plus in it.
- "new phantom" lines come just above "now troubled", and order each listing's phantoms by their
  places on the grid after the step.
