# Notes

## Open questions
None.

## Rules that must always hold
A step is a swap of two keys or, with `--moves`, a move of one key to an empty crossing. A listing
is light if its own weight is less than `--min-weight`. A phantom is new if that key, by name,
wasn't a phantom of that shortcut just before the step.

1. A crossing with no key on it is never reported as a phantom key. One that a move has emptied
   never counts as one.
2. Clean and ambiguous combinations add up to all combinations of that size. The counts are exact,
   both on the given grid and after moves.
3. A suggested step never breaks a shortcut marked essential: it never makes a clean one ambiguous,
   or gives a phantom to one that had none, even if its keys mask each other. That goes for a light
   one too.
4. A suggested step never moves a pinned key.
5. A combination that's called clean can't be mistaken for any other.
6. Every path that's shown can be traced on my grid, through keys that I'm holding.
7. Every suggested step is an improvement for the combinations that aren't light, and none loses a
   key or puts two on one crossing.
8. Wherever I stop in the plan, every key is within its reach.
9. Without `--min-weight`, or when nothing is light, the cut-off changes nothing in the report.
10. A combination that weighs `--min-weight` or more is never left out.
11. A step that fixes no essential shortcut never gives one a new phantom, even a light one. Fixing
    a light one doesn't count.
12. Every new phantom of an essential shortcut that isn't light is named under its step.

## Other rules
- A line ends with LF or CR LF. Any other line break within a line, such as a bare CR, is a mistake,
  even in a comment.
- A byte order mark at the start of any line is skipped.
- Only spaces and tabs separate words. Outside a comment, any other space is a mistake, such as a
  no-break space. So is a word that's invisible, or that's `--` with invisible characters added.
- The invisible characters are Unicode's default ignorable ones and the blank Braille pattern,
  U+2800. Two names on the grid that differ only by them are a mistake, on the later one's line.
  That goes even for emoji that are drawn differently, such as the flags of England and Wales.
- If an unknown keyword or key, a weight, a list of wires or a word with a control character is
  refused, the message shows any invisible character in it, as in `A<U+200B>`. For an unknown key,
  it also shows those in a name on the grid that looks the same.
- The same keys may be listed as a combination more than once. Their weights add up, and the report
  shows and counts each listing.
- Troubled combinations are shown with the essential ones first, then the heaviest, and then in the
  order that they were listed.
- A combination is printed as `Ctrl+Shift+T`, or as `Ctrl + Shift + KP+` if a name has a plus in it.
- The path that's shown for a key passes through as few keys as any can.
- A combination is ambiguous if another reads the same, even if it shows no phantom, as with the
  four corners of a rectangle.
- Any symbol may name a key, even a long dash that an editor put in place of `--`.
- In a reach line, a wire's number is just digits, and `*` has to stand alone.
- Reach lines are checked after all the others. A key that starts outside all of its reach is
  reported with its first reach line, and of several such keys, it's the one that's named first.
- A pinned key has to start within its reach, like any other.
- "No swaps are needed." reads the same with `--moves`, and when light combinations were left out.
- Each step is judged on the grid as it then stands. So the plan is safe to stop anywhere, but not
  to reorder or pick from.
- Fixing an essential shortcut that isn't light comes before any weight. One may be left troubled,
  if it would take two steps at once to fix it, or a step that gave it its first phantom.
- "new phantom" lines come just above "now troubled". Their listings are in the order of troubled
  ones, and each one's phantoms go by row and then column, on the grid after the step.
- A light essential shortcut can rule out a step, though the report doesn't name it.
- A light essential shortcut that's troubled isn't reported, and no step is made to fix it. So the
  report can say "0 essential" or "No swaps are needed." while one is troubled.
- If a step happens to fix a light essential shortcut, no later step breaks it again.
- Light combinations count for nothing in choosing among the allowed steps. Of those that fix an
  essential shortcut or lower the troubled weight, the one that's suggested:
  1. fixes the most essential shortcuts, counting the same keys once in any order; then
  2. leaves the least troubled weight; then
  3. moves keys of the least listed weight; then
  4. leaves the fewest ambiguous three-key combinations on the whole grid, listed or not; then
  5. is a move rather than a swap; then
  6. has the keys that come first in the given grid; then
  7. goes to the lowest row, and then the lowest column.
