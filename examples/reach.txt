# The keyboard of small.txt, with wires that don't run everywhere.
row  Ctrl   Alt  Esc  --
row  Shift  Del  T    H
row  --     S    E    Z

pin Ctrl Esc
reach 0 * Alt
reach 1 2-3 T H E
reach 2 2,3 T H E

essential 100  Ctrl Alt Del
essential  80  Ctrl Shift Z
shortcut   40  Ctrl Shift T
shortcut   30  Ctrl Shift S
typing     10  T H E
