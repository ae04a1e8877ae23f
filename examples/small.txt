# Each row line is a row wire, and each position in it is a column wire.
row  Ctrl   Alt  Esc  --
row  Shift  Del  T    H
row  --     S    E    Z

pin Ctrl Esc

essential 100  Ctrl Alt Del
essential  80  Ctrl Shift Z
shortcut   40  Ctrl Shift T
shortcut   30  Ctrl Shift S
typing     10  T H E
