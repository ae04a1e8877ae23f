# An invented laptop keyboard.
row  Esc   F1  F2  F3  F4  F5  F6  F7  F8  F9    F10    F11        --    LCtrl  --      --
row  `     1   2   3   4   5   6   7   8   9     0      F12        --    --     LShift  --
row  Tab   Q   W   E   R   T   Y   U   I   O     P      Del        LAlt  --     --      --
row  Caps  A   S   D   F   G   H   J   K   L     ;      Backspace  --    --     --      Fn
row  --    Z   X   C   V   B   N   M   ,   .     /      Enter      --    RCtrl  --      --
row  Super --  --  --  --  --  -   =   [   ]     '      \          --    --     RShift  --
row  Space --  --  --  --  --  --  Up  --  Left  Right  Down       RAlt  --     --      --
row  Power --  --  --  --  --  --  --  --  Home  End    PgUp       PgDn  PrtSc  Insert  --

pin Power Fn Esc

essential 100  LCtrl LAlt Del
essential  90  LCtrl LShift Esc
essential  60  LAlt PrtSc B
essential  50  LAlt LShift Tab
essential  40  RCtrl RAlt Del Enter

shortcut   80  LCtrl LShift T
shortcut   70  LCtrl LShift Z
shortcut   50  Super LShift S
shortcut   45  W A Space
shortcut   45  W D Space
shortcut   40  W A Q
shortcut   40  W D E
shortcut   35  W D R
shortcut   30  LShift W A Tab
shortcut   30  Up Left Space
shortcut   10  S D F J K L

typing     35  T H E
typing     16  A N D
typing     11  I N G
typing      8  H E R
typing      7  I O N
typing      6  E N T
typing      5  F O R
typing      5  W A S
typing      4  Y O U
typing      4  R E D
typing      3  E S T
