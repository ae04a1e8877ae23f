import server/scenarios { CommandResult, run_command, start_command }

const small: Str = embed "../examples/small.txt"
const small_report: Str = embed "../examples/small.out"

pub fn with_tool(scene: fn()) {
  scenarios.run(main, autostart: false, files: [("small.txt", small)], scene)
}

pub fn expect_report(options: Str, input: Str, stdout: Str) {
  with_tool(() => {
    expect run_command(options, input) == CommandResult { stdout }
  })
}

const saved_reports = embed "command/reports/"

// Expects all of the report that's saved in command/reports/, and returns it, so that a test can
// show the lines that it's about.
pub fn checked_report(options: Str, input: Str, saved_as: Str) -> Text {
  (_, bytes) = saved_reports.first_where(((name, _)) => name == "{saved_as}.out")
    else panic("no report is saved as {saved_as}")
  report = bytes.utf8() else panic("a saved report is text")
  expect_report(options, input, report)
  report
}

test "reports on a file or on standard input" with scenarios {
  with_tool(() => {
    expect run_command("small.txt") == CommandResult { stdout: small_report }
    expect run_command("", input: small) == CommandResult { stdout: small_report }
    expect run_command("-", input: small) == CommandResult { stdout: small_report }
  })
}

test "a key that starts outside its reach is a mistake" with scenarios {
  with_tool(() => {
    input = "row Ctrl Alt --\nrow Shift Del --\nreach 0 * Ctrl Shift\nreach 1 1-2 Shift\n"
    expect run_command("", input) == CommandResult {
      exit_code: 1,
      stderr: "phantom-keys: line 3: 'Shift' starts at row 1, column 0, which is outside its reach\n",
    }
  })
}

test "--max-swaps cuts the search short" with scenarios {
  with_tool(() => {
    output = run_command("small.txt --max-swaps 1").stdout
    expect output.contains("1. Swap") and not output.contains("2. Swap")
    expect output.contains("The search stopped at --max-swaps.")
    expect run_command("small.txt --max-swaps -1").exit_code == 2
  })
}

test "a mistake in the description exits with 1, and one in the command with 2" with scenarios {
  with_tool(() => {
    expect run_command("", input: "row A\npin B") == CommandResult {
      exit_code: 1,
      stderr: "phantom-keys: line 2: no key on the grid is named 'B'\n",
    }

    expect run_command("x")
      == CommandResult { exit_code: 2, stderr: "phantom-keys: \"x\": no such file or folder\n" }
  })
}

test "a reader that goes away ends the tool with 141" with scenarios {
  with_tool(() => {
    process = start_command("small.txt")
    process.close_output()
    expect process.wait_for_exit(1m) == 141
  })
}

test "--min-weight leaves a light combination out of every line and total" with scenarios {
  expect_report(
    "--min-weight 20 small.txt",
    "",
    """
      10 keys on 3 rows and 4 columns

      Keys held  Combinations  Clean  Ambiguous
              1            10     10          0
              2            45     45          0
              3           120     92         28
              4           210     71        139
              5           252     12        240

      Troubled: 2 of 4 listed combinations (1 essential), weight 140 of 250
      Left out: 1 listed combination lighter than 20

      Ctrl+Alt+Del (essential, weight 100)
        phantom Shift: row 1 -[Del]- column 1 -[Alt]- row 0 -[Ctrl]- column 0

      Ctrl+Shift+T (shortcut, weight 40)
        phantom Esc: row 0 -[Ctrl]- column 0 -[Shift]- row 1 -[T]- column 2

      Make these swaps in order. You can stop after any of them.

      1. Swap Alt (row 0, column 1) with H (row 1, column 3)
        fixes Ctrl+Alt+Del (essential, weight 100)
        now troubled: 1 of 4 listed combinations (0 essential), weight 40 of 250

      2. Swap T (row 1, column 2) with E (row 2, column 2)
        fixes Ctrl+Shift+T (shortcut, weight 40)
        now troubled: 0 of 4 listed combinations

      The grid after these swaps:

      row  Ctrl   H    Esc  --
      row  Shift  Del  E    Alt
      row  --     S    T    Z

      Every combination of weight 20 or more is now clean.

      """,
  )
}

test "a listing at the cut-off stays, and a repeated one is judged by its own weight"
    with scenarios {
  input = "row A B C\nrow D E --\nrow -- F G\nshortcut 10 A B D\ntyping 9 A B E\ntyping 9 A B E\n"
  expect_report("--min-weight 10", input, """
    7 keys on 3 rows and 3 columns

    Keys held  Combinations  Clean  Ambiguous
            1             7      7          0
            2            21     21          0
            3            35     27          8
            4            35      9         26
            5            21      0         21

    Troubled: 1 of 1 listed combination (0 essential), weight 10 of 10
    Left out: 2 listed combinations lighter than 10

    A+B+D (shortcut, weight 10)
      phantom E: row 1 -[D]- column 0 -[A]- row 0 -[B]- column 1

    Make these swaps in order. You can stop after any of them.

    1. Swap A (row 0, column 0) with C (row 0, column 2)
      fixes A+B+D (shortcut, weight 10)
      now troubled: 0 of 1 listed combination

    The grid after these swaps:

    row  C   B  A
    row  D   E  --
    row  --  F  G

    Every combination of weight 10 or more is now clean.

    """)
}

test "light combinations don't count in the tie on the moved keys' weight" with scenarios {
  input = """
    row A B --
    row C D --
    row -- -- E
    pin A B D
    shortcut 10 A B C
    typing 9 A B E
    typing 9 A D E

    """
  expect_report("--min-weight 10", input, """
    5 keys on 3 rows and 3 columns

    Keys held  Combinations  Clean  Ambiguous
            1             5      5          0
            2            10     10          0
            3            10      6          4
            4             5      0          5
            5             1      0          1

    Troubled: 1 of 1 listed combination (0 essential), weight 10 of 10
    Left out: 2 listed combinations lighter than 10

    A+B+C (shortcut, weight 10)
      phantom D: row 1 -[C]- column 0 -[A]- row 0 -[B]- column 1

    Make these swaps in order. You can stop after any of them.

    1. Swap C (row 1, column 0) with E (row 2, column 2)
      fixes A+B+C (shortcut, weight 10)
      now troubled: 0 of 1 listed combination

    The grid after these swaps:

    row  A   B   --
    row  E   D   --
    row  --  --  C

    Every combination of weight 10 or more is now clean.

    """)
}

test "the cut-off is printed with commas" with scenarios {
  input = "row A B --\nrow C D --\nrow -- -- E\nshortcut 2000 A B C\ntyping 999 A D\n"
  expect_report("--min-weight 1000", input, """
    5 keys on 3 rows and 3 columns

    Keys held  Combinations  Clean  Ambiguous
            1             5      5          0
            2            10     10          0
            3            10      6          4
            4             5      0          5
            5             1      0          1

    Troubled: 1 of 1 listed combination (0 essential), weight 2,000 of 2,000
    Left out: 1 listed combination lighter than 1,000

    A+B+C (shortcut, weight 2,000)
      phantom D: row 1 -[C]- column 0 -[A]- row 0 -[B]- column 1

    Make these swaps in order. You can stop after any of them.

    1. Swap A (row 0, column 0) with E (row 2, column 2)
      fixes A+B+C (shortcut, weight 2,000)
      now troubled: 0 of 1 listed combination

    The grid after these swaps:

    row  E   B   --
    row  C   D   --
    row  --  --  A

    Every combination of weight 1,000 or more is now clean.

    """)
}

test "--min-weight works with --moves, --max-swaps and reach lines" with scenarios {
  input = """
    row A B -- --
    row C D -- --
    row -- -- E F
    row -- -- G H
    reach 0-1 * A B C D
    essential 50 A B C
    shortcut 20 E F G
    typing 4 E F H
    typing 3 B C D

    """
  expect_report("--min-weight 5 --moves --max-swaps 1", input, """
    8 keys on 4 rows and 4 columns

    Keys held  Combinations  Clean  Ambiguous
            1             8      8          0
            2            28     28          0
            3            56     48          8
            4            70     36         34
            5            56      0         56

    Troubled: 2 of 2 listed combinations (1 essential), weight 70 of 70
    Left out: 2 listed combinations lighter than 5

    A+B+C (essential, weight 50)
      phantom D: row 1 -[C]- column 0 -[A]- row 0 -[B]- column 1

    E+F+G (shortcut, weight 20)
      phantom H: row 3 -[G]- column 2 -[E]- row 2 -[F]- column 3

    Make these changes in order. You can stop after any of them.

    1. Move D (row 1, column 1) to row 0, column 2
      fixes A+B+C (essential, weight 50)
      now troubled: 1 of 2 listed combinations (0 essential), weight 20 of 70

    The grid after these changes:

    row  A   B   D   --
    row  C   --  --  --
    row  --  --  E   F
    row  --  --  G   H

    The counts after these changes:

    Keys held  Combinations  Clean  Ambiguous
            1             8      8          0
            2            28     28          0
            3            56     52          4
            4            70     53         17
            5            56     28         28

    The search stopped at --max-swaps.
      still troubled: E+F+G (shortcut, weight 20)

    """)
}

test "no swaps are needed if every combination is light" with scenarios {
  input = "row A B --\nrow C D --\nshortcut 7 A B C\n"
  expect_report("--min-weight 8 --moves", input, """
    4 keys on 2 rows and 3 columns

    Keys held  Combinations  Clean  Ambiguous
            1             4      4          0
            2             6      6          0
            3             4      0          4
            4             1      0          1
            5             0      0          0

    Troubled: 0 of 0 listed combinations
    Left out: 1 listed combination lighter than 8

    No swaps are needed.

    """)
}

test "--min-weight takes what a weight can be, and nothing else" with scenarios {
  with_tool(() => {
    input = "row A B\nrow C D\nshortcut 7 A B C\n"
    for value in [
      "0", "-1", "1.5", "1e3", "1,000", "1_000", "0x10", "ten", "9223372036854775808", "",
    ] {
      outcome = run_command("--min-weight {value}", input)
      expect outcome.exit_code == 2 and outcome.stdout == ""
      expect outcome.stderr.contains("--min-weight")
    }

    for value in ["8", "08", "+8", "{Int.max_value()}"] {
      expect run_command("--min-weight {value}", input).stdout.contains("\nLeft out: 1 ")
    }
  })
}

test "a mistake on a light line is still a mistake" with scenarios {
  with_tool(() => {
    input = "row A B\nrow C D\nshortcut 20 A B C\ntyping 1 A Zed\n"
    expect run_command("--min-weight 10", input) == CommandResult {
      exit_code: 1,
      stderr: "phantom-keys: line 4: no key on the grid is named 'Zed'\n",
    }
  })
}

test "--min-weight changes nothing if nothing is light" with scenarios {
  expect_report("--min-weight {each(1, 10)}", small, small_report)
}

// Swapping C with D would fix A+B+D, and turn the phantom Y into Power and Z.
test "no swap gives an essential shortcut a new phantom just for weight" with scenarios {
  input = """
    row A B X
    row C -- Y
    row D Power Z
    pin A B X Y Z Power
    essential 9 A B X C
    typing 1 A B D

    """
  expect_report("", input, """
    8 keys on 3 rows and 3 columns

    Keys held  Combinations  Clean  Ambiguous
            1             8      8          0
            2            28     28          0
            3            56     36         20
            4            70      9         61
            5            56      0         56

    Troubled: 2 of 2 listed combinations (1 essential), weight 10 of 10

    A+B+X+C (essential, weight 9)
      phantom Y: row 1 -[C]- column 0 -[A]- row 0 -[X]- column 2

    A+B+D (typing, weight 1)
      phantom Power: row 2 -[D]- column 0 -[A]- row 0 -[B]- column 1

    No single allowed swap improves on that.
      still troubled: A+B+X+C (essential, weight 9)
      still troubled: A+B+D (typing, weight 1)

    """)
}

test "a step may take a phantom from an essential shortcut and leave it another" with scenarios {
  input = """
    row A B X
    row C Power Y
    row D -- --
    pin A B X C Y
    essential 9 A B X C
    typing 1 Power Y B

    """
  expect_report("--moves", input, """
    7 keys on 3 rows and 3 columns

    Keys held  Combinations  Clean  Ambiguous
            1             7      7          0
            2            21     21          0
            3            35     23         12
            4            35      8         27
            5            21      0         21

    Troubled: 2 of 2 listed combinations (1 essential), weight 10 of 10

    A+B+X+C (essential, weight 9)
      phantom Power: row 1 -[C]- column 0 -[A]- row 0 -[B]- column 1
      phantom Y: row 1 -[C]- column 0 -[A]- row 0 -[X]- column 2

    Power+Y+B (typing, weight 1)
      phantom X: row 0 -[B]- column 1 -[Power]- row 1 -[Y]- column 2

    Make these changes in order. You can stop after any of them.

    1. Move Power (row 1, column 1) to row 2, column 1
      fixes Power+Y+B (typing, weight 1)
      now troubled: 1 of 2 listed combinations (1 essential), weight 9 of 10

    The grid after these changes:

    row  A  B      X
    row  C  --     Y
    row  D  Power  --

    The counts after these changes:

    Keys held  Combinations  Clean  Ambiguous
            1             7      7          0
            2            21     21          0
            3            35     27          8
            4            35      9         26
            5            21      0         21

    No single allowed swap or move improves on that.
      still troubled: A+B+X+C (essential, weight 9)

    """)
}

test "no move gives a light essential shortcut a new phantom just for weight" with scenarios {
  input = """
    row A B X
    row C D --
    row Power E F
    pin A B X C D E F
    essential 1 A B X C
    typing 10 Power E A

    """
  expect_report("--moves --min-weight 10", input, """
    8 keys on 3 rows and 3 columns

    Keys held  Combinations  Clean  Ambiguous
            1             8      8          0
            2            28     28          0
            3            56     36         20
            4            70      9         61
            5            56      0         56

    Troubled: 1 of 1 listed combination (0 essential), weight 10 of 10
    Left out: 1 listed combination lighter than 10

    Power+E+A (typing, weight 10)
      phantom B: row 0 -[A]- column 0 -[Power]- row 2 -[E]- column 1

    No single allowed swap or move improves on that.
      still troubled: Power+E+A (typing, weight 10)

    """)
}

test "an essential shortcut that's listed twice doesn't go ahead of a heavier one" with scenarios {
  input = """
    row A B C
    row D E F
    pin D E
    essential 100 C D F
    essential 1 A B D
    essential 1 D B A

    """
  expect_report("", input, """
    6 keys on 2 rows and 3 columns

    Keys held  Combinations  Clean  Ambiguous
            1             6      6          0
            2            15     15          0
            3            20      8         12
            4            15      0         15
            5             6      0          6

    Troubled: 3 of 3 listed combinations (3 essential), weight 102 of 102

    C+D+F (essential, weight 100)
      phantom A: row 0 -[C]- column 2 -[F]- row 1 -[D]- column 0

    A+B+D (essential, weight 1)
      phantom E: row 1 -[D]- column 0 -[A]- row 0 -[B]- column 1

    D+B+A (essential, weight 1)
      phantom E: row 1 -[D]- column 0 -[A]- row 0 -[B]- column 1

    Make these swaps in order. You can stop after any of them.

    1. Swap B (row 0, column 1) with C (row 0, column 2)
      fixes C+D+F (essential, weight 100)
      new phantom F in A+B+D (essential, weight 1)
      new phantom F in D+B+A (essential, weight 1)
      now troubled: 2 of 3 listed combinations (2 essential), weight 2 of 102

    The grid after these swaps:

    row  A  C  B
    row  D  E  F

    No single allowed swap improves on that.
      still troubled: A+B+D (essential, weight 1)
      still troubled: D+B+A (essential, weight 1)

    """)
}

test "the weights of an essential shortcut's listings still add up" with scenarios {
  input = """
    row A B C
    row D E F
    pin D E
    essential 100 C D F
    essential 60 A B D
    essential 60 A B D

    """
  expect_report("", input, """
    6 keys on 2 rows and 3 columns

    Keys held  Combinations  Clean  Ambiguous
            1             6      6          0
            2            15     15          0
            3            20      8         12
            4            15      0         15
            5             6      0          6

    Troubled: 3 of 3 listed combinations (3 essential), weight 220 of 220

    C+D+F (essential, weight 100)
      phantom A: row 0 -[C]- column 2 -[F]- row 1 -[D]- column 0

    A+B+D (essential, weight 60)
      phantom E: row 1 -[D]- column 0 -[A]- row 0 -[B]- column 1

    A+B+D (essential, weight 60)
      phantom E: row 1 -[D]- column 0 -[A]- row 0 -[B]- column 1

    Make these swaps in order. You can stop after any of them.

    1. Swap A (row 0, column 0) with C (row 0, column 2)
      fixes A+B+D (essential, weight 60)
      fixes A+B+D (essential, weight 60)
      now troubled: 1 of 3 listed combinations (1 essential), weight 100 of 220

    The grid after these swaps:

    row  C  B  A
    row  D  E  F

    No single allowed swap improves on that.
      still troubled: C+D+F (essential, weight 100)

    """)
}

test "an invisible character that hides a mistake is pointed out" with scenarios {
  (rest, message) = each(
    ("row C A\u{200b}", "'A<U+200B>' differs from the key 'A' only by invisible characters"),
    ("row C \u{2800}", "a word has a special space or an invisible character in it"),
    (
      "pin A\u{200b}",
      "no key on the grid is named 'A\u{200b}' ('A<U+200B>' has an invisible character in it)",
    ),
  )
  with_tool(() => {
    expect run_command("", input: "row A B\n{rest}\n")
      == CommandResult { exit_code: 1, stderr: "phantom-keys: line 2: {message}\n" }
  })
}

test "files that each begin with a byte order mark can be joined" with scenarios {
  input = "\u{feff}row A B --\nrow C D E\n\u{feff}# my list\nessential 1 A B C\n\u{feff}pin B\n"
  expect_report("", input, """
    5 keys on 2 rows and 3 columns

    Keys held  Combinations  Clean  Ambiguous
            1             5      5          0
            2            10     10          0
            3            10      6          4
            4             5      0          5
            5             1      0          1

    Troubled: 1 of 1 listed combination (1 essential), weight 1 of 1

    A+B+C (essential, weight 1)
      phantom D: row 1 -[C]- column 0 -[A]- row 0 -[B]- column 1

    Make these swaps in order. You can stop after any of them.

    1. Swap A (row 0, column 0) with E (row 1, column 2)
      fixes A+B+C (essential, weight 1)
      now troubled: 0 of 1 listed combination

    The grid after these swaps:

    row  E  B  --
    row  C  D  A

    Every listed combination is now clean.

    """)
}
