import server/scenarios { CommandResult, run_command, start_command }

pub const small: Str = embed "../examples/small.txt"
pub const small_report: Str = embed "../examples/small.out"

pub fn with_tool(scene: fn()) {
  scenarios.run(main, autostart: false, files: [("small.txt", small)], scene)
}

pub fn expect_report(options: Str, input: Str, stdout: Str) {
  with_tool(() => {
    expect run_command(options, input) == CommandResult { stdout }
  })
}

const saved_reports = embed "command/reports/"

// Expects all of the report that's saved in command/reports/, and returns it, so that a test can
// show the lines that it's about.
pub fn checked_report(options: Str, input: Str, saved_as: Str) -> Text {
  (_, bytes) = saved_reports.first_where(((name, _)) => name == "{saved_as}.out")
    else panic("no report is saved as {saved_as}")
  report = bytes.utf8() else panic("a saved report is text")
  expect_report(options, input, report)
  report
}

test "reports on a file or on standard input" with scenarios {
  with_tool(() => {
    expect run_command("small.txt") == CommandResult { stdout: small_report }
    expect run_command("", input: small) == CommandResult { stdout: small_report }
    expect run_command("-", input: small) == CommandResult { stdout: small_report }
  })
}

test "a key that starts outside its reach is a mistake" with scenarios {
  with_tool(() => {
    input = "row Ctrl Alt --\nrow Shift Del --\nreach 0 * Ctrl Shift\nreach 1 1-2 Shift\n"
    expect run_command("", input) == CommandResult {
      exit_code: 1,
      stderr: "phantom-keys: line 3: 'Shift' starts at row 1, column 0, which is outside its reach\n",
    }
  })
}

test "--max-swaps cuts the search short" with scenarios {
  with_tool(() => {
    output = run_command("small.txt --max-swaps 1").stdout
    expect output.contains("1. Swap") and not output.contains("2. Swap")
    expect output.contains("The search stopped at --max-swaps.")
    expect run_command("small.txt --max-swaps -1").exit_code == 2
  })
}

test "a mistake in the description exits with 1, and one in the command with 2" with scenarios {
  with_tool(() => {
    expect run_command("", input: "row A\npin B") == CommandResult {
      exit_code: 1,
      stderr: "phantom-keys: line 2: no key on the grid is named 'B'\n",
    }

    expect run_command("x")
      == CommandResult { exit_code: 2, stderr: "phantom-keys: \"x\": no such file or folder\n" }
  })
}

test "a reader that goes away ends the tool with 141" with scenarios {
  with_tool(() => {
    process = start_command("small.txt")
    process.close_output()
    expect process.wait_for_exit(1m) == 141
  })
}

// Swapping C with D would fix A+B+D, and turn the phantom Y into Power and Z.
test "no swap gives an essential shortcut a new phantom just for weight" with scenarios {
  input = """
    row A B X
    row C -- Y
    row D Power Z
    pin A B X Y Z Power
    essential 9 A B X C
    typing 1 A B D

    """
  expect_report("", input, """
    8 keys on 3 rows and 3 columns

    Keys held  Combinations  Clean  Ambiguous
            1             8      8          0
            2            28     28          0
            3            56     36         20
            4            70      9         61
            5            56      0         56

    Troubled: 2 of 2 listed combinations (1 essential), weight 10 of 10

    A+B+X+C (essential, weight 9)
      phantom Y: row 1 -[C]- column 0 -[A]- row 0 -[X]- column 2

    A+B+D (typing, weight 1)
      phantom Power: row 2 -[D]- column 0 -[A]- row 0 -[B]- column 1

    No single allowed swap improves on that.
      still troubled: A+B+X+C (essential, weight 9)
      still troubled: A+B+D (typing, weight 1)

    """)
}

test "a step may take a phantom from an essential shortcut and leave it another" with scenarios {
  input = """
    row A B X
    row C Power Y
    row D -- --
    pin A B X C Y
    essential 9 A B X C
    typing 1 Power Y B

    """
  expect_report("--moves", input, """
    7 keys on 3 rows and 3 columns

    Keys held  Combinations  Clean  Ambiguous
            1             7      7          0
            2            21     21          0
            3            35     23         12
            4            35      8         27
            5            21      0         21

    Troubled: 2 of 2 listed combinations (1 essential), weight 10 of 10

    A+B+X+C (essential, weight 9)
      phantom Power: row 1 -[C]- column 0 -[A]- row 0 -[B]- column 1
      phantom Y: row 1 -[C]- column 0 -[A]- row 0 -[X]- column 2

    Power+Y+B (typing, weight 1)
      phantom X: row 0 -[B]- column 1 -[Power]- row 1 -[Y]- column 2

    Make these changes in order. You can stop after any of them.

    1. Move Power (row 1, column 1) to row 2, column 1
      fixes Power+Y+B (typing, weight 1)
      now troubled: 1 of 2 listed combinations (1 essential), weight 9 of 10

    The grid after these changes:

    row  A  B      X
    row  C  --     Y
    row  D  Power  --

    The counts after these changes:

    Keys held  Combinations  Clean  Ambiguous
            1             7      7          0
            2            21     21          0
            3            35     27          8
            4            35      9         26
            5            21      0         21

    No single allowed swap or move improves on that.
      still troubled: A+B+X+C (essential, weight 9)

    """)
}

test "no move gives a light essential shortcut a new phantom just for weight" with scenarios {
  input = """
    row A B X
    row C D --
    row Power E F
    pin A B X C D E F
    essential 1 A B X C
    typing 10 Power E A

    """
  expect_report("--moves --min-weight 10", input, """
    8 keys on 3 rows and 3 columns

    Keys held  Combinations  Clean  Ambiguous
            1             8      8          0
            2            28     28          0
            3            56     36         20
            4            70      9         61
            5            56      0         56

    Troubled: 1 of 1 listed combination (0 essential), weight 10 of 10
    Left out: 1 listed combination lighter than 10

    Power+E+A (typing, weight 10)
      phantom B: row 0 -[A]- column 0 -[Power]- row 2 -[E]- column 1

    No single allowed swap or move improves on that.
      still troubled: Power+E+A (typing, weight 10)

    """)
}

test "an essential shortcut that's listed twice doesn't go ahead of a heavier one" with scenarios {
  input = """
    row A B C
    row D E F
    pin D E
    essential 100 C D F
    essential 1 A B D
    essential 1 D B A

    """
  expect_report("", input, """
    6 keys on 2 rows and 3 columns

    Keys held  Combinations  Clean  Ambiguous
            1             6      6          0
            2            15     15          0
            3            20      8         12
            4            15      0         15
            5             6      0          6

    Troubled: 3 of 3 listed combinations (3 essential), weight 102 of 102

    C+D+F (essential, weight 100)
      phantom A: row 0 -[C]- column 2 -[F]- row 1 -[D]- column 0

    A+B+D (essential, weight 1)
      phantom E: row 1 -[D]- column 0 -[A]- row 0 -[B]- column 1

    D+B+A (essential, weight 1)
      phantom E: row 1 -[D]- column 0 -[A]- row 0 -[B]- column 1

    Make these swaps in order. You can stop after any of them.

    1. Swap B (row 0, column 1) with C (row 0, column 2)
      fixes C+D+F (essential, weight 100)
      new phantom F in A+B+D (essential, weight 1)
      new phantom F in D+B+A (essential, weight 1)
      now troubled: 2 of 3 listed combinations (2 essential), weight 2 of 102

    The grid after these swaps:

    row  A  C  B
    row  D  E  F

    No single allowed swap improves on that.
      still troubled: A+B+D (essential, weight 1)
      still troubled: D+B+A (essential, weight 1)

    """)
}

test "the weights of an essential shortcut's listings still add up" with scenarios {
  input = """
    row A B C
    row D E F
    pin D E
    essential 100 C D F
    essential 60 A B D
    essential 60 A B D

    """
  expect_report("", input, """
    6 keys on 2 rows and 3 columns

    Keys held  Combinations  Clean  Ambiguous
            1             6      6          0
            2            15     15          0
            3            20      8         12
            4            15      0         15
            5             6      0          6

    Troubled: 3 of 3 listed combinations (3 essential), weight 220 of 220

    C+D+F (essential, weight 100)
      phantom A: row 0 -[C]- column 2 -[F]- row 1 -[D]- column 0

    A+B+D (essential, weight 60)
      phantom E: row 1 -[D]- column 0 -[A]- row 0 -[B]- column 1

    A+B+D (essential, weight 60)
      phantom E: row 1 -[D]- column 0 -[A]- row 0 -[B]- column 1

    Make these swaps in order. You can stop after any of them.

    1. Swap A (row 0, column 0) with C (row 0, column 2)
      fixes A+B+D (essential, weight 60)
      fixes A+B+D (essential, weight 60)
      now troubled: 1 of 3 listed combinations (1 essential), weight 100 of 220

    The grid after these swaps:

    row  C  B  A
    row  D  E  F

    No single allowed swap improves on that.
      still troubled: C+D+F (essential, weight 100)

    """)
}

test "an invisible character that hides a mistake is pointed out" with scenarios {
  (rest, message) = each(
    ("row C A\u{200b}", "'A<U+200B>' differs from the key 'A' only by invisible characters"),
    ("row C \u{2800}", "a word has a special space or an invisible character in it"),
    (
      "pin A\u{200b}",
      "no key on the grid is named 'A\u{200b}' ('A<U+200B>' has an invisible character in it)",
    ),
  )
  with_tool(() => {
    expect run_command("", input: "row A B\n{rest}\n")
      == CommandResult { exit_code: 1, stderr: "phantom-keys: line 2: {message}\n" }
  })
}

test "files that each begin with a byte order mark can be joined" with scenarios {
  input = "\u{feff}row A B --\nrow C D E\n\u{feff}# my list\nessential 1 A B C\n\u{feff}pin B\n"
  expect_report("", input, """
    5 keys on 2 rows and 3 columns

    Keys held  Combinations  Clean  Ambiguous
            1             5      5          0
            2            10     10          0
            3            10      6          4
            4             5      0          5
            5             1      0          1

    Troubled: 1 of 1 listed combination (1 essential), weight 1 of 1

    A+B+C (essential, weight 1)
      phantom D: row 1 -[C]- column 0 -[A]- row 0 -[B]- column 1

    Make these swaps in order. You can stop after any of them.

    1. Swap A (row 0, column 0) with E (row 1, column 2)
      fixes A+B+C (essential, weight 1)
      now troubled: 0 of 1 listed combination

    The grid after these swaps:

    row  E  B  --
    row  C  D  A

    Every listed combination is now clean.

    """)
}
