import server/scenarios { CommandResult, run_command, start_command }
import ./audit
import ./drawn

const small: Str = embed "../examples/small.txt"
const small_report: Str = embed "../examples/small.out"
const reach: Str = embed "../examples/reach.txt"
const reach_report: Str = embed "../examples/reach.out"
const reach_moves_report: Str = embed "../examples/reach-moves.out"

fn with_tool(scene: fn()) {
  scenarios.run(main, autostart: false, files: [("small.txt", small)], scene)
}

test "reports on a file or on standard input" with scenarios {
  with_tool(() => {
    expect run_command("small.txt") == CommandResult { stdout: small_report }
    expect run_command("", input: small) == CommandResult { stdout: small_report }
    expect run_command("-", input: small) == CommandResult { stdout: small_report }
  })
}

fn check_drawn(seed: u64, max_swaps: Size?, may_move: Bool) -> Text {
  given = drawn.description(seed)
  var options = max_swaps.map(limit => "--max-swaps {limit}") else ""
  if may_move { options.add(" --moves") }
  outcome = run_command(options, input: given.text)
  expect outcome.exit_code == 0 and outcome.stderr == ""
  audit.check_report(given, max_swaps, may_move, outcome.stdout)
  outcome.stdout
}

type SwapLimit = Int where 0 <= it <= 3

test "the report on a drawn description keeps every rule" (seed: u64, limit: SwapLimit?)
    with scenarios {
  with_tool(() => {
    for may_move in [false, true] { _ = check_drawn(seed, limit, may_move) }
  })
}

// The test above would pass on descriptions that were too easy to need these lines.
test "drawn descriptions lead to every kind of line" with scenarios {
  set_time_limit(120s)
  with_tool(() => {
    reports = List.filled_by(
      150,
      seed => check_drawn(u64(seed), if seed % 5 == 0 { 1 } else { none }, may_move: false),
    )
    for start in [
      "  phantom", "  masked", "  fixes", "  breaks", "  still troubled", "3. Swap", "No swaps",
      "No single", "The search stopped", "Every listed",
    ] {
      expect reports.any(report => report.contains("\n{start}"))
    }
  })
}

test "drawn descriptions lead to every kind of line with --moves" with scenarios {
  set_time_limit(120s)
  with_tool(() => {
    reports = List.filled_by(150, seed => check_drawn(u64(seed), none, may_move: true))
    for start in ["1. Swap", "2. Move", "  breaks", "The counts after", "No single", "No swaps"] {
      expect reports.any(report => report.contains("\n{start}"))
    }

    expect reports.any(report => report.contains("\n1. Swap") and not report.contains("The counts"))
  })
}

test "swaps and moves keep each key within its reach" with scenarios {
  with_tool(() => {
    expect run_command("", input: reach) == CommandResult { stdout: reach_report }
    expect run_command("--moves", input: reach) == CommandResult { stdout: reach_moves_report }
  })
}

test "a key that starts outside its reach is a mistake" with scenarios {
  with_tool(() => {
    input = "row Ctrl Alt --\nrow Shift Del --\nreach 0 * Ctrl Shift\nreach 1 1-2 Shift\n"
    expect run_command("", input) == CommandResult {
      exit_code: 1,
      stderr: "phantom-keys: line 3: 'Shift' starts at row 1, column 0, which is outside its reach\n",
    }
  })
}

test "--max-swaps cuts the search short" with scenarios {
  with_tool(() => {
    output = run_command("small.txt --max-swaps 1").stdout
    expect output.contains("1. Swap") and not output.contains("2. Swap")
    expect output.contains("The search stopped at --max-swaps.")
    expect run_command("small.txt --max-swaps -1").exit_code == 2
  })
}

test "a mistake in the description exits with 1, and one in the command with 2" with scenarios {
  with_tool(() => {
    expect run_command("", input: "row A\npin B") == CommandResult {
      exit_code: 1,
      stderr: "phantom-keys: line 2: no key on the grid is named 'B'\n",
    }

    expect run_command("x")
      == CommandResult { exit_code: 2, stderr: "phantom-keys: \"x\": no such file or folder\n" }
  })
}

test "a reader that goes away ends the tool with 141" with scenarios {
  with_tool(() => {
    process = start_command("small.txt")
    process.close_output()
    expect process.wait_for_exit(1m) == 141
  })
}

fn expect_report(options: Str, input: Str, stdout: Str) {
  with_tool(() => {
    expect run_command(options, input) == CommandResult { stdout }
  })
}

test "an emptied crossing is no phantom, and the counts are given again" with scenarios {
  input = "row A B --\nrow C D --\nessential 1 A B C\n"
  expect_report("--moves", input, """
    4 keys on 2 rows and 3 columns

    Keys held  Combinations  Clean  Ambiguous
            1             4      4          0
            2             6      6          0
            3             4      0          4
            4             1      0          1
            5             0      0          0

    Troubled: 1 of 1 listed combination (1 essential), weight 1 of 1

    A+B+C (essential, weight 1)
      phantom D: row 1 -[C]- column 0 -[A]- row 0 -[B]- column 1

    Make these changes in order. You can stop after any of them.

    1. Move D (row 1, column 1) to row 0, column 2
      fixes A+B+C (essential, weight 1)
      now troubled: 0 of 1 listed combination

    The grid after these changes:

    row  A  B   D
    row  C  --  --

    The counts after these changes:

    Keys held  Combinations  Clean  Ambiguous
            1             4      4          0
            2             6      6          0
            3             4      4          0
            4             1      1          0
            5             0      0          0

    Every listed combination is now clean.

    """)
}

test "a move goes where it leaves the fewest ambiguous triples" with scenarios {
  input = "row A B C\nrow D -- --\nrow E F --\npin C E\ntyping 3 B E F\n"
  expect_report("--moves", input, """
    6 keys on 3 rows and 3 columns

    Keys held  Combinations  Clean  Ambiguous
            1             6      6          0
            2            15     15          0
            3            20     16          4
            4            15      6          9
            5             6      0          6

    Troubled: 1 of 1 listed combination (0 essential), weight 3 of 3

    B+E+F (typing, weight 3)
      phantom A: row 0 -[B]- column 1 -[F]- row 2 -[E]- column 0

    Make these changes in order. You can stop after any of them.

    1. Move A (row 0, column 0) to row 1, column 2
      fixes B+E+F (typing, weight 3)
      now troubled: 0 of 1 listed combination

    The grid after these changes:

    row  --  B   C
    row  D   --  A
    row  E   F   --

    The counts after these changes:

    Keys held  Combinations  Clean  Ambiguous
            1             6      6          0
            2            15     15          0
            3            20     20          0
            4            15     15          0
            5             6      0          6

    Every listed combination is now clean.

    """)
}

test "a move may fill the crossing that an earlier one left" with scenarios {
  input = "row -- A B\nrow C D E\nrow F G H\npin A C D H\ntyping 1 D E H\nshortcut 3 B G H\n"
  expect_report("--moves", input, """
    8 keys on 3 rows and 3 columns

    Keys held  Combinations  Clean  Ambiguous
            1             8      8          0
            2            28     28          0
            3            56     36         20
            4            70      9         61
            5            56      0         56

    Troubled: 2 of 2 listed combinations (0 essential), weight 4 of 4

    B+G+H (shortcut, weight 3)
      phantom A: row 0 -[B]- column 2 -[H]- row 2 -[G]- column 1

    D+E+H (typing, weight 1)
      phantom G: row 2 -[H]- column 2 -[E]- row 1 -[D]- column 1

    Make these changes in order. You can stop after any of them.

    1. Move B (row 0, column 2) to row 0, column 0
      fixes B+G+H (shortcut, weight 3)
      now troubled: 1 of 2 listed combinations (0 essential), weight 1 of 4

    2. Move E (row 1, column 2) to row 0, column 2
      fixes D+E+H (typing, weight 1)
      now troubled: 0 of 2 listed combinations

    The grid after these changes:

    row  B  A  E
    row  C  D  --
    row  F  G  H

    The counts after these changes:

    Keys held  Combinations  Clean  Ambiguous
            1             8      8          0
            2            28     28          0
            3            56     36         20
            4            70      9         61
            5            56      0         56

    Every listed combination is now clean.

    """)
}

test "--max-swaps counts a move, which may break a combination without its key" with scenarios {
  input = "row A -- B\nrow C D E\nrow F G H\npin A B D E G\ntyping 5 B D E\ntyping 9 C E H\n"
  expect_report("--moves --max-swaps 1", input, """
    8 keys on 3 rows and 3 columns

    Keys held  Combinations  Clean  Ambiguous
            1             8      8          0
            2            28     28          0
            3            56     36         20
            4            70      9         61
            5            56      0         56

    Troubled: 1 of 2 listed combinations (0 essential), weight 9 of 14

    C+E+H (typing, weight 9)
      phantom F: row 2 -[H]- column 2 -[E]- row 1 -[C]- column 0

    Make these changes in order. You can stop after any of them.

    1. Move F (row 2, column 0) to row 0, column 1
      fixes C+E+H (typing, weight 9)
      breaks B+D+E (typing, weight 5)
      now troubled: 1 of 2 listed combinations (0 essential), weight 5 of 14

    The grid after these changes:

    row  A   F  B
    row  C   D  E
    row  --  G  H

    The counts after these changes:

    Keys held  Combinations  Clean  Ambiguous
            1             8      8          0
            2            28     28          0
            3            56     36         20
            4            70      9         61
            5            56      0         56

    The search stopped at --max-swaps.
      still troubled: B+D+E (typing, weight 5)

    """)
}

test "a move doesn't break an essential shortcut without its key" with scenarios {
  input = "row A -- B\nrow C D E\nrow F G H\npin A B D E G\nessential 5 B D E\ntyping 9 C E H\n"
  expect_report("--moves", input, """
    8 keys on 3 rows and 3 columns

    Keys held  Combinations  Clean  Ambiguous
            1             8      8          0
            2            28     28          0
            3            56     36         20
            4            70      9         61
            5            56      0         56

    Troubled: 1 of 2 listed combinations (0 essential), weight 9 of 14

    C+E+H (typing, weight 9)
      phantom F: row 2 -[H]- column 2 -[E]- row 1 -[C]- column 0

    No single allowed swap or move improves on that.
      still troubled: C+E+H (typing, weight 9)

    """)
}
