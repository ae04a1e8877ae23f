import server/scenarios { CommandResult, run_command, start_command }
import ./audit
import ./drawn

const small: Str = embed "../examples/small.txt"
const small_report: Str = embed "../examples/small.out"
const reach: Str = embed "../examples/reach.txt"
const reach_report: Str = embed "../examples/reach.out"

fn with_tool(scene: fn()) {
  scenarios.run(main, autostart: false, files: [("small.txt", small)], scene)
}

test "reports on a file or on standard input" with scenarios {
  with_tool(() => {
    expect run_command("small.txt") == CommandResult { stdout: small_report }
    expect run_command("", input: small) == CommandResult { stdout: small_report }
    expect run_command("-", input: small) == CommandResult { stdout: small_report }
  })
}

fn check_drawn(seed: u64, max_swaps: Size?) -> Text {
  given = drawn.description(seed)
  options = max_swaps.map(limit => "--max-swaps {limit}") else ""
  outcome = run_command(options, input: given.text)
  expect outcome.exit_code == 0 and outcome.stderr == ""
  audit.check_report(given, max_swaps, outcome.stdout)
  outcome.stdout
}

type SwapLimit = Int where 0 <= it <= 3

test "the report on a drawn description keeps every rule" (seed: u64, limit: SwapLimit?)
    with scenarios {
  with_tool(() => { _ = check_drawn(seed, limit) })
}

// The test above would pass on descriptions that were too easy to need these lines.
test "drawn descriptions lead to every kind of line" with scenarios {
  set_time_limit(120s)
  with_tool(() => {
    reports =
      List.filled_by(150, seed => check_drawn(u64(seed), if seed % 5 == 0 { 1 } else { none }))
    for start in [
      "  phantom", "  masked", "  fixes", "  breaks", "  still troubled", "3. Swap", "No swaps",
      "No single", "The search stopped", "Every listed",
    ] {
      expect reports.any(report => report.contains("\n{start}"))
    }
  })
}

test "swaps keep each key within its reach" with scenarios {
  with_tool(() => {
    expect run_command("", input: reach) == CommandResult { stdout: reach_report }
  })
}

test "a key that starts outside its reach is a mistake" with scenarios {
  with_tool(() => {
    input = "row Ctrl Alt --\nrow Shift Del --\nreach 0 * Ctrl Shift\nreach 1 1-2 Shift\n"
    expect run_command("", input) == CommandResult {
      exit_code: 1,
      stderr: "phantom-keys: line 3: 'Shift' starts at row 1, column 0, which is outside its reach\n",
    }
  })
}

test "--max-swaps cuts the search short" with scenarios {
  with_tool(() => {
    output = run_command("small.txt --max-swaps 1").stdout
    expect output.contains("1. Swap") and not output.contains("2. Swap")
    expect output.contains("The search stopped at --max-swaps.")
    expect run_command("small.txt --max-swaps -1").exit_code == 2
  })
}

test "a mistake in the description exits with 1, and one in the command with 2" with scenarios {
  with_tool(() => {
    expect run_command("", input: "row A\npin B") == CommandResult {
      exit_code: 1,
      stderr: "phantom-keys: line 2: no key on the grid is named 'B'\n",
    }

    expect run_command("x")
      == CommandResult { exit_code: 2, stderr: "phantom-keys: \"x\": no such file or folder\n" }
  })
}

test "a reader that goes away ends the tool with 141" with scenarios {
  with_tool(() => {
    process = start_command("small.txt")
    process.close_output()
    expect process.wait_for_exit(1m) == 141
  })
}
