// Tests of the command's input, output and exit codes, and helpers for those in command/, which
// has a file for each other subject.
import server/scenarios { CommandResult, run_command, start_command }

pub const small: Str = embed "../examples/small.txt"
pub const small_report: Str = embed "../examples/small.out"

pub fn with_tool(scene: fn()) {
  scenarios.run(main, autostart: false, files: [("small.txt", small)], scene)
}

pub fn expect_report(options: Str, input: Str, stdout: Str) {
  with_tool(() => {
    expect run_command(options, input) == CommandResult { stdout }
  })
}

const saved_reports = embed "command/reports/"

// Expects all of the report that's saved in command/reports/, and returns it, so that a test can
// show the lines that it's about.
pub fn checked_report(options: Str, input: Str, saved_as: Str) -> Text {
  (_, bytes) = saved_reports.first_where(((name, _)) => name == "{saved_as}.out")
    else panic("no report is saved as {saved_as}")
  report = bytes.utf8() else panic("a saved report is text")
  expect_report(options, input, report)
  report
}

test "reports on a file or on standard input" with scenarios {
  with_tool(() => {
    expect run_command("small.txt") == CommandResult { stdout: small_report }
    expect run_command("", input: small) == CommandResult { stdout: small_report }
    expect run_command("-", input: small) == CommandResult { stdout: small_report }
  })
}

test "--max-swaps cuts the search short" with scenarios {
  with_tool(() => {
    output = run_command("small.txt --max-swaps 1").stdout
    expect output.contains("1. Swap") and not output.contains("2. Swap")
    expect output.contains("The search stopped at --max-swaps.")
    expect run_command("small.txt --max-swaps -1").exit_code == 2
  })
}

test "--max-swaps 0 only explains the trouble" with scenarios {
  input = "row A B --\nrow -- C D\nrow E -- F\ntyping 4 A B C D F\n"
  report = checked_report("--max-swaps 0", input, saved_as: "no_steps")
  expect report.contains("  phantom E: row 2 -[F]- column 2 -[D]- row 1 -[C]-")
  expect report.contains("The search stopped at --max-swaps.")
}

test "a mistake in the description exits with 1, and one in the command with 2" with scenarios {
  with_tool(() => {
    expect run_command("", input: "row A\npin B") == CommandResult {
      exit_code: 1,
      stderr: "phantom-keys: line 2: no key on the grid is named 'B'\n",
    }

    expect run_command("x")
      == CommandResult { exit_code: 2, stderr: "phantom-keys: \"x\": no such file or folder\n" }
  })
}

test "a reader that goes away ends the tool with 141" with scenarios {
  with_tool(() => {
    process = start_command("small.txt")
    process.close_output()
    expect process.wait_for_exit(1m) == 141
  })
}
