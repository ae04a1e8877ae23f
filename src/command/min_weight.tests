// The command with --min-weight. essentials.tests has the light essential shortcuts.
import server/scenarios { CommandResult, run_command }
import ../main { checked_report, expect_report, small, small_report, with_tool }

test "--min-weight leaves a light combination out of every line and total" with scenarios {
  report = checked_report("--min-weight 20 small.txt", "", saved_as: "light_left_out")
  expect report.contains("weight 140 of 250\nLeft out: 1 listed combination lighter than 20")
  expect not report.contains("T+H+E")
  expect report.contains("Every combination of weight 20 or more is now clean.")
}

test "a listing at the cut-off stays, and a repeated one is judged by its own weight"
    with scenarios {
  input = "row A B C\nrow D E --\nrow -- F G\nshortcut 10 A B D\ntyping 9 A B E\ntyping 9 A B E\n"
  report = checked_report("--min-weight 10", input, saved_as: "at_the_cut_off")
  expect report.contains("Left out: 2 listed combinations lighter than 10")
  expect report.contains("  fixes A+B+D (shortcut, weight 10)")
}

test "light combinations don't count in the tie on the moved keys' weight" with scenarios {
  input = """
    row A B --
    row C D --
    row -- -- E
    pin A B D
    shortcut 10 A B C
    typing 9 A B E
    typing 9 A D E

    """
  report = checked_report("--min-weight 10", input, saved_as: "light_breaks_no_tie")
  expect report.contains("1. Swap C (row 1, column 0) with E (row 2, column 2)")
}

test "the cut-off is printed with commas" with scenarios {
  input = "row A B --\nrow C D --\nrow -- -- E\nshortcut 2000 A B C\ntyping 999 A D\n"
  report = checked_report("--min-weight 1000", input, saved_as: "cut_off_with_commas")
  expect report.contains("lighter than 1,000")
  expect report.contains("Every combination of weight 1,000 or more")
}

test "--min-weight works with --moves, --max-swaps and reach lines" with scenarios {
  input = """
    row A B -- --
    row C D -- --
    row -- -- E F
    row -- -- G H
    reach 0-1 * A B C D
    essential 50 A B C
    shortcut 20 E F G
    typing 4 E F H
    typing 3 B C D

    """
  report = checked_report("--min-weight 5 --moves --max-swaps 1", input, saved_as: "every_option")
  expect report.contains("Left out: 2 listed combinations lighter than 5")
  expect report.contains("1. Move D (row 1, column 1) to row 0, column 2")
  expect report.contains("The search stopped at --max-swaps.")
}

test "no swaps are needed if every combination is light" with scenarios {
  input = "row A B --\nrow C D --\nshortcut 7 A B C\n"
  report = checked_report("--min-weight 8 --moves", input, saved_as: "all_light")
  expect report.contains("Troubled: 0 of 0 listed combinations")
  expect report.contains("No swaps are needed.")
}

test "--min-weight changes nothing if nothing is light" with scenarios {
  expect_report("--min-weight {each(1, 10)}", small, small_report)
}

test "--min-weight takes what a weight can be, and nothing else" with scenarios {
  with_tool(() => {
    input = "row A B\nrow C D\nshortcut 7 A B C\n"
    for value in [
      "0", "-1", "1.5", "1e3", "1,000", "1_000", "0x10", "ten", "9223372036854775808", "",
    ] {
      outcome = run_command("--min-weight {value}", input)
      expect outcome.exit_code == 2 and outcome.stdout == ""
      expect outcome.stderr.contains("--min-weight")
    }

    for value in ["8", "08", "+8", "{Int.max_value()}"] {
      expect run_command("--min-weight {value}", input).stdout.contains("\nLeft out: 1 ")
    }
  })
}

test "a mistake on a light line is still a mistake" with scenarios {
  with_tool(() => {
    input = "row A B\nrow C D\nshortcut 20 A B C\ntyping 1 A Zed\n"
    expect run_command("--min-weight 10", input) == CommandResult {
      exit_code: 1,
      stderr: "phantom-keys: line 4: no key on the grid is named 'Zed'\n",
    }
  })
}
