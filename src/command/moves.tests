// The command with --moves.
import server/scenarios
import ../main { checked_report, expect_report }

const reach: Str = embed "../../examples/reach.txt"
const reach_report: Str = embed "../../examples/reach.out"
const reach_moves_report: Str = embed "../../examples/reach-moves.out"

test "swaps and moves keep each key within its reach" with scenarios {
  (options, report) = each(("", reach_report), ("--moves", reach_moves_report))
  expect_report(options, reach, report)
}

test "an emptied crossing is no phantom, and the counts are given again" with scenarios {
  input = "row A B --\nrow C D --\nessential 1 A B C\n"
  report = checked_report("--moves", input, saved_as: "emptied_crossing")
  expect report.contains("1. Move D (row 1, column 1) to row 0, column 2\n  fixes A+B+C")
  expect report.contains("The counts after these changes:")
}

test "a move goes where it leaves the fewest ambiguous triples" with scenarios {
  input = "row A B C\nrow D -- --\nrow E F --\npin C E\ntyping 3 B E F\n"
  report = checked_report("--moves", input, saved_as: "fewest_triples")
  expect report.contains("1. Move A (row 0, column 0) to row 1, column 2")
}

test "a move may fill the crossing that an earlier one left" with scenarios {
  input = "row -- A B\nrow C D E\nrow F G H\npin A C D H\ntyping 1 D E H\nshortcut 3 B G H\n"
  report = checked_report("--moves", input, saved_as: "refilled_crossing")
  expect report.contains("1. Move B (row 0, column 2) to row 0, column 0")
  expect report.contains("2. Move E (row 1, column 2) to row 0, column 2")
}

test "--max-swaps counts a move, which may break a combination without its key" with scenarios {
  input = "row A -- B\nrow C D E\nrow F G H\npin A B D E G\ntyping 5 B D E\ntyping 9 C E H\n"
  report = checked_report("--moves --max-swaps 1", input, saved_as: "move_breaks_other_keys")
  expect report.contains("1. Move F (row 2, column 0)")
  expect report.contains("  breaks B+D+E")
  expect report.contains("The search stopped at --max-swaps.")
}

test "a move doesn't break an essential shortcut without its key" with scenarios {
  input = "row A -- B\nrow C D E\nrow F G H\npin A B D E G\nessential 5 B D E\ntyping 9 C E H\n"
  report = checked_report("--moves", input, saved_as: "move_spares_essential")
  expect not report.contains("1. Move")
  expect report.contains("No single allowed swap or move improves on that.")
}
