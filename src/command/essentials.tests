// How the command protects essential shortcuts, and which it fixes first.
import server/scenarios
import ../main { checked_report }

// Swapping C with D would fix A+B+D, and turn the phantom Y into Power and Z.
test "no swap gives an essential shortcut a new phantom just for weight" with scenarios {
  input = """
    row A B X
    row C -- Y
    row D Power Z
    pin A B X Y Z Power
    essential 9 A B X C
    typing 1 A B D

    """
  report = checked_report("", input, saved_as: "no_new_phantom")
  expect not report.contains("1. Swap")
  expect report.contains("  still troubled: A+B+D (typing, weight 1)")
}

test "a step may take a phantom from an essential shortcut and leave it another" with scenarios {
  input = """
    row A B X
    row C Power Y
    row D -- --
    pin A B X C Y
    essential 9 A B X C
    typing 1 Power Y B

    """
  report = checked_report("--moves", input, saved_as: "one_phantom_fewer")
  expect report.contains("1. Move Power (row 1, column 1)")
  expect not report.contains("new phantom")
  expect report.contains("  still troubled: A+B+X+C")
}

test "no move gives a light essential shortcut a new phantom just for weight" with scenarios {
  input = """
    row A B X
    row C D --
    row Power E F
    pin A B X C D E F
    essential 1 A B X C
    typing 10 Power E A

    """
  report = checked_report("--moves --min-weight 10", input, saved_as: "no_new_light_phantom")
  expect not report.contains("1. Move")
  expect report.contains("  still troubled: Power+E+A")
}

test "an essential shortcut that's listed twice doesn't go ahead of a heavier one" with scenarios {
  input = """
    row A B C
    row D E F
    pin D E
    essential 100 C D F
    essential 1 A B D
    essential 1 D B A

    """
  report = checked_report("", input, saved_as: "repeat_counts_once")
  expect report.contains("  fixes C+D+F (essential, weight 100)")
  expect report.contains("  still troubled: A+B+D")
}

test "the weights of an essential shortcut's listings still add up" with scenarios {
  input = """
    row A B C
    row D E F
    pin D E
    essential 100 C D F
    essential 60 A B D
    essential 60 A B D

    """
  report = checked_report("", input, saved_as: "repeat_adds_weight")
  expect report.contains("  fixes A+B+D (essential, weight 60)")
  expect report.contains("  still troubled: C+D+F")
}

test "an essential shortcut whose keys only mask each other isn't given a phantom" with scenarios {
  input = "row A B C\nrow D E F\npin A B E F\nessential 9 A B D E\nessential 1 A B D\n"
  report = checked_report("", input, saved_as: "masked_essential")
  expect report.contains("A+B+D+E (essential, weight 9)\n  masked A")
  expect not report.contains("1. Swap")
}

test "an essential shortcut is fixed even at the cost of the largest weights" with scenarios {
  input = """
    row A B C
    row D E F
    pin A B E F
    shortcut 9223372036854775807 A B C
    typing 9223372036854775807 C B A
    essential 1 A B D

    """
  report = checked_report("", input, saved_as: "essential_beats_weight")
  expect report.contains("  fixes A+B+D (essential, weight 1)")
  expect report.contains("weight 18,446,744,073,709,551,614 of")
}

test "a light essential shortcut can rule out a fix, and isn't named" with scenarios {
  input = "row A B C\nrow D E F\npin A B E F\nessential 100 A B D\nessential 1 A C E\n"
  report = checked_report("--min-weight 10", input, saved_as: "light_essential_blocks")
  expect report.contains("No single allowed swap improves on that.")
  expect not report.contains("A+C+E")
}

test "a move that fixes one essential shortcut names another's new phantom" with scenarios {
  input = "row A B C\nrow -- D E\nrow F G H\nessential 1 A C E H\nessential 1 B C D\n"
  report = checked_report("--moves", input, saved_as: "move_adds_phantom")
  expect report.contains("  fixes B+C+D (essential, weight 1)\n  new phantom B in A+C+E+H")
}
