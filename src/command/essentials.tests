// How the command protects essential shortcuts, and which it fixes first.
import server/scenarios
import ../main { checked_report }

// Swapping C with D would fix A+B+D, and turn the phantom Y into Power and Z.
test "no swap gives an essential shortcut a new phantom just for weight" with scenarios {
  input = """
    row A B X
    row C -- Y
    row D Power Z
    pin A B X Y Z Power
    essential 9 A B X C
    typing 1 A B D

    """
  report = checked_report("", input, saved_as: "no_new_phantom")
  expect not report.contains("1. Swap")
  expect report.contains("  still troubled: A+B+D (typing, weight 1)")
}

test "a step may take a phantom from an essential shortcut and leave it another" with scenarios {
  input = """
    row A B X
    row C Power Y
    row D -- --
    pin A B X C Y
    essential 9 A B X C
    typing 1 Power Y B

    """
  report = checked_report("--moves", input, saved_as: "one_phantom_fewer")
  expect report.contains("1. Move Power (row 1, column 1)")
  expect not report.contains("new phantom")
  expect report.contains("  still troubled: A+B+X+C")
}

test "no move gives a light essential shortcut a new phantom just for weight" with scenarios {
  input = """
    row A B X
    row C D --
    row Power E F
    pin A B X C D E F
    essential 1 A B X C
    typing 10 Power E A

    """
  report = checked_report("--moves --min-weight 10", input, saved_as: "no_new_light_phantom")
  expect not report.contains("1. Move")
  expect report.contains("  still troubled: Power+E+A")
}

test "an essential shortcut that's listed twice doesn't go ahead of a heavier one" with scenarios {
  input = """
    row A B C
    row D E F
    pin D E
    essential 100 C D F
    essential 1 A B D
    essential 1 D B A

    """
  report = checked_report("", input, saved_as: "repeat_counts_once")
  expect report.contains("  fixes C+D+F (essential, weight 100)")
  expect report.contains("  still troubled: A+B+D")
}

test "the weights of an essential shortcut's listings still add up" with scenarios {
  input = """
    row A B C
    row D E F
    pin D E
    essential 100 C D F
    essential 60 A B D
    essential 60 A B D

    """
  report = checked_report("", input, saved_as: "repeat_adds_weight")
  expect report.contains("  fixes A+B+D (essential, weight 60)")
  expect report.contains("  still troubled: C+D+F")
}
