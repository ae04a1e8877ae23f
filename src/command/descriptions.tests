// How the command reads a description, and what it says of a mistake in one.
import server/scenarios { CommandResult, run_command }
import ../main { checked_report, with_tool }

test "files that each begin with a byte order mark can be joined" with scenarios {
  input = "\u{feff}row A B --\nrow C D E\n\u{feff}# my list\nessential 1 A B C\n\u{feff}pin B\n"
  report = checked_report("", input, saved_as: "joined_files")
  expect report.contains("Troubled: 1 of 1 listed combination (1 essential)")
  expect report.contains("1. Swap A (row 0, column 0) with E")
}

test "a description may have CR LF, tabs, and keys named #, 1 and KP+" with scenarios {
  input = "# a keypad\r\nrow\tCtrl KP+ --\r\nrow\t# 1 Q\r\npin Ctrl\r\nshortcut 1 1 KP+ Ctrl\r\n"
  report = checked_report("-", input, saved_as: "keypad")
  expect report.contains("1 + KP+ + Ctrl (shortcut, weight 1)\n  phantom #")
}

test "a key that starts outside its reach is a mistake" with scenarios {
  with_tool(() => {
    input = "row Ctrl Alt --\nrow Shift Del --\nreach 0 * Ctrl Shift\nreach 1 1-2 Shift\n"
    expect run_command("", input) == CommandResult {
      exit_code: 1,
      stderr: "phantom-keys: line 3: 'Shift' starts at row 1, column 0, which is outside its reach\n",
    }
  })
}

test "a reach line with no columns is a mistake" with scenarios {
  with_tool(() => {
    expect run_command("", input: "row A B\nrow C D\nreach 0\n") == CommandResult {
      exit_code: 1,
      stderr: "phantom-keys: line 3: expected * or a list of columns, such as 2 or 0,4-6\n",
    }
  })
}

test "an unknown key is pointed to its lookalike on the grid" with scenarios {
  with_tool(() => {
    expect run_command("", input: "row A\u{200b} B\nrow C D\npin A\n") == CommandResult {
      exit_code: 1,
      stderr: "phantom-keys: line 3: no key on the grid is named 'A' "
        + "('A<U+200B>' has an invisible character in it)\n",
    }
  })
}

test "an invisible character that hides a mistake is pointed out" with scenarios {
  (rest, message) = each(
    ("row C A\u{200b}", "'A<U+200B>' differs from the key 'A' only by invisible characters"),
    ("row C \u{2800}", "a word has a special space or an invisible character in it"),
    (
      "pin A\u{200b}",
      "no key on the grid is named 'A\u{200b}' ('A<U+200B>' has an invisible character in it)",
    ),
  )
  with_tool(() => {
    expect run_command("", input: "row A B\n{rest}\n")
      == CommandResult { exit_code: 1, stderr: "phantom-keys: line 2: {message}\n" }
  })
}
