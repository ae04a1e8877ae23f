import cli
import io
import system
import ./keyboard { Weight }
import ./parser
import ./report

// Counts the key combinations that a keyboard's wiring can't tell apart,
// explains each troubled shortcut, and suggests swaps or moves of keys.
//
// row Ctrl Shift -- C    the keys on a row wire, with -- at an empty crossing
// pin Ctrl               keys that mustn't move
// reach 0,4-6 * C T      the rows and columns where keys may go, with * for all
// essential 90 Ctrl C    a weight and keys, for a shortcut that mustn't break
// shortcut 40 Ctrl T     any other shortcut
// typing 5 T H E         keys that overlap in fast typing
//
// FILE, or else standard input, describes the keyboard in lines like those.
// Wires count from 0. A key may go wherever one of its reach lines allows,
// or anywhere if it has none.
//
// Combinations lighter than --min-weight aren't reported, and no swap or move
// is made for their sake. Even so, none may break an essential shortcut.
data Options {
  file: cli.FileOrDash?,
  moves: Bool,          // also suggest moving a key to an empty crossing
  max_steps: Size?,     // suggest at most this many swaps and moves
  min_weight: Weight?,  // leave out combinations that weigh less than this
}

Options is cli.Cli { file as "FILE", max_steps as "--max-swaps" }

fn main() -> u8 {
  options = cli.read<Options>("phantom-keys") catch e { return cli.report(e) }
  input = io.reader_or_stdin(options.file?.path()).read_all() catch e {
    return io.report(2, "phantom-keys: {e}")
  }

  var keyboard = parser.parse(input) catch mistake {
    return io.report(1, "phantom-keys: {system.unquoted_line(mistake.message())}")
  }

  if options.min_weight is some(min_weight) { keyboard.leave_out_lighter_than(min_weight) }

  sections = [
    report.counts_section(keyboard.matrix),
    report.troubles_section(keyboard),
    report.suggestions_section(keyboard, options.max_steps, options.moves),
  ]
  io.with_stdout(add => add(sections.join("\n"))) catch e {
    return io.report(3, "phantom-keys: the output is incomplete: {e}")
  }

  0
}
