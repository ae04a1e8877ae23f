// What a description says, for the parser's claims. It follows the format in README.md, and shares
// no code with the parser.
import ./keyboard { Combination, Keyboard }
import ./matrix { Crossing, Matrix }
import ./reach { Reach, Span }

// The words of each line, after any byte order mark that it begins with.
pub spec fn lines_of(input: [u8]) -> [List<List<u8>>] {
  input.parts('\n')
    .map(line => (if line.starts_with("\u{feff}") { line[3..] } else { line }).word_list())
}

pub spec fn is_statement(line: [List<u8>]) -> Bool {
  line.size > 0 and not line[0].starts_with("#")
}

pub spec fn statements_of(input: [u8]) -> [List<List<u8>>] {
  lines_of(input).filter(line => is_statement(line))
}

pub spec fn begins_with(line: [List<u8>], keyword: [u8]) -> Bool {
  line.size > 0 and line[0] == keyword
}

pub spec fn lists_combination(line: [List<u8>]) -> Bool {
  begins_with(line, "essential") or begins_with(line, "shortcut") or begins_with(line, "typing")
}

// Whether the keyboard has all that the statements give, and nothing else.
pub spec fn describes(statements: [List<List<u8>>], keyboard: Keyboard) -> Bool {
  gives_grid(statements.filter(line => begins_with(line, "row")), keyboard)
    and gives_pins(statements, keyboard)
    and gives_reaches(statements.filter(line => begins_with(line, "reach")), keyboard)
    and gives_combinations(statements.filter(line => lists_combination(line)), keyboard)
    and keyboard.light.is_empty()
}

// A row's first word is its keyword, so the name in column c is word c + 1.
pub spec fn gives_grid(rows: [List<List<u8>>], keyboard: Keyboard) -> Bool {
  matrix = keyboard.matrix
  rows.size == matrix.row_count
    and every line in rows { line.size == matrix.column_count + 1 }
    and every key, crossing in matrix.keys {
      keyboard.names[key] == rows[crossing.row][crossing.column + 1]
    }
    and is_in_reading_order(matrix.keys)
    and every row in 0..matrix.row_count {
      every column in 0..matrix.column_count {
        matrix.keys.has(Crossing { row, column }) == (rows[row][column + 1] != "--")
      }
    }
}

// Ties between swaps are broken by this order.
pub spec fn is_in_reading_order(keys: [Crossing]) -> Bool {
  keys.strictly_sorted((a, b) => (a.row, a.column) < (b.row, b.column))
}

pub spec fn is_pinned(statements: [List<List<u8>>], name: [u8]) -> Bool {
  any line in statements { begins_with(line, "pin") and line[1..].has(name) }
}

pub spec fn gives_pins(statements: [List<List<u8>>], keyboard: Keyboard) -> Bool {
  every key, name in keyboard.names { keyboard.pinned.has(key) == is_pinned(statements, name) }
}

pub spec fn gives_reaches(lines: [List<List<u8>>], keyboard: Keyboard) -> Bool {
  lines.size == keyboard.reaches.size and every at, reach in keyboard.reaches {
    gives_reach(lines[at], keyboard.matrix, keyboard.names, reach)
  }
}

pub spec fn gives_reach(line: [List<u8>], matrix: Matrix, names: [Text], reach: Reach) -> Bool {
  line.size == reach.keys.size + 3
    and gives_wires(line[1], matrix.row_count, reach.rows)
    and gives_wires(line[2], matrix.column_count, reach.columns)
    and every at, key in reach.keys { key < names.size and line[at + 3] == names[key] }
}

pub spec fn gives_wires(list: [u8], wire_count: Int, spans: [Span]) -> Bool {
  if list == "*" {
    return spans.size == 1 and spans[0].first == 0 and spans[0].last == wire_count - 1
  }

  items = list.parts(',')
  items.size == spans.size and every at, span in spans { gives_span(items[at], span) }
}

// An item such as 2 or 4-6.
pub spec fn gives_span(item: [u8], span: Span) -> Bool {
  dash = item.find('-') else return parsed_int(item) == span.first and span.last == span.first
  parsed_int(item[..dash]) == span.first and parsed_int(item[dash + 1..]) == span.last
}

pub spec fn gives_combinations(lines: [List<List<u8>>], keyboard: Keyboard) -> Bool {
  lines.size == keyboard.weighed.size and every at, listed in keyboard.weighed {
    gives_combination(lines[at], keyboard.names, listed)
  }
}

pub spec fn gives_combination(line: [List<u8>], names: [Text], listed: Combination) -> Bool {
  line.size == listed.keys.size + 2
    and line[0] == listed.kind.name
    and parsed_int(line[1]) == listed.weight
    and every at, key in listed.keys { key < names.size and line[at + 2] == names[key] }
}
