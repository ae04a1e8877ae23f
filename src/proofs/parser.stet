part of parser

spec fn Keyword.word(self) -> [u8] {
  match self {
    :row => "row"
    :pin => "pin"
    :reach => "reach"
    :combination(kind) => kind.name
  }
}

// The words of the line that the statement was read from.
spec fn Statement.line(self) -> List<List<u8>> { [@keyword.word()] + @words }

spec fn spelled(statements: [Statement]) -> [List<List<u8>>] {
  statements.map(statement => statement.line())
}

proof fn keyword_is_spelled(statement: Statement) {
  claim begins_with(statement.line(), "row") == (statement.keyword is :row)
  claim begins_with(statement.line(), "pin") == (statement.keyword is :pin)
  claim begins_with(statement.line(), "reach") == (statement.keyword is :reach)
  claim lists_combination(statement.line()) == (statement.keyword is :combination(_))
}

proof fn rows_are_spelled(statements: [Statement]) {
  claim spelled(statements.filter(statement => statement.keyword is :row))
    == spelled(statements).filter(line => begins_with(line, "row"))

  if statements.last() is some(last) { rows_are_spelled(statements[..statements.size - 1]) }
}

proof fn reaches_are_spelled(statements: [Statement]) {
  claim spelled(statements.filter(statement => statement.keyword is :reach))
    == spelled(statements).filter(line => begins_with(line, "reach"))

  if statements.last() is some(last) { reaches_are_spelled(statements[..statements.size - 1]) }
}

// Whether the keyboard has just the keys that come before this crossing, in reading order.
spec fn has_keys_before(rows: [Statement], keyboard: Keyboard, row: Int, column: Int) -> Bool {
  description.is_in_reading_order(keyboard.matrix.keys)
    and every key, crossing in keyboard.matrix.keys {
      (crossing.row, crossing.column) < (row, column)
        and crossing.row < rows.size
        and crossing.column < rows[crossing.row].words.size
        and keyboard.names[key] == rows[crossing.row].words[crossing.column]
        and keyboard.names[key] != "--"
    }
    and every r, statement in rows {
      every c, name in statement.words {
        if (r, c) < (row, column) and name != "--" {
          keyboard.matrix.keys.has(Crossing { row: r, column: c })
        }
      }
    }
}
