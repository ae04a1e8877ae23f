// Reads a keyboard's description. README.md gives the format.
part proofs/parser

import ./description {
  begins_with, is_statement, lines_of, lists_combination, gives_combination, gives_combinations,
  gives_grid, gives_pins, gives_reach, gives_span, gives_wires, statements_of,
}
import ./keyboard { Combination, KeyId, Keyboard, Kind, Weight, empty_crossing }
import ./matrix { Crossing, are_distinct }
import ./reach { Reach, Span, allows, are_within, is_within }
import ./unseen { Flaw }

pub type Problem =
  | bad_text(Flaw)
  | unknown_keyword(Text)
  | uneven_row(found: Int, expected: Int)
  | placed_twice(Text)
  | looks_alike(name: Text, earlier: Text)
  | empty_grid
  | no_weight
  | bad_weight(Text)
  | no_keys
  | unknown_key(name: Text, lookalike: Text?)
  | listed_twice(Text)
  | no_wires(Axis)
  | bad_wires(Axis, Text)
  | backward_range(Text)
  | unknown_wire(Axis, Text)
  | out_of_reach(Text, Crossing)

pub type Axis = row | column

pub data Mistake { line_number: Int?, problem: Problem }

type Keyword = row | pin | reach | combination(Kind)
type Statement { line_number: Int, keyword: Keyword, words: List<Str> }

fn Problem.message(self) -> Text {
  @wording() + @suspect_words().map(word => unseen.note(word)).join("")
}

fn Problem.wording(self) -> Text {
  match self {
    :bad_text(flaw) => flaw.wording()
    :unknown_keyword(word) =>
      "expected row, pin, reach, essential, shortcut or typing, but found '{word}'"
    :uneven_row(found, expected) =>
      "this row has {found.with_noun("crossing")}, but the first has {expected}"
    :placed_twice(name) => "'{name}' is on the grid twice (an empty crossing is {empty_crossing})"
    :looks_alike(name, earlier) =>
      "'{unseen.spell_out(name)}' differs from the key '{unseen.spell_out(earlier)}' "
        + "only by invisible characters"
    :empty_grid => "the grid has no keys: add a line such as 'row Esc Q W'"
    :no_weight | :bad_weight(_) => "expected a weight, which is a whole number from 1 to 2^63 - 1"
    :no_keys => "expected at least one key"
    :unknown_key(name, _) => "no key on the grid is named '{name}'"
    :listed_twice(name) => "'{name}' is listed twice"
    :no_wires(axis) | :bad_wires(axis, _) =>
      "expected * or a list of {axis.name}s, such as 2 or 0,4-6"
    :backward_range(range) => "the range {range} runs backward"
    :unknown_wire(axis, number) => "the grid has no {axis.name} {number} (they count from 0)"
    :out_of_reach(name, start) =>
      "'{name}' starts at row {start.row}, column {start.column}, which is outside its reach"
  }
}

// The words in which an invisible character could be the cause of the problem.
fn Problem.suspect_words(self) -> List<Text> {
  match self {
    :bad_text(:control_character(word))
      | :unknown_keyword(word)
      | :bad_weight(word)
      | :bad_wires(_, word)
      | :unknown_key(word, none) => [word]
    :unknown_key(name, some(lookalike)) => [name, lookalike]
    else => []
  }
}

pub fn Mistake.message(self) -> Text {
  line_number = @line_number else return @problem.message()
  "line {line_number}: {@problem.message()}"
}

fn Statement.mistake(self, take problem: Problem) -> Mistake {
  Mistake { line_number: @line_number, problem }
}

pub fn parse(input: [u8]) -> Keyboard {
  claim if succeeds { description.describes(statements_of(input), result) }

  statements = split_statements(input)
  var keyboard = parse_grid(statements.filter(statement => statement.keyword is :row))
  spec lines = statements_of(input)
  proof rows_are_spelled(statements)
  for at, statement in statements {
    invariant gives_pins(lines[..at], keyboard)
    invariant gives_combinations(lines[..at].filter(line => lists_combination(line)), keyboard)

    prove lines[at] == statement.line()
    proof keyword_is_spelled(statement)
    match statement.keyword {
      :row | :reach => {}
      :pin => keyboard.pin(parse_keys(keyboard, statement, statement.words))
      :combination(kind) => keyboard.add_combination(parse_combination(keyboard, statement, kind))
    }
  }

  proof reaches_are_spelled(statements)
  reaches = parse_reaches(keyboard, statements.filter(statement => statement.keyword is :reach))
  keyboard.set_reaches(reaches)
  keyboard
}

fn split_statements(input: [u8]) -> List<Statement> {
  claim if succeeds { spelled(result) == statements_of(input) }

  var statements = List<Statement>()
  for index, raw in input.split('\n').list() {
    invariant spelled(statements) == lines_of(input)[..index].filter(line => is_statement(line))

    // Files that were joined may each have begun with a byte order mark.
    bytes = raw.strip_prefix("\u{feff}") else raw
    line_number = index + 1
    statement = parse_statement(line_number, bytes) catch Flaw(flaw) {
      fail Mistake { line_number, problem: :bad_text(flaw) }
    }

    if statement is some(found) { statements.push(found) }
  }

  statements
}

// Returns none for a blank line or a comment.
fn parse_statement(line_number: Int, line: [u8]) -> Statement? {
  claim if succeeds { (result is not none) == is_statement(line.word_list()) }
  claim if succeeds and result is some(statement) { statement.line() == line.word_list() }

  words = unseen.decode_line(line).words().list()
  first = try words.first()
  if first.starts_with("#") { return none }
  unseen.check_words(words)
  keyword = parse_keyword(first) else fail Mistake { line_number, problem: :unknown_keyword(first) }
  Statement { line_number, keyword, words: copy words[1..] }
}

fn parse_keyword(word: Str) -> Keyword? {
  claim if result is some(keyword) { keyword.word() == word }

  match word {
    "row" => :row
    "pin" => :pin
    "reach" => :reach
    else => :combination(try Kind.from_name(word))
  }
}

fn parse_grid(rows: [Statement]) -> Keyboard {
  claim if succeeds { gives_grid(spelled(rows), result) }
  claim if succeeds {
    result.pinned.is_empty() and result.weighed.is_empty() and result.light.is_empty()
  }

  first = rows.first() else fail Mistake { line_number: none, problem: :empty_grid }
  column_count = first.words.size
  var keyboard = Keyboard(rows.size, column_count)
  for row, statement in rows {
    invariant every done in rows[..row] { done.words.size == column_count }

    if statement.words.size != column_count {
      fail statement.mistake(:uneven_row(statement.words.size, column_count))
    }

    for column, name in statement.words {
      invariant has_keys_before(rows, keyboard, row, column)

      if name == empty_crossing { continue }
      if keyboard.find(name) is not none { fail statement.mistake(:placed_twice(name)) }
      if unseen.find_lookalike(keyboard.names, name) is some(earlier) {
        fail statement.mistake(:looks_alike(name, earlier))
      }

      keyboard.add_key(name, Crossing { row, column })
    }
  }

  if keyboard.names.is_empty() { fail first.mistake(:empty_grid) }
  keyboard
}

fn parse_combination(keyboard: Keyboard, statement: Statement, kind: Kind) -> Combination {
  claim if succeeds { result.is_among(keyboard.names.size) }
  claim if succeeds and statement.keyword == :combination(kind) {
    gives_combination(statement.line(), keyboard.names, result)
  }

  word = statement.words.first() else fail statement.mistake(:no_weight)
  number = word.to_int() else fail statement.mistake(:bad_weight(word))
  weight = Weight.of(number) else fail statement.mistake(:bad_weight(word))
  Combination { kind, weight, keys: parse_keys(keyboard, statement, statement.words[1..]) }
}

fn parse_reaches(keyboard: Keyboard, statements: [Statement]) -> List<Reach> {
  claim if succeeds { are_within(result, keyboard.matrix.keys) }
  claim if succeeds {
    result.size == statements.size and every at, reach in result {
      gives_reach(statements[at].line(), keyboard.matrix, keyboard.names, reach)
    }
  }

  var reaches = List<Reach>()
  for statement in statements { reaches.push(parse_reach(keyboard, statement)) }

  spec starts = keyboard.matrix.keys
  for at, reach in reaches {
    invariant every key, start in starts {
      every done in reaches[..at] {
        if done.keys.has(key) { is_within(reaches, key, start) }
      }
    }

    for key in reach.keys {
      start = keyboard.matrix.keys[key]
      if not allows(reaches, key, start) {
        fail statements[at].mistake(:out_of_reach(keyboard.names[key], start))
      }
    }
  }

  reaches
}

fn parse_reach(keyboard: Keyboard, statement: Statement) -> Reach {
  claim if succeeds {
    gives_reach(statement.line(), keyboard.matrix, keyboard.names, result)
  }

  row_list = statement.words.get(0) else fail statement.mistake(:no_wires(:row))
  rows = parse_wires(statement, row_list, :row, keyboard.matrix.row_count)
  column_list = statement.words.get(1) else fail statement.mistake(:no_wires(:column))
  columns = parse_wires(statement, column_list, :column, keyboard.matrix.column_count)
  Reach { rows, columns, keys: parse_keys(keyboard, statement, statement.words[2..]) }
}

fn parse_wires(statement: Statement, list: Str, axis: Axis, wire_count: Size) -> List<Span> {
  claim if succeeds { gives_wires(list, wire_count, result) }

  if list == "*" { return [Span { first: 0, last: wire_count - 1 }] }

  var spans = List<Span>()
  for item in list.split(',').list() { spans.push(parse_span(statement, item, axis, wire_count)) }
  spans
}

fn parse_span(statement: Statement, item: Str, axis: Axis, wire_count: Size) -> Span {
  claim if succeeds {
    gives_span(item, result) and 0 <= result.first <= result.last < wire_count
  }

  (from, to) = item.cut('-')
  first = parse_wire(statement, from, axis, wire_count)
  last = parse_wire(statement, to else from, axis, wire_count)
  if last < first { fail statement.mistake(:backward_range(item)) }
  Span { first, last }
}

fn parse_wire(statement: Statement, digits: Str, axis: Axis, wire_count: Size) -> Int {
  claim if succeeds { parsed_int(digits) == result and 0 <= result < wire_count }

  if digits.is_empty() or not digits.bytes.all(byte => byte.is_digit()) {
    fail statement.mistake(:bad_wires(axis, digits))
  }

  if digits.to_int() is some(number) and number < wire_count { return number }
  fail statement.mistake(:unknown_wire(axis, digits))
}

fn parse_keys(keyboard: Keyboard, statement: Statement, names: [Str]) -> List<KeyId> {
  claim if succeeds {
    are_distinct(result) and every key in result { key < keyboard.names.size }
  }

  claim if succeeds {
    result.size == names.size and every at, key in result { keyboard.names[key] == names[at] }
  }

  if names.is_empty() { fail statement.mistake(:no_keys) }
  var keys = List<KeyId>()
  for name in names {
    key = keyboard.find(name)
      else fail statement.mistake(:unknown_key(name, unseen.find_lookalike(keyboard.names, name)))
    if keys.has(key) { fail statement.mistake(:listed_twice(name)) }
    keys.push(key)
  }

  keys
}
