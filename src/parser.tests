import ./drawn { Listing }

const sample = """
  # Lines may come in any order.
  essential 9 Ctrl #
  row Ctrl -- é

  row . - #
  pin Ctrl
  reach * 0,1-2 é -
  shortcut 5 Ctrl -
  typing 1 é .
  """

pub fn complaint(input: [u8]) -> Text {
  _ = parse(input) catch mistake { return mistake.message() }
  "accepted"
}

test "reads every kind of line" {
  keyboard = parse(each(copy sample, "\u{feff}" + sample.replace("\n", "\r\n").replace(" ", " \t")))
  expect keyboard.names == ["Ctrl", "é", ".", "-", "#"]
  expect (keyboard.matrix.row_count, keyboard.matrix.column_count) == (2, 3)
  expect keyboard.matrix.keys.map(key => (key.row, key.column))
    == [(0, 0), (0, 2), (1, 0), (1, 1), (1, 2)]
  expect keyboard.pinned.keys() == [0]
  expect keyboard.reaches == [
    Reach {
      rows: [Span { first: 0, last: 1 }],
      columns: [Span { first: 0, last: 0 }, Span { first: 1, last: 2 }],
      keys: [1, 3],
    },
  ]
  expect keyboard.weighed == [
    Combination { kind: :essential, weight: 9, keys: [0, 4] },
    Combination { kind: :shortcut, weight: 5, keys: [0, 3] },
    Combination { kind: :typing, weight: 1, keys: [1, 2] },
  ]
}

test "reads every key, pin and combination of a drawn description, and no more" (seed: u64) {
  given = drawn.description(seed)
  keyboard = parse(given.text)
  matrix = keyboard.matrix
  var grid = List.filled(matrix.row_count, List<Text>.filled(matrix.column_count, "--"))
  for key, crossing in matrix.keys { grid[crossing.row][crossing.column] = keyboard.names[key] }
  expect grid == given.grid
  expect keyboard.names == given.grid.flat_map(row => row).filter(name => name != "--")
  expect Set.of(keyboard.pinned.map(key => keyboard.names[key])) == Set.of(given.pins)
  expect given.listings == keyboard.weighed.map(listed => Listing {
    kind: listed.kind.name,
    weight: listed.weight,
    names: listed.keys.map(key => keyboard.names[key]),
  })
}

test "reads where each key of a drawn description may go" (seed: u64) {
  given = drawn.description(seed)
  keyboard = parse(given.text)
  for key, name in keyboard.names {
    for row, cells in given.grid {
      for column in 0..cells.size {
        expect allows(keyboard.reaches, key, Crossing { row, column })
          == drawn.can_reach(given.regions, name, row, column)
      }
    }
  }
}

test "says what's wrong with a grid" {
  expect complaint("") == "the grid has no keys: add a line such as 'row Esc Q W'"
  expect parse(each("row", "row -- --")) fails Mistake { problem: :empty_grid, .. }
  expect complaint("row A B\n\nrow C") == "line 3: this row has 1 crossing, but the first has 2"
  expect complaint("row A .\nrow . B")
    == "line 2: '.' is on the grid twice (an empty crossing is --)"
}

test "says what's wrong with a list of keys" {
  expect complaint("row A\npin a") == "line 2: no key on the grid is named 'a'"
  expect complaint("row A --\ntyping 1 A --") == "line 2: no key on the grid is named '--'"
  expect complaint("row A B\nshortcut 1 A B A") == "line 2: 'A' is listed twice"
  expect complaint("row A\n{each("pin", "essential 3")}") == "line 2: expected at least one key"
}

const two_rows = "row Ctrl Alt --\nrow Shift Del --\n"

test "a reach line may come first, overlap itself, and leave a key's start to another line" {
  expect complaint("reach 1 1-1,0-2,02 Ctrl\n{two_rows}reach 0 0 Ctrl") == "accepted"
}

test "refuses a malformed list of wires" {
  list = each("", "Ctrl", ",", "0,", ",0", "0,,1", "-1", "+0", "0-", "0-+1", "0-1-1", "*,0", "0-*")
  expect complaint("{two_rows}reach {list}")
    == "line 3: expected * or a list of rows, such as 2 or 0,4-6"
  expect complaint("{two_rows}reach * {list}")
    == "line 3: expected * or a list of columns, such as 2 or 0,4-6"
}

test "says what else is wrong with a reach line" {
  (rest, problem) = each(
    ("0,1-0 * Ctrl", "the range 1-0 runs backward"),
    ("0-2 * Ctrl", "the grid has no row 2 (they count from 0)"),
    ("* 0,3 Ctrl", "the grid has no column 3 (they count from 0)"),
    ("9223372036854775808 * Ctrl", "the grid has no row 9223372036854775808 (they count from 0)"),
    ("* *", "expected at least one key"),
    ("* * Ctrl Esc", "no key on the grid is named 'Esc'"),
    ("* * Ctrl Alt Ctrl", "'Ctrl' is listed twice"),
  )
  expect complaint("{two_rows}reach {rest}") == "line 3: {problem}"
}

test "names a key that starts outside all of its reach, and its first reach line" {
  before = each("reach * * Alt", "pin Shift")
  expect complaint("{two_rows}{before}\nreach 0 * Ctrl Shift\nreach 1 1-2 Shift\n")
    == "line 4: 'Shift' starts at row 1, column 0, which is outside its reach"
}

test "the word after the kind is the weight, even if a key has that name" {
  expect parse("row 1 2 Q\nessential 1 2 Q").weighed
    == [Combination { kind: :essential, weight: 1, keys: [1, 2] }]
}

test "refuses a weight that's missing or out of range" {
  rest = each("", "A", "0 A", "-1 A", "1.5 A", "9223372036854775808 A")
  expect complaint("row A\nshortcut {rest}")
    == "line 2: expected a weight, which is a whole number from 1 to 2^63 - 1"
}

test "refuses text that it can't understand or safely print" {
  expect complaint("rows A")
    == "line 1: expected row, pin, reach, essential, shortcut or typing, but found 'rows'"
  expect complaint("row \u{1b}[2J") == "line 1: a word has a control character in it"
  expect complaint(['\n', 0xff]) == "line 2: the text isn't UTF-8"
}

test "damaged input doesn't cause a panic" (position: u16, new_byte: u8?) {
  var input = copy sample.bytes
  index = Int(position) % input.size
  if new_byte is some(byte) { input[index] = byte } else { input.truncate(index) }
  _ = complaint(input)
}
