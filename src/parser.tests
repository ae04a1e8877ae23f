import random
import unicode
import ./drawn { Listing }

const sample = """
  # Lines may come in any order.
  essential 9 Ctrl #
  row Ctrl -- é

  row . - #
  pin Ctrl
  reach * 0,1-2 é -
  shortcut 5 Ctrl -
  typing 1 é .
  """

fn complaint(input: [u8]) -> Text {
  _ = parse(input) catch mistake { return mistake.message() }
  "accepted"
}

test "reads every kind of line" {
  keyboard = parse(each(copy sample, "\u{feff}" + sample.replace("\n", "\r\n").replace(" ", " \t")))
  expect keyboard.names == ["Ctrl", "é", ".", "-", "#"]
  expect (keyboard.matrix.row_count, keyboard.matrix.column_count) == (2, 3)
  expect keyboard.matrix.keys.map(key => (key.row, key.column))
    == [(0, 0), (0, 2), (1, 0), (1, 1), (1, 2)]
  expect keyboard.pinned.keys() == [0]
  expect keyboard.reaches == [
    Reach {
      rows: [Span { first: 0, last: 1 }],
      columns: [Span { first: 0, last: 0 }, Span { first: 1, last: 2 }],
      keys: [1, 3],
    },
  ]
  expect keyboard.weighed == [
    Combination { kind: :essential, weight: 9, keys: [0, 4] },
    Combination { kind: :shortcut, weight: 5, keys: [0, 3] },
    Combination { kind: :typing, weight: 1, keys: [1, 2] },
  ]
}

test "reads every key, pin and combination of a drawn description, and no more" (seed: u64) {
  given = drawn.description(seed)
  keyboard = parse(given.text)
  matrix = keyboard.matrix
  var grid = List.filled(matrix.row_count, List<Text>.filled(matrix.column_count, "--"))
  for key, crossing in matrix.keys { grid[crossing.row][crossing.column] = keyboard.names[key] }
  expect grid == given.grid
  expect keyboard.names == given.grid.flat_map(row => row).filter(name => name != "--")
  expect Set.of(keyboard.pinned.map(key => keyboard.names[key])) == Set.of(given.pins)
  expect given.listings == keyboard.weighed.map(listed => Listing {
    kind: listed.kind.name,
    weight: listed.weight,
    names: listed.keys.map(key => keyboard.names[key]),
  })
}

test "reads where each key of a drawn description may go" (seed: u64) {
  given = drawn.description(seed)
  keyboard = parse(given.text)
  for key, name in keyboard.names {
    for row, cells in given.grid {
      for column in 0..cells.size {
        expect allows(keyboard.reaches, key, Crossing { row, column })
          == drawn.can_reach(given.regions, name, row, column)
      }
    }
  }
}

test "says what's wrong with a grid" {
  expect complaint("") == "the grid has no keys: add a line such as 'row Esc Q W'"
  expect parse(each("row", "row -- --")) fails Mistake { problem: :empty_grid, .. }
  expect complaint("row A B\n\nrow C") == "line 3: this row has 1 crossing, but the first has 2"
  expect complaint("row A .\nrow . B")
    == "line 2: '.' is on the grid twice (an empty crossing is --)"
}

test "says what's wrong with a list of keys" {
  expect complaint("row A\npin a") == "line 2: no key on the grid is named 'a'"
  expect complaint("row A --\ntyping 1 A --") == "line 2: no key on the grid is named '--'"
  expect complaint("row A B\nshortcut 1 A B A") == "line 2: 'A' is listed twice"
  expect complaint("row A\n{each("pin", "essential 3")}") == "line 2: expected at least one key"
}

const two_rows = "row Ctrl Alt --\nrow Shift Del --\n"

test "a reach line may come first, overlap itself, and leave a key's start to another line" {
  expect complaint("reach 1 1-1,0-2,02 Ctrl\n{two_rows}reach 0 0 Ctrl") == "accepted"
}

test "refuses a malformed list of wires" {
  list = each("", "Ctrl", ",", "0,", ",0", "0,,1", "-1", "+0", "0-", "0-+1", "0-1-1", "*,0", "0-*")
  expect complaint("{two_rows}reach {list}")
    == "line 3: expected * or a list of rows, such as 2 or 0,4-6"
  expect complaint("{two_rows}reach * {list}")
    == "line 3: expected * or a list of columns, such as 2 or 0,4-6"
}

test "says what else is wrong with a reach line" {
  (rest, problem) = each(
    ("0,1-0 * Ctrl", "the range 1-0 runs backward"),
    ("0-2 * Ctrl", "the grid has no row 2 (they count from 0)"),
    ("* 0,3 Ctrl", "the grid has no column 3 (they count from 0)"),
    ("9223372036854775808 * Ctrl", "the grid has no row 9223372036854775808 (they count from 0)"),
    ("* *", "expected at least one key"),
    ("* * Ctrl Esc", "no key on the grid is named 'Esc'"),
    ("* * Ctrl Alt Ctrl", "'Ctrl' is listed twice"),
  )
  expect complaint("{two_rows}reach {rest}") == "line 3: {problem}"
}

test "names a key that starts outside all of its reach, and its first reach line" {
  before = each("reach * * Alt", "pin Shift")
  expect complaint("{two_rows}{before}\nreach 0 * Ctrl Shift\nreach 1 1-2 Shift\n")
    == "line 4: 'Shift' starts at row 1, column 0, which is outside its reach"
}

test "the word after the kind is the weight, even if a key has that name" {
  expect parse("row 1 2 Q\nessential 1 2 Q").weighed
    == [Combination { kind: :essential, weight: 1, keys: [1, 2] }]
}

test "refuses a weight that's missing or out of range" {
  rest = each("", "A", "0 A", "-1 A", "1.5 A", "9223372036854775808 A")
  expect complaint("row A\nshortcut {rest}")
    == "line 2: expected a weight, which is a whole number from 1 to 2^63 - 1"
}

test "refuses text that it can't understand or safely print" {
  expect complaint("rows A")
    == "line 1: expected row, pin, reach, essential, shortcut or typing, but found 'rows'"
  expect complaint("row \u{1b}[2J") == "line 1: a word has a control character in it"
  expect complaint(['\n', 0xff]) == "line 2: the text isn't UTF-8"
}

// Some editors show these as line breaks, and others don't.
test "refuses a line break that isn't LF or CR LF" {
  input = each("row A B\rrow C D", "# note\rpin A\nrow A", "# note\u{2028}essential 1 A\nrow A")
  expect complaint(input) == "line 1: this line has a line break in it that isn't LF or CR LF"
}

// These are the characters that Unicode says must end a line.
test "no kind of line break changes what a description says, unless it's refused" (seed: u64) {
  text = drawn.description(seed).text
  intended = parse(text)
  for line_break in "\n\u{b}\u{c}\r\u{85}\u{2028}\u{2029}".chars {
    for at, byte in text.bytes {
      if byte != '\n' { continue }
      keyboard = parse("{text[..at]}{line_break}{text[at + 1..]}") catch _ { continue }
      expect keyboard == intended
    }
  }
}

test "refuses a character that can't be seen, where it would make a key or join two" {
  rest = each("C --\u{a0}", "C --\u{200b}", "C \u{feff}--", "C \u{200b}", "C\u{a0}D E")
  expect complaint("row A B\nrow {rest}")
    == "line 2: a word has a special space or an invisible character in it"
}

test "a name may have an invisible character that shapes the others" {
  name = each("\u{2b06}\u{fe0f}", "\u{645}\u{200c}\u{647}", "\u{2801}\u{2800}\u{2803}")
  expect parse("# A comment\u{a0}may have any.\nrow {name}").names == [copy name]
}

test "shows where the invisible characters are in an unknown keyword" {
  expect complaint("row A\n\u{2060}pi\u{e0001}n A")
    .ends_with("' ('<U+2060>pi<U+E0001>n' has an invisible character in it)")
}

test "says if an unknown key only lacks an invisible character" {
  expect complaint("row \u{2b06}\u{fe0f}\npin \u{2b06}")
    == "line 2: no key on the grid is named '\u{2b06}' "
      + "('\u{2b06}<U+FE0F>' has an invisible character in it)"
}

// Draws a character outside ASCII that has a Unicode property.
fn draw_char(edit rng: random.Rng, property: Str) -> Char {
  bounds = unicode.property_ranges(property) else panic("Unicode has this property")
  ranges = bounds.chunks(2).filter(range => range[0] > 0x7f)
  range = ranges[rng.below(ranges.size)]
  Char.of(u32(range[0] + rng.below(range[1] - range[0] + 1))) else panic("it's a character")
}

test "nothing that can't be seen adds, moves or loses a key, unless it's refused" (seed: u64) {
  var rng = random.new(seed), lookalikes = List<Text>()
  text = drawn.description(seed).text
  for (at, c) in unicode.char_indices(text) {
    (before, after) = (text[..at], text[at + c.utf8_size()..])
    lookalikes.push("{before}{c}{draw_char(edit rng, "Default_Ignorable_Code_Point")}{after}")
    if c is ' ' | '\t' {
      space = draw_char(edit rng, "White_Space")
      lookalikes.extend(["{before}{space}{after}", "{before}{space}{c}{after}"])
    }
  }

  intended = parse(text)
  for lookalike in lookalikes {
    keyboard = parse(lookalike) catch _ { continue }
    expect keyboard.matrix == intended.matrix and keyboard.reaches == intended.reaches
    expect keyboard.pinned == intended.pinned and keyboard.weighed == intended.weighed
  }
}

fn invisible_chars() -> List<Char> {
  bounds = unicode.property_ranges("Default_Ignorable_Code_Point") else panic("Unicode has it")
  var found: List<Char> = ['\u{2800}']
  for range in bounds.chunks(2) {
    for code in range[0]..=range[1] {
      found.push(Char.of(u32(code)) else panic("it's a character"))
    }
  }

  found
}

test "every invisible character is called that, in every kind of word that it spoils" {
  line = each(
    "row C A?",
    "row C ?",
    "row C --?",
    "p?in A",
    "pin ?A",
    "typing 1? A",
    "typing 1 A B?",
    "reach *? * A",
    "reach * 0-?1 A",
    "reach * * A?",
  )
  for c in invisible_chars() {
    message = complaint("row A B\n" + line.replace("?", "{c}"))
    expect message.starts_with("line 2: ") and message.contains("invisible")
  }
}

test "if an invisible character gets a description refused, the message says so" (seed: u64) {
  var rng = random.new(seed)
  invisibles = invisible_chars()
  text = drawn.description(seed).text.replace("\r\n", "\n")
  for (at, _) in unicode.char_indices(text) {
    c = if rng.chance(0.2) { '\u{2800}' } else { invisibles[rng.below(invisibles.size)] }
    message = complaint("{text[..at]}{c}{text[at..]}")
    expect message == "accepted" or message.contains("invisible")
  }
}

fn disguised(edit rng: random.Rng, name: Str, invisibles: [Char]) -> Text {
  var chars = name.char_list()
  for _ in 0..rng.below(3) {
    chars.insert(rng.below(chars.size + 1), invisibles[rng.below(invisibles.size)])
  }

  chars.map(c => "{c}").join("")
}

// Marks that change the direction of text are left out, since no name may have one.
test "names on the grid are accepted just if they all look different" (seed: u64) {
  var rng = random.new(seed), text = "", seen = List<Text>(), first_repeat: Int? = none
  invisibles = invisible_chars().filter(c => not c.is_unsafe_to_print())
  for line_number in 1..=3 {
    text.add("row")
    for _ in 0..2 {
      name = "A a B AB BA é 界 - --- # ⬆ ⠁".words().list()[rng.below(12)]
      if seen.has(name) and first_repeat is none { first_repeat = line_number }
      seen.push(name)
      text.add(" {disguised(edit rng, name, invisibles)}")
    }

    text.add("\n")
  }

  line_number = first_repeat else {
    expect complaint(text) == "accepted"
    return
  }

  message = complaint(text)
  expect message.starts_with("line {line_number}: ")
  expect message.contains("only by invisible characters") or message.contains("on the grid twice")
}

test "damaged input doesn't cause a panic" (position: u16, new_byte: u8?) {
  var input = copy sample.bytes
  index = Int(position) % input.size
  if new_byte is some(byte) { input[index] = byte } else { input.truncate(index) }
  _ = complaint(input)
}
