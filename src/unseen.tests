import random
import unicode
import ./drawn
import ./parser { complaint, parse }

// The characters outside ASCII that have a Unicode property, in runs of consecutive ones.
fn runs_of(property: Str) -> List<List<Char>> {
  bounds = unicode.property_ranges(property) else panic("Unicode has this property")
  bounds.chunks(2).filter(range => range[0] > 0x7f).map(range => {
    List.filled_by(
      range[1] - range[0] + 1,
      at => Char.of(u32(range[0] + at)) else panic("it's a character"),
    )
  })
}

fn invisible_runs() -> List<List<Char>> { runs_of("Default_Ignorable_Code_Point") + [['\u{2800}']] }

// Each run is as likely as any other, since one of them has nearly all the invisible characters.
fn draw_char(edit rng: random.Rng, runs: [List<Char>]) -> Char {
  run = runs[rng.below(runs.size)]
  run[rng.below(run.size)]
}

// Some editors show these as line breaks, and others don't.
test "refuses a line break that isn't LF or CR LF" {
  input = each("row A B\rrow C D", "# note\rpin A\nrow A", "# note\u{2028}essential 1 A\nrow A")
  expect complaint(input) == "line 1: this line has a line break in it that isn't LF or CR LF"
}

// These are the characters that Unicode says must end a line.
test "no kind of line break changes what a description says, unless it's refused" (seed: u64) {
  text = drawn.description(seed).text
  intended = parse(text)
  for line_break in "\n\u{b}\u{c}\r\u{85}\u{2028}\u{2029}".chars {
    for at, byte in text.bytes {
      if byte != '\n' { continue }
      keyboard = parse("{text[..at]}{line_break}{text[at + 1..]}") catch _ { continue }
      expect keyboard == intended
    }
  }
}

test "refuses a character that can't be seen, where it would make a key or join two" {
  rest = each("C --\u{a0}", "C --\u{200b}", "C \u{feff}--", "C \u{200b}", "C\u{a0}D E")
  expect complaint("row A B\nrow {rest}")
    == "line 2: a word has a special space or an invisible character in it"
}

test "a name may have an invisible character that shapes the others" {
  name = each("\u{2b06}\u{fe0f}", "\u{645}\u{200c}\u{647}", "\u{2801}\u{2800}\u{2803}")
  expect parse("# A comment\u{a0}may have any.\nrow {name}").names == [copy name]
}

test "shows where the invisible characters are in an unknown keyword" {
  expect complaint("row A\n\u{2060}pi\u{e0001}n A")
    .ends_with("' ('<U+2060>pi<U+E0001>n' has an invisible character in it)")
}

test "says if an unknown key only lacks an invisible character" {
  expect complaint("row \u{2b06}\u{fe0f}\npin \u{2b06}")
    == "line 2: no key on the grid is named '\u{2b06}' "
      + "('\u{2b06}<U+FE0F>' has an invisible character in it)"
}

test "nothing that can't be seen adds, moves or loses a key, unless it's refused" (seed: u64) {
  var rng = random.new(seed), lookalikes = List<Text>()
  (invisibles, spaces) = (invisible_runs(), runs_of("White_Space"))
  text = drawn.description(seed).text
  for (at, c) in unicode.char_indices(text) {
    (before, after) = (text[..at], text[at + c.utf8_size()..])
    lookalikes.push("{before}{c}{draw_char(edit rng, invisibles)}{after}")
    if c is ' ' | '\t' {
      space = draw_char(edit rng, spaces)
      lookalikes.extend(["{before}{space}{after}", "{before}{space}{c}{after}"])
    }
  }

  intended = parse(text)
  for lookalike in lookalikes {
    keyboard = parse(lookalike) catch _ { continue }
    expect keyboard.matrix == intended.matrix and keyboard.reaches == intended.reaches
    expect keyboard.pinned == intended.pinned and keyboard.weighed == intended.weighed
  }
}

test "every invisible character is called that, in every kind of word that it spoils" {
  line = each(
    "row C A?",
    "row C ?",
    "row C --?",
    "p?in A",
    "pin ?A",
    "typing 1? A",
    "typing 1 A B?",
    "reach *? * A",
    "reach * 0-?1 A",
    "reach * * A?",
  )
  for c in invisible_runs().flat_map(run => run) {
    message = complaint("row A B\n" + line.replace("?", "{c}"))
    expect message.starts_with("line 2: ") and message.contains("invisible")
  }
}

test "if an invisible character gets a description refused, the message says so" (seed: u64) {
  var rng = random.new(seed)
  invisibles = invisible_runs()
  text = drawn.description(seed).text.replace("\r\n", "\n")
  for (at, _) in unicode.char_indices(text) {
    c = if rng.chance(0.2) { '\u{2800}' } else { draw_char(edit rng, invisibles) }
    message = complaint("{text[..at]}{c}{text[at..]}")
    expect message == "accepted" or message.contains("invisible")
  }
}

fn disguised(edit rng: random.Rng, name: Str, invisibles: [List<Char>]) -> Text {
  var chars = name.char_list()
  for _ in 0..rng.below(3) {
    chars.insert(rng.below(chars.size + 1), draw_char(edit rng, invisibles))
  }

  chars.map(c => "{c}").join("")
}

// Marks that change the direction of text are left out, since no name may have one.
test "names on the grid are accepted just if they all look different" (seed: u64) {
  var rng = random.new(seed), text = "", seen = List<Text>(), first_repeat: Int? = none
  invisibles = invisible_runs()
    .map(run => run.filter(c => not c.is_unsafe_to_print()))
    .filter(run => not run.is_empty())
  for line_number in 1..=3 {
    text.add("row")
    for _ in 0..2 {
      name = "A a B AB BA é 界 - --- # ⬆ ⠁".words().list()[rng.below(12)]
      if seen.has(name) and first_repeat is none { first_repeat = line_number }
      seen.push(name)
      text.add(" {disguised(edit rng, name, invisibles)}")
    }

    text.add("\n")
  }

  line_number = first_repeat else {
    expect complaint(text) == "accepted"
    return
  }

  message = complaint(text)
  expect message.starts_with("line {line_number}: ")
  expect message.contains("only by invisible characters") or message.contains("on the grid twice")
}
