// The rules for characters that a reader can't see, which could make a description say something
// other than it seems to. A name may have invisible ones, since emoji and some scripts need them.
import unicode
import ./keyboard { empty_crossing }

pub type Flaw = not_utf8 | stray_line_break | control_character(Text) | disguised_word

pub fn Flaw.wording(self) -> Text {
  match self {
    :not_utf8 => "the text isn't UTF-8"
    :stray_line_break => "this line has a line break in it that isn't LF or CR LF"
    :control_character(_) => "a word has a control character in it"
    :disguised_word => "a word has a special space or an invisible character in it"
  }
}

// Every line has to pass this, even a comment.
pub fn decode_line(bytes: [u8]) -> Str {
  claim if succeeds { result == bytes }

  line = bytes.utf8() else fail Flaw.not_utf8
  if line.trim().chars.any(c => is_line_break(c)) { fail Flaw.stray_line_break }
  line
}

// The words of a line have to pass this too, unless it's a comment.
pub fn check_words(words: [Str]) {
  if words.first_where(word => word.chars.any(c => c.is_unsafe_to_print())) is some(word) {
    fail Flaw.control_character(word)
  }

  if words.any(word => is_disguised(word)) { fail Flaw.disguised_word }
}

// Returns one of `names` that differs from `name` by invisible characters at most.
pub fn find_lookalike(names: [Text], name: Str) -> Text? {
  visible = strip(name)
  names.first_where(other => strip(other) == visible)
}

// An editor may show any of these as the end of a line.
fn is_line_break(c: Char) -> Bool {
  c is '\u{b}' | '\u{c}' | '\r' | '\u{85}' | '\u{2028}' | '\u{2029}'
}

// Whether a name would look like two words, like none, or like an empty crossing.
fn is_disguised(word: Str) -> Bool {
  visible = strip(word)
  word.chars.any(c => c.is_space())
    or visible.is_empty()
    or (visible == empty_crossing and word != empty_crossing)
}

const blank_braille = '\u{2800}'

fn is_invisible(c: Char) -> Bool { unicode.is_default_ignorable(c) or c == blank_braille }

// Returns what can be seen of a word.
fn strip(word: Str) -> Text { unicode.split_where(word, c => is_invisible(c)).join("") }

// Writes each invisible character as its code point, as in A<U+200B>.
pub fn spell_out(word: Str) -> Text {
  word.chars
    .map(c => if is_invisible(c) { "<U+{Int(c).hex(4).upper_ascii()}>" } else { "{c}" })
    .join("")
}

// Returns what to add to a message about a word, which is nothing if all of it can be seen.
pub fn note(word: Str) -> Text {
  if not word.chars.any(c => is_invisible(c)) { return "" }
  " ('{spell_out(word)}' has an invisible character in it)"
}
