// Characters that show nothing. A name may have them, since emoji and some scripts need them.
import unicode

const blank_braille = '\u{2800}'

fn is_invisible(c: Char) -> Bool { unicode.is_default_ignorable(c) or c == blank_braille }

// Returns what can be seen of a word.
pub fn strip(word: Str) -> Text { unicode.split_where(word, c => is_invisible(c)).join("") }

// Writes each one as its code point, as in A<U+200B>.
pub fn spell_out(word: Str) -> Text {
  word.chars
    .map(c => if is_invisible(c) { "<U+{Int(c).hex(4).upper_ascii()}>" } else { "{c}" })
    .join("")
}

// Returns what to add to a message about a word, which is nothing if all of it can be seen.
pub fn note(word: Str) -> Text {
  if not word.chars.any(c => is_invisible(c)) { return "" }
  " ('{spell_out(word)}' has an invisible character in it)"
}
