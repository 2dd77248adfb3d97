// Says which characters make up a word, and when two printed words are the same word.
import printf
import unicode

const soft_hyphen = "\u{ad}"

// Returns true for a character that belongs to the letter before it and takes no room of its own:
// a combining accent or a soft hyphen.
pub fn is_mark(c: Char) -> Bool {
  c == '\u{ad}' or unicode.category(c) is :nonspacing_mark | :spacing_mark | :enclosing_mark
}

// Text from a PDF may have U+FB00 to U+FB04. Each starts with the byte EF, which other text seldom
// has.
pub fn without_ligatures(take text: Text) -> Text {
  if not text.bytes.has(0xef) { return text }

  text
    .replace("ﬀ", "ff")
    .replace("ﬁ", "fi")
    .replace("ﬂ", "fl")
    .replace("ﬃ", "ffi")
    .replace("ﬄ", "ffl")
}

// Returns the spelling by which a word is looked up. It ignores case, the shape of an apostrophe,
// soft hyphens, ligatures, and whether an accent is stored apart from its letter. The accent itself
// counts, since tan (until) isn't tân (fire).
pub fn spelling(word: Str) -> Text {
  if word.bytes.is_ascii() { return word.lower_ascii() }

  plain = word.replace("’", "'").replace("‘", "'").replace(soft_hyphen, "")
  unicode.nfc(unicode.lower_simple(unicode.nfd(without_ligatures(plain))))
}

// A quick test that most of a dictionary passes. If it does, the text is one word, and is its own
// spelling.
pub fn is_plain(text: Str) -> Bool {
  for c in text.chars {
    if c is not 'a'..='z' | 'à'..='ö' | 'ø'..='ÿ' | 'ŵ' | 'ŷ' { return false }
  }

  not text.is_empty()
}

// Whether each byte may be part of a character that's unsafe to print.
const doubtful_bytes = List.filled_by(256, byte => byte < ' ' or byte is 0x7f | 0xc2 or byte > 0xc5)

// A quick test for ASCII and accented Latin letters. Text that passes has no control characters.
pub fn is_plainly_printable(text: Str) -> Bool { not text.bytes.any(byte => doubtful_bytes[byte]) }

test "the quick tests only pass what the full ones would" {
  for code in 0..0x2100 {
    text = "{Char.of(u32(code)) else panic("there are no surrogates this low")}"
    if is_plain(text) {
      expect spelling(text) == text and text.char_list().all(unicode.is_letter)
    }

    if is_plainly_printable(text) { expect printf.replace_control_chars(text) == text }
  }
}

expect spelling("Nghaerdydd") == "nghaerdydd"
expect spelling("TŶ") == "tŷ"
expect spelling("Ty\u{302}") == "tŷ"
expect spelling("’R") == "'r"
expect spelling("ys\u{ad}gol") == "ysgol"
expect spelling("ﬀ-ﬁ-ﬂ-ﬃ-ﬄ") == "ff-fi-fl-ffi-ffl" and spelling("ﬃ\u{302}n") == "ffîn"
expect spelling("ﬅ") == "ﬅ"
expect spelling("tân") != spelling("tan")
