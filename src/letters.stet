// Says which characters make up a word, and when two printed words are the same word.
import unicode

const soft_hyphen = "\u{ad}"

// Returns true for a character that belongs to the letter before it and takes no room of its own:
// a combining accent or a soft hyphen.
pub fn is_mark(c: Char) -> Bool {
  c == '\u{ad}' or unicode.category(c) is :nonspacing_mark | :spacing_mark | :enclosing_mark
}

// Returns the spelling by which a word is looked up. It ignores case, the shape of an apostrophe,
// soft hyphens, and whether an accent is stored apart from its letter. The accent itself counts,
// since tan (until) isn't tân (fire).
pub fn spelling(word: Str) -> Text {
  if word.bytes.is_ascii() { return word.lower_ascii() }

  plain = word.replace("’", "'").replace("‘", "'").replace(soft_hyphen, "")
  unicode.nfc(unicode.lower_simple(unicode.nfd(plain)))
}

expect spelling("Nghaerdydd") == "nghaerdydd"
expect spelling("TŶ") == "tŷ"
expect spelling("Ty\u{302}") == "tŷ"
expect spelling("’R") == "'r"
expect spelling("ys\u{ad}gol") == "ysgol"
expect spelling("tân") != spelling("tan")
