// Reads the group's tables, which have a row on each line and | between cells.
import unicode
import ./letters
import ./openings { Openings }
import ./words { Scan }

// A line that can't be read, and what's wrong with it.
pub data Mistake { line: Int, message: Text }

pub data Row { line: Int, text: Str }

pub type Rows { rest: Str?, line: Int = 0 }

// Goes through the lines, apart from blank ones and comments, which start with #.
pub fn rows(text: Str) -> Rows { Rows { rest: text.trim_prefix("\u{feff}") } }

pub Rows is Iterator {
  fn next(edit self) -> Row? fails Mistake {
    loop {
      (line, rest) = (try @rest).cut('\n')
      (@rest, @line) = (rest, @line + 1)
      text = line.trim()
      if has_line_end(text) {
        fail Mistake { line: @line, message: "lines should end with LF or CR LF" }
      }

      if not text.is_empty() and text[0] != '#' { return Row { line: @line, text } }
    }
  }
}

// An editor may start a new line at any of these, so the rows after one would go unread.
fn has_line_end(text: Str) -> Bool {
  not letters.is_plainly_printable(text)
    and text.chars.any(c => c is '\r' | '\u{b}' | '\u{c}' | '\u{85}' | '\u{2028}' | '\u{2029}')
}

pub fn Row.mistake(self, message: Str) -> Mistake { Mistake { line: @line, message } }

// Returns the spelling of a word in this row. It fails unless a story could hold `text` as one
// word, since nothing would ever match it.
pub fn Row.spelling(self, text: Str) -> Text {
  if letters.is_plain(text) { return text }
  if not is_one_word(text) { fail @mistake("\"{text}\" isn't one word") }
  letters.spelling(text)
}

// Returns the spellings on each side of a pair such as c>g, or none if it has no >.
pub fn Row.sides(self, pair: Str) -> (Text, Text)? {
  spelled = letters.spelling(pair)
  (from, some(to)) = spelled.cut('>') else return none
  if not (from + to).char_list().all(unicode.is_letter) {
    fail @mistake("\"{pair}\" should have only letters on each side")
  }

  if from == to { fail @mistake("\"{pair}\" changes nothing") }
  (from, to)
}

fn is_one_word(text: Str) -> Bool {
  // An ending such as 'r is only a word when it follows a letter.
  spaced = if letters.spelling(text).starts_with("'") { "a{text}" } else { " {text}" }
  var scan = Scan(), is_whole = false
  scan.read(spaced, Openings.empty()) catch _ { panic("a Str is UTF-8") }
  scan.each_start(start => {
    if scan.span(spaced, start) == (1, spaced.size) { is_whole = true }
  })

  is_whole
}

expect rows("# a comment\r\n\n a | b \r\nc").list()
  == [Row { line: 3, text: "a | b" }, Row { line: 4, text: "c" }]

expect ["tŷ", "mam-gu", "'r", "’n"].all(is_one_word)
expect not ["", "'", "ar ôl", "mae'r", "-gu", "ci,", "\u{302}a"].any(is_one_word)
