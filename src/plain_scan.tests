// The plain scan that the masks have to agree with, and texts to try them on. It goes a character
// at a time, and uses none of the program's code.
import unicode

// `start` and `end` are byte offsets.
pub data PlainWord { text: Text, start: Int, end: Int, line: Int, column: Int }

fn is_mark(c: Char) -> Bool { unicode.category(c).label.starts_with("M") or c == '\u{ad}' }

pub fn plain_words(text: Str) -> List<PlainWord> {
  chars = text.char_list()
  var found = List<PlainWord>(), at = 0, line = 1, column = 1, is_in_word = false
  for index, c in chars {
    is_letter_next = chars.get(index + 1) is some(next) and unicode.is_letter(next)
    is_inner_apostrophe = is_in_word and c is '\'' | '’' | '‘' and is_letter_next
    continues = is_in_word and (unicode.is_letter(c) or is_mark(c) or (c == '-' and is_letter_next))
    starts = is_inner_apostrophe or (unicode.is_letter(c) and not is_in_word)
    if starts {
      found.push(PlainWord { text: "", start: at, end: at, line, column })
    }

    at += c.utf8_size()
    (line, column) = if c == '\n' { (line + 1, 1) } else { (line, column + Int(not is_mark(c))) }
    is_in_word = starts or continues
    if is_in_word {
      edit word = found[found.size - 1]
      word.text.push_char(c)
      word.end = at
    }
  }

  found
}

// Characters of every size and role, and runs that carry a text across several blocks.
pub table Piece | text: Str {
  letter        | "g"
  capital       | "Z"
  roofed_a      | "â"
  roofed_y      | "ŷ"
  grave_w       | "ẁ"
  greek         | "λ"
  ligature      | "ﬃ"
  wide_letter   | "𐐷"
  accent        | "\u{302}"
  soft_hyphen   | "\u{ad}"
  apostrophe    | "'"
  right_curly   | "’"
  left_curly    | "‘"
  hyphen        | "-"
  dash          | "—"
  times         | "×"
  heart         | "❤\u{fe0f}"
  cat_face      | "🐱"
  space         | " "
  new_line      | "\n"
  digit         | "7"
  long_word     | "Llanfairpwllgwyngyllgogerychwyrndrobwllllantysiliogogogoch"
  long_gap      | "                           "
}

pub fn text_of(pieces: [Piece]) -> Text { pieces.map(piece => piece.text).join("") }
