// What the scan has to find, said of one byte at a time. Only claims use this. The text counts as
// having zeros on each side.
import unicode

pub spec fn byte_at(text: [u8], at: Int) -> u8 { text.get(at) else 0 }

pub spec fn is_trail(text: [u8], at: Int) -> Bool { 0x80 <= byte_at(text, at) < 0xc0 }

// Where the character that has this byte starts.
pub spec fn lead_of(text: [u8], at: Int) -> Int {
  if not is_trail(text, at) { return at }
  if not is_trail(text, at - 1) { return at - 1 }
  if not is_trail(text, at - 2) { at - 2 } else { at - 3 }
}

pub spec fn starts_letter(text: [u8], at: Int) -> Bool {
  opaque

  0 <= at < text.size <= 1 << 48 and text.decode_char(at) is some((c, _)) and unicode.is_letter(c)
}

// A mark is a combining accent or a soft hyphen.
pub spec fn starts_mark(text: [u8], at: Int) -> Bool {
  opaque

  0 <= at < text.size <= 1 << 48
    and text.decode_char(at) is some((c, _))
    and not unicode.is_letter(c)
    and (c == '\u{ad}' or unicode.category(c) is :nonspacing_mark | :spacing_mark | :enclosing_mark)
}

// Says whether the byte is part of a letter, or of one of the marks that follow a letter.
pub spec fn is_in_letter(text: [u8], at: Int) -> Bool {
  decreases at + 1

  lead = lead_of(text, at)
  lead >= 0
    and (starts_letter(text, lead) or (starts_mark(text, lead) and is_in_letter(text, lead - 1)))
}

// Says whether this is the last byte of ‘ or ’.
pub spec fn ends_curly(text: [u8], at: Int) -> Bool {
  byte_at(text, at - 2) == 0xe2
    and byte_at(text, at - 1) == 0x80
    and byte_at(text, at) is 0x98 | 0x99
}

pub spec fn is_inner_hyphen(text: [u8], at: Int) -> Bool {
  byte_at(text, at) == '-' and is_in_letter(text, at - 1) and starts_letter(text, at + 1)
}

pub spec fn is_inner_apostrophe(text: [u8], at: Int) -> Bool {
  starts_letter(text, at + 1)
    and if ends_curly(text, at) {
      is_in_letter(text, at - 3)
    } else {
      byte_at(text, at) == '\'' and is_in_letter(text, at - 1)
    }
}

pub spec fn is_in_word(text: [u8], at: Int) -> Bool {
  is_in_letter(text, at) or is_inner_hyphen(text, at) or is_inner_apostrophe(text, at)
}

pub spec fn starts_word(text: [u8], at: Int) -> Bool {
  is_inner_apostrophe(text, at) or (starts_letter(text, at) and not is_in_word(text, at - 1))
}

// Says whether the word at `start` comes straight after an apostrophe that isn't part of it.
pub spec fn is_after_apostrophe(text: [u8], start: Int) -> Bool {
  byte_at(text, start - 1) == '\'' or ends_curly(text, start - 1)
}

// Says whether a word that has got as far as this byte takes it in.
pub spec fn goes_on(text: [u8], at: Int) -> Bool {
  is_in_letter(text, at) or is_inner_hyphen(text, at)
}

pub spec fn is_whole_word(text: [u8], start: Int, end: Int) -> Bool {
  starts_word(text, start)
    and start < end <= text.size
    and not goes_on(text, end)
    and every at in start + 1..end { goes_on(text, at) }
}

pub spec fn takes_column(text: [u8], at: Int) -> Bool {
  not is_trail(text, at) and not starts_mark(text, at)
}

// What the folded text has for this byte. Which bytes an accented letter gets is left to tests.
pub spec fn is_folded(text: [u8], at: Int, folded: u8) -> Bool {
  if not is_in_word(text, at) { return folded == 0 }
  if is_inner_apostrophe(text, at) { return folded == '\'' }
  if byte_at(text, at) < 0x80 { folded == byte_at(text, at).lower_ascii() } else { folded >= 0x80 }
}

// The line that the reader has got to after the bytes before `end`.
pub spec fn line_after(text: [u8], end: Int) -> Int {
  if end <= 0 {
    1
  } else {
    line_after(text, end - 1) + Int(byte_at(text, end - 1) == '\n')
  }
}

// How many columns of that line they've used.
pub spec fn column_after(text: [u8], end: Int) -> Int {
  if end <= 0 or byte_at(text, end - 1) == '\n' { return 0 }
  column_after(text, end - 1) + Int(takes_column(text, end - 1))
}

// How many words start before `end`.
pub spec fn words_before(text: [u8], end: Int) -> Int {
  if end <= 0 {
    0
  } else {
    words_before(text, end - 1) + Int(starts_word(text, end - 1))
  }
}
