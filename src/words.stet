// Finds the words of a text, a block at a time, with one bit of a mask for each byte.
//
// A word is a run of letters, each with any marks that follow it. A hyphen between two letters is
// part of the word, as in mam-gu. An apostrophe between two letters starts a new word, so mae'r is
// mae and 'r.
import masks { bitmask_x64, clear_first_set_bit, first_set_bit }
import unicode
import ./letters
import ./openings { Openings, window_size }

// A block is the characters that start in its first 60 bytes. The masks cover 64, which is enough
// to see whether a letter follows a three-byte apostrophe at the block's end.
const block_size = 60

// `start` and `end` are byte offsets. If `may_have_changed` is false, no change explains the word.
pub data Word { start: Size, end: Size, may_have_changed: Bool }

// What a block needs to know about the byte before it. Each field is 0 or 1.
data Carry { letter: u64 = 0, in_word: u64 = 0 }

// Where words start and end in one block of `size` bytes. An end is the byte after a word.
data Edges { starts: u64, ends: u64, size: Size, carry: Carry }

// Returns the bytes of the window's letters and marks. `curly` has the curly apostrophes.
inline fn letter_mask(window: [u8], rest: Str, curly: u64, carry: Carry) -> u64 {
  require window.size == window_size

  var found = bitmask_x64(k => ((window[k] | 0x20) -% 'a') < 26)
  leads = bitmask_x64(k => window[k] >= 0xc0) & ~curly
  if leads == 0 { return found }

  // U+00C0 to U+017F, which include â, ï, ŵ and ŷ, are all letters except for × and ÷.
  signs = bitmask_x64(k => window[k] == 0xc3) & (bitmask_x64(k => (window[k] | 0x20) == 0xb7) >> 1)
  latin = bitmask_x64(k => (window[k] -% 0xc3) < 3) & ~signs
  found |= latin | (latin <<% 1)

  // The rest are rare, and are looked up in order, since a mark depends on what's before it.
  var others = leads & ~latin
  while others != 0 {
    at = first_set_bit(others)
    (c, size) = rest.bytes.decode_char(at) else panic("a lead byte of a Str starts a character")
    follows_letter = has_bit((found <<% 1) | carry.letter, at)
    if unicode.is_letter(c) or (follows_letter and letters.is_mark(c)) {
      found |= ((u64(1) << size) - 1) <<% at
    }

    others = clear_first_set_bit(others)
  }

  found
}

inline fn has_bit(mask: u64, at: Int) -> Bool { ((mask >> at) & 1) == 1 }

// Returns true if `mask` has the lowest bit that's set in `bits`.
inline fn has_lowest_of(mask: u64, bits: u64) -> Bool { (mask & bits & ~(bits -% 1)) != 0 }

// Finds the edges in the first block of `rest`. `window` is its first bytes, padded with zeros.
inline fn find_edges(window: [u8], rest: Str, carry: Carry) -> Edges {
  require window.size == window_size

  // ‘ and ’ are E2 80 98 and E2 80 99.
  curly = bitmask_x64(k => window[k] == 0xe2)
    & (bitmask_x64(k => window[k] == 0x80) >> 1)
    & (bitmask_x64(k => (window[k] | 1) == 0x99) >> 2)
  letter = letter_mask(window, rest, curly, carry)
  after_letter = (letter <<% 1) | carry.letter
  between_letters = after_letter & (letter >> 1)

  hyphens = bitmask_x64(k => window[k] == '-') & between_letters
  inner_curly = curly & after_letter & (letter >> 3)
  apostrophes = (bitmask_x64(k => window[k] == '\'') & between_letters) | inner_curly
  in_word = letter | hyphens | apostrophes | (inner_curly <<% 1) | (inner_curly <<% 2)
  after_word = (in_word <<% 1) | carry.in_word

  char_starts = ~bitmask_x64(k => (window[k] & 0xc0) == 0x80)
  size = block_size + first_set_bit(char_starts >> block_size)
  in_block = (u64(1) << size) - 1
  Edges {
    starts: ((in_word & ~after_word) | apostrophes) & in_block,
    ends: ((after_word & ~in_word) | apostrophes) & in_block,
    size,
    carry: Carry { letter: (after_letter >> size) & 1, in_word: (after_word >> size) & 1 },
  }
}

// Calls `visit` with each word of the text, in order.
pub simd fn each_word(text: Str, openings: Openings, visit: fn(Word)) {
  var at: Size = 0, carry = Carry {}, padded = [u8(0); window_size]
  var start: Size = 0, may_have_changed = false

  // A word at the very end of the text ends in the padding, which may take one more block.
  while at <= text.size {
    rest = text[at..]
    if rest.size < window_size {
      padded.fill(0)
      padded[..rest.size].copy_from(rest.bytes)
    }

    window = if rest.size < window_size { padded[..] } else { rest.bytes[..window_size] }
    edges = find_edges(window, rest, carry)
    changed = openings.mask(window)

    // Starts and ends alternate, so each end is followed by the start of the next word, if any.
    var starts = edges.starts, ends = edges.ends
    if carry.in_word == 0 {
      start = at + first_set_bit(starts)
      may_have_changed = has_lowest_of(changed, starts)
      starts = clear_first_set_bit(starts)
    }

    while ends != 0 {
      visit(Word { start, end: at + first_set_bit(ends), may_have_changed })
      ends = clear_first_set_bit(ends)
      start = at + first_set_bit(starts)
      may_have_changed = has_lowest_of(changed, starts)
      starts = clear_first_set_bit(starts)
    }

    at += edges.size
    carry = edges.carry
  }
}
