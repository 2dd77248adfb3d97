// Finds the words of a text, a block at a time, with one bit of a mask for each byte. The same pass
// checks that the text is UTF-8, and makes a folded copy of it, in which most words are spelled.
//
// A word is a run of letters, each with any marks that follow it. A hyphen between two letters is
// part of the word, as in mam-gu. An apostrophe between two letters starts a new word, so mae'r is
// mae and 'r. A word's `start` is the offset of its first byte, or of a curly apostrophe's last.
part proofs/words

import masks { bitmask_x64, clear_first_set_bit, first_set_bit }
import unicode
import cpu/simd512
import ./letters
import ./openings { Openings }
import ./scan_rules {
  byte_at, ends_curly, goes_on, is_whole_word, words_before, is_folded, is_in_letter, is_in_word,
  is_inner_apostrophe, is_inner_hyphen, is_trail, lead_of, starts_letter, starts_mark, starts_word,
  takes_column,
}

pub const block_size = 64

// A window is a block, with the two bytes on each side of it.
const margin = 2
const window_size = block_size + 2 * margin

// In the folded text, a word runs up to the next byte that's below this one.
pub const lowest_in_word: u8 = '-'

// In the folded text, this replaces the first byte of a letter that the scan can't spell. It never
// occurs in UTF-8, so such a word matches no spelling.
pub const unspelled: u8 = 0xff

// How far the folded text goes on after its last block, so that eight bytes can be read at any
// 16-bit offset from any block, with no check.
pub const overhang = 0xffff + 8

pub spec fn is_word_end(folded: [u8], start: Int, end: Int) -> Bool {
  0 <= start < end <= folded.size
    and (every at in start + 1..end { folded[at] >= lowest_in_word })
    and (end == folded.size or folded[end] < lowest_in_word)
}

spec fn next_gap(folded: [u8], from: Int) -> Int {
  require 1 <= from <= folded.size
  decreases folded.size - from
  claim is_word_end(folded, from - 1, result)

  if from == folded.size or folded[from] < lowest_in_word {
    from
  } else {
    next_gap(folded, from + 1)
  }
}

// The bytes of the word at `start` in a folded text.
pub spec fn word_at(folded: [u8], start: Int) -> [u8] {
  claim if 0 <= start < folded.size {
    is_word_end(folded, start, start + result.size) and result == folded[start..start + result.size]
  }

  if 0 <= start < folded.size { folded[start..next_gap(folded, start + 1)] } else { [] }
}

// `changed` has the openings that might have changed, and `columns` the characters that take room.
pub data Block { starts: u64 = 0, changed: u64 = 0, line_ends: u64 = 0, columns: u64 = 0 }

// Says whether this is the block for the text from `at`.
pub spec fn Block.is_at(self, text: [u8], at: Int, openings: Openings) -> Bool {
  opaque

  every k in 0..block_size {
    has_bit(@starts, k) == starts_word(text, at + k)
      and has_bit(@line_ends, k) == (byte_at(text, at + k) == '\n')
      and has_bit(@columns, k) == takes_column(text, at + k)
      and has_bit(@changed, k) == openings.flags(
        byte_at(text, at + k),
        byte_at(text, at + k + 1),
        byte_at(text, at + k + 2),
      )
  }
}

pub spec fn is_start(blocks: [Block], at: Int) -> Bool {
  0 <= at < block_size * blocks.size and has_bit(blocks[at / block_size].starts, at % block_size)
}

pub spec fn count_starts(blocks: [Block]) -> Int { blocks.sum(block => block.starts.count_ones()) }

// `folded` has each byte of a word where the text has it, and zeros between words. ASCII, Latin-1,
// ŵ and ŷ are in lower case, and apostrophes are straight. It only grows, so that it can be reused,
// and it has at least a block of zeros after the text.
pub type Scan { pub readonly blocks: List<Block>, pub readonly folded: List<u8> }

pub data NotUtf8 {}

pub fn Scan.new() -> Scan { Scan { blocks: [], folded: [] } }

// Says whether the scan has just what the rules give for this text.
pub spec fn Scan.is_of(self, text: [u8], openings: Openings) -> Bool {
  is_utf8(text)
    and @blocks.size == text.size / block_size + 1
    and @folded.size >= @blocks.size * block_size + overhang
    and (every index, block in @blocks { block.is_at(text, index * block_size, openings) })
    and every at in 0..@blocks.size * block_size { is_folded(text, at, @folded[at]) }
}

// The masks have a start for each word, and no others.
pub proof fn counts_every_word(scan: Scan, text: [u8], openings: Openings) {
  require scan.is_of(text, openings), text.size <= 1 << 48
  claim every at: Int { is_start(scan.blocks, at) == starts_word(text, at) }
  claim count_starts(scan.blocks) == words_before(text, text.size)

  counts_blocks(scan.blocks, text, scan.blocks.size)
  prove every end in text.size..=block_size * scan.blocks.size {
    words_before(text, end) == words_before(text, text.size)
  }
}

// A word starts and ends where the rules say, and is flagged by its own opening.
pub proof fn finds_whole_word(scan: Scan, text: [u8], openings: Openings, start: Int) {
  require scan.is_of(text, openings), is_start(scan.blocks, start), text.size <= 1 << 48
  claim scan.folded[start] != 0
    and is_whole_word(text, start, start + word_at(scan.folded, start).size)
  claim scan.first_of(text, start) == if ends_curly(text, start) { start - 2 } else { start }
  claim (scan.folded[start] == '\'') == is_inner_apostrophe(text, start)
  claim scan.is_flagged(start)
    == openings.flags(byte_at(text, start), byte_at(text, start + 1), byte_at(text, start + 2))

  prove every at in 0..=text.size {
    (scan.folded[at] != 0) == is_in_word(text, at)
      and (scan.folded[at] >= lowest_in_word) == goes_on(text, at)
  } by {
    folds_words(text, at, scan.folded[at])
  }

  prove is_in_word(text, start) and start < text.size by {
    folds_words(text, start, scan.folded[start])
  }

  prove scan.folded[text.size] == 0
}

pub fn Scan.read(edit self, text: [u8], openings: Openings) {
  claim fails == not is_utf8(text)
  claim if succeeds { @is_of(text, openings) }

  // There's always a byte of padding, where a character that's cut off shows.
  count = text.size / block_size + 1
  size = count * block_size
  @blocks.truncate(count)
  @blocks.grow_to(count, Block {})
  @folded.grow_to(size + overhang, 0)
  @folded[size..size + block_size].fill(0)
  scan_blocks(text, openings, edit @blocks, edit @folded[..size])
}

// The bytes of a block's letters, and those that have to continue a character. Each `_over` has the
// ones that fall in the next block. `unspelled` and `marks` have only a character's first byte.
data Letters {
  all: u64,
  all_over: u64,
  trails: u64,
  trails_over: u64,
  unspelled: u64 = 0,
  marks: u64 = 0,
}

simd fn scan_blocks(text: [u8], openings: Openings, edit blocks: [Block], edit folded: [u8]) {
  require folded.size == blocks.size * block_size
  proved require blocks.size == text.size / block_size + 1
  claim fails == not is_utf8(text)
  claim if succeeds { is_scanned(text, openings, blocks, folded, blocks.size) }

  simd512.enable()
  var padded = [u8(0); window_size], misplaced: u64 = 0, in_word_before: u64 = 0
  var before = Letters { all: 0, all_over: 0, trails: 0, trails_over: 0 }
  proof nothing_is_before(text, before)
  for index, edit block in blocks {
    // `before` is right for the block before, and a misplaced byte anywhere so far was noticed.
    invariant before.is_at(text, (index - 1) * block_size, 0)
    invariant (misplaced == 0) == has_its_trails(text, index * block_size)
    invariant has_whole_others(text, index * block_size)
    invariant if is_utf8(text) {
      has_bit(in_word_before, 63) == is_in_word(text, index * block_size - 1)
        and is_scanned(text, openings, blocks, folded, index)
    }

    at = index * block_size
    is_inside = at >= margin and at + block_size + margin <= text.size
    if not is_inside { pad(text, at, edit padded) }
    window = if is_inside { text[at - margin..at + block_size + margin] } else { padded[..] }

    (usual, others) = Letters.usual(window, before, proof_only(text), proof_only(at))
    found = if others == 0 { usual } else { usual.with_others(text, at, others, before.all >> 63) }
    trails = bitmask_x64(k => (window[margin + k] & 0xc0) == 0x80)
    proof checks_trails(text, at, found, trails)
    misplaced |= trails ^ found.trails

    (in_word, starts) = find_words(window, text, at, found, before, in_word_before)
    block = Block {
      starts,
      changed: openings.mask(window[margin..]),
      line_ends: bitmask_x64(k => window[margin + k] == '\n'),
      columns: ~(trails | found.marks),
    }

    prove if is_utf8(text) { block.is_at(text, at, openings) }
    fold(window, in_word, found.unspelled, edit folded[at..at + block_size])
    proof folds_block(text, at, window, found, in_word, folded[at..at + block_size])
    (before, in_word_before) = (found, in_word)
  }

  proof utf8_by_bytes(text, blocks.size * block_size)
  if misplaced != 0 { fail NotUtf8 {} }
}

// Nearly all Welsh is ASCII, Latin-1's letters, ŵ, ŷ and the punctuation from U+2000 to U+203F.
// Returns what those make of a block, and the first bytes of any other characters.
inline fn Letters.usual(
  window: [u8],
  before: Letters,
  text: ProofOnly<List<u8>>,
  at: ProofOnly<Int>,
) -> (Letters, u64) {
  proved require at >= 0,
    text.size <= 1 << 48,
    is_window(window, text, at),
    before.is_at(text, at - block_size, 0)
  claim result.0.is_at(text, at, result.1)
  claim every k in 0..block_size { has_bit(result.1, k) == is_other(text, at + k) }

  (here, next) = (window[margin..], window[margin + 1..])
  ascii = bitmask_x64(k => ((here[k] | 0x20) -% 'a') < 26)
  latin = bitmask_x64(k => is_latin_1_letter(here[k], next[k]) | is_roofed(here[k], next[k]))
  punctuation = bitmask_x64(k => (here[k] == 0xe2) & (next[k] == 0x80))
  found = Letters {
    all: ascii | latin | (latin <<% 1) | before.all_over,
    all_over: latin >> 63,
    trails: ((latin | punctuation) <<% 1) | (punctuation <<% 2) | before.trails_over,
    trails_over: ((latin | punctuation) >> 63) | (punctuation >> 62),
  }

  others = bitmask_x64(k => here[k] >= 0xc0) & ~(latin | punctuation)
  proof finds_usual(text, at, before, ascii, latin, punctuation, others, found)
  (found, others)
}

// Returns the bytes of a block that are in words, and those that start one.
inline fn find_words(
  window: [u8],
  text: [u8],
  at: Size,
  found: Letters,
  before: Letters,
  in_word_before: u64,
) -> (u64, u64) {
  proved require is_window(window, text, at),
    found.is_at(text, at, 0),
    before.is_at(text, at - block_size, 0)
  claim if is_utf8(text) {
    every k in 0..block_size { has_bit(result.0, k) == is_in_word(text, at + k) }
  }

  claim if is_utf8(text) and has_bit(in_word_before, 63) == is_in_word(text, at - 1) {
    every k in 0..block_size { has_bit(result.1, k) == starts_word(text, at + k) }
  }

  here = window[margin..]
  hyphens = bitmask_x64(k => here[k] == '-')
  straight = bitmask_x64(k => here[k] == '\'')
  curly = bitmask_x64(k => is_curly(window[k], window[k + 1], here[k]))
  after_letter = ((hyphens | straight) & shifted(found.all, before.all, 1))
    | (curly & shifted(found.all, before.all, 3))
  var before_letter = found.all >> 1
  if (after_letter >> 63) == 1 and is_letter_at(text, at + block_size) {
    before_letter |= u64(1) << 63
  }

  joiners = after_letter & before_letter
  in_word = found.all | joiners
  starts = (in_word & ~shifted(in_word, in_word_before, 1)) | (joiners & ~hyphens)
  proof {
    if is_utf8(text) {
      has_letter_bits(text, at - block_size, before)
      finds_joiners(
        text, at, found.all, before.all, hyphens, straight, curly, after_letter, before_letter,
      )
      finds_starts(text, at, found.all, hyphens, joiners, in_word_before)
    }
  }

  (in_word, starts)
}

// Copies the window for the block at `at`, with zeros for whatever is outside the text.
fn pad(text: [u8], at: Size, edit window: [u8; window_size]) {
  claim is_window(window, text, at)

  (from, to) = (max(at - margin, 0), min(at + block_size + margin, text.size))
  window.fill(0)
  window[from + margin - at..to + margin - at].copy_from(text[from..to])
}

// Moves a mask on by `bytes`, and fills the gap from the mask of the block before.
inline fn shifted(mask: u64, before: u64, bytes: Int) -> u64 {
  claim every k in 0..64 {
    has_bit(result, k)
      == if k < bytes { has_bit(before, block_size - bytes + k) } else { has_bit(mask, k - bytes) }
  }

  (mask <<% bytes) | (before >> (block_size - bytes))
}

// U+00C0 to U+00FF, which include â and ï, are all letters except for × and ÷.
inline fn is_latin_1_letter(first: u8, second: u8) -> Bool {
  (first == 0xc3) & ((second | 0x20) != 0xb7)
}

// Ŵ, ŵ, Ŷ and ŷ are C5 B4 to C5 B7.
inline fn is_roofed(first: u8, second: u8) -> Bool { (first == 0xc5) & ((second & 0xfc) == 0xb4) }

// ‘ and ’ are E2 80 98 and E2 80 99.
inline fn is_curly(first: u8, second: u8, third: u8) -> Bool {
  (first == 0xe2) & (second == 0x80) & ((third | 1) == 0x99)
}

fn is_letter_at(text: [u8], at: Size) -> Bool {
  claim result == starts_letter(text, at)

  text.decode_char(at) is some((c, _)) and unicode.is_letter(c)
}

// Adds the characters that start at the bits of `leads`. They're looked up in order, since a mark
// depends on what's before it. `letter_before` is 1 if the block comes straight after a letter.
fn Letters.with_others(self, text: [u8], base: Size, leads: u64, letter_before: u64) -> Letters {
  proved require @is_at(text, base, leads), letter_before <= 1
  proved require every k in 0..block_size { has_bit(leads, k) == is_other(text, base + k) }
  proved require if is_utf8(text) { (letter_before == 1) == is_in_letter(text, base - 1) }
  claim if fails { not is_utf8(text) }
  claim if succeeds {
    result.is_at(text, base, 0)
      and every k in 0..block_size { not is_other(text, base + k) or utf8_whole(text, base + k) }
  }

  var found = self, left = leads
  while left != 0 {
    invariant found.is_at(text, base, left)
    invariant every k in 0..block_size {
      if has_bit(left, k) {
        is_other(text, base + k)
      } else {
        not is_other(text, base + k) or utf8_whole(text, base + k)
      }
    }

    spec was = found
    at = first_set_bit(left)
    (c, size) = text.decode_char(base + at) else fail NotUtf8 {}
    (lead, bytes) = (u64(1) << at, (u64(1) << size) - 1)
    (inside, over) = (bytes <<% at, (bytes >> 1) >> (63 - at))
    found.trails |= inside & ~lead
    found.trails_over |= over

    is_letter = unicode.is_letter(c)
    is_mark = not is_letter and letters.is_mark(c)
    if is_mark { found.marks |= lead }
    if is_letter or (is_mark and (((found.all <<% 1) | letter_before) & lead) != 0) {
      found.all |= inside
      found.all_over |= over
      found.unspelled |= lead
    }

    prove every k in 0..64 {
      has_bit(inside, k) == (at <= k < at + size)
        and has_bit(over, k) == (64 + k < at + size)
        and has_bit(lead, k) == (k == at)
    }

    prove is_letter == starts_letter(text, base + at) and is_mark == starts_mark(text, base + at)
    spec is_in =
      is_letter or (is_mark and if at == 0 { letter_before == 1 } else { has_bit(was.all, at - 1) })
    proof adds_other(
      text,
      base,
      at,
      size,
      left,
      clear_first_set_bit(left),
      was,
      found,
      is_in,
      letter_before == 1,
    )
    left = clear_first_set_bit(left)
  }

  found
}

inline fn fold(window: [u8], in_word: u64, unspelled_leads: u64, edit out: [u8]) {
  require window.size == window_size, out.size == block_size
  claim every k in 0..block_size { out[k] == folded_byte(window, in_word, unspelled_leads, k) }

  var row = [u8(0); block_size]
  for k in 0..block_size {
    spelled = spell(window[k], window[k + 1], window[k + 2])
    row[k] = if ((in_word >> k) & 1) == 1 { spelled } else { 0 }
  }

  for k in 0..block_size { out[k] = row[k] }

  var left = unspelled_leads
  while left != 0 {
    invariant every k in 0..block_size {
      if has_bit(left, k) {
        has_bit(unspelled_leads, k)
      } else {
        out[k] == folded_byte(window, in_word, unspelled_leads, k)
      }
    }

    out[first_set_bit(left)] = unspelled
    left = clear_first_set_bit(left)
  }
}

// Returns what the last of these three bytes becomes in a folded word.
inline fn spell(earlier: u8, before: u8, byte: u8) -> u8 {
  claim if byte < 0x80 {
    result == byte.lower_ascii()
  } else {
    result >= 0x80 or is_curly(earlier, before, byte)
  }

  is_capital = ((byte -% 'A') < 26) | ((before == 0xc3) & ((byte -% 0x80) < 31))
  lower = if is_capital { byte | 0x20 } else if is_roofed(before, byte) { byte | 1 } else { byte }
  if is_curly(earlier, before, byte) { '\'' } else { lower }
}

// Calls `visit` with the start of each word, in order.
pub inline fn Scan.each_start(self, visit: fn(Size)) {
  for index, block in @blocks {
    var left = block.starts
    while left != 0 {
      visit(index * block_size + first_set_bit(left))
      left = clear_first_set_bit(left)
    }
  }
}

pub spec fn Scan.is_flagged(self, start: Int) -> Bool {
  0 <= start < block_size * @blocks.size
    and has_bit(@blocks[start / block_size].changed, start % block_size)
}

// If this returns false, no change explains the word.
pub inline fn Scan.may_have_changed(self, start: Size) -> Bool {
  claim result == @is_flagged(start)

  ((@blocks[start / block_size].changed >> (start % block_size)) & 1) == 1
}

// Returns the offsets of a word's first byte in the scanned text, and of the byte after its last.
pub fn Scan.span(self, text: [u8], start: Size) -> (Size, Size) {
  claim result.0 == @first_of(text, start) and result.1 == @end_of(start)

  var end = start + 1
  while @folded[end] >= lowest_in_word { end += 1 }
  (@first_byte(text, start), end)
}

pub spec fn Scan.first_of(self, text: [u8], start: Int) -> Int {
  if byte_at(@folded, start) == '\'' and byte_at(text, start) != '\'' { start - 2 } else { start }
}

pub spec fn Scan.end_of(self, start: Int) -> Int { start + word_at(@folded, start).size }

pub inline fn Scan.first_byte(self, text: [u8], start: Size) -> Size {
  claim result == @first_of(text, start)

  is_curly = @folded[start] == '\'' and text[start] != '\''
  if is_curly { start - 2 } else { start }
}

// Such a word is always joined to the one before it.
pub inline fn Scan.begins_with_apostrophe(self, start: Size) -> Bool { @folded[start] == '\'' }

// Says whether the word at `start` comes straight after an apostrophe that isn't part of it.
pub inline fn follows_apostrophe(text: [u8], start: Size) -> Bool {
  claim result == scan_rules.is_after_apostrophe(text, start)

  before = text[..start]
  before.ends_with("'") or before.ends_with("’") or before.ends_with("‘")
}

// Returns the start of the word before this one, if there is one.
pub inline fn Scan.start_before(self, start: Size) -> Size? {
  claim if result is some(before) { before < start and is_start(@blocks, before) }
  claim every at in ((result else -1) + 1)..start { not is_start(@blocks, at) }

  var index = start / block_size
  var earlier = @blocks[index].starts & ((u64(1) << (start % block_size)) - 1)
  while earlier == 0 {
    invariant every at in block_size * (index + 1)..start { not is_start(@blocks, at) }
    invariant every k in 0..block_size {
      has_bit(earlier, k)
        == (block_size * index + k < start and is_start(@blocks, block_size * index + k))
    }

    if index == 0 { return none }
    index -= 1
    earlier = @blocks[index].starts
  }

  index * block_size + earlier.bit_width() - 1
}

pub fn Scan.printed(self, text: [u8], start: Size) -> [u8] {
  from text

  (first, end) = @span(text, start)
  text[first..end]
}
