// Why the masks find what scan_rules asks for.
part of words

spec fn is_window(window: [u8], text: [u8], at: Int) -> Bool {
  window.size == window_size and every k, byte in window { byte == byte_at(text, at - margin + k) }
}

spec fn is_scanned(
  text: [u8],
  openings: Openings,
  blocks: [Block],
  folded: [u8],
  count: Int,
) -> Bool {
  0 <= count <= blocks.size
    and count * block_size <= folded.size
    and (every index in 0..count { blocks[index].is_at(text, index * block_size, openings) })
    and every at in 0..count * block_size { is_folded(text, at, folded[at]) }
}

// The three kinds of character of more than one byte.
spec fn is_latin(text: [u8], at: Int) -> Bool {
  is_latin_1_letter(byte_at(text, at), byte_at(text, at + 1))
    or is_roofed(byte_at(text, at), byte_at(text, at + 1))
}

spec fn is_punctuation(text: [u8], at: Int) -> Bool {
  byte_at(text, at) == 0xe2 and byte_at(text, at + 1) == 0x80
}

spec fn is_other(text: [u8], at: Int) -> Bool {
  byte_at(text, at) >= 0xc0 and not is_latin(text, at) and not is_punctuation(text, at)
}

// These go by Unicode's tables.
proof fn usual_kinds(text: [u8], at: Int) {
  require text.size <= 1 << 48
  claim if not is_other(text, at) { not starts_mark(text, at) }
  claim if byte_at(text, at) < 0xc0 {
    starts_letter(text, at) == (byte_at(text, at) is 'a'..='z' | 'A'..='Z')
  }

  claim if is_latin(text, at) and is_trail(text, at + 1) { starts_letter(text, at) }
  claim if is_punctuation(text, at) { not starts_letter(text, at) }
}

spec fn wants_trail(text: [u8], at: Int) -> Bool {
  byte_at(text, at - 1) >= 0xc0 or byte_at(text, at - 2) >= 0xe0 or byte_at(text, at - 3) >= 0xf0
}

spec fn has_its_trails(text: [u8], end: Int) -> Bool {
  every at in 0..end { is_trail(text, at) == wants_trail(text, at) }
}

spec fn has_whole_others(text: [u8], end: Int) -> Bool {
  every at in 0..end { not is_other(text, at) or utf8_whole(text, at) }
}

proof fn utf8_by_bytes(text: [u8], end: Int) {
  require end > text.size
  claim is_utf8(text) == (has_its_trails(text, end) and has_whole_others(text, end))
}

proof fn trails_near(text: [u8], at: Int) {
  require is_utf8(text)
  claim every near in at - 4..=at + 4 { is_trail(text, near) == wants_trail(text, near) }

  utf8_by_bytes(text, max(text.size + 1, at + 5))
}

// A bit of a block's mask, or of the one for what falls in the next block.
spec fn has_either(mask: u64, over: u64, k: Int) -> Bool {
  if k < 64 { has_bit(mask, k) } else { has_bit(over, k - 64) }
}

// Says whether the character that starts at byte `k` of a block has been dealt with.
spec fn is_done(left: u64, k: Int) -> Bool { k < block_size and not has_bit(left, k) }

spec fn is_wanted(text: [u8], at: Int, left: u64, k: Int) -> Bool {
  (is_done(left, k - 1) and byte_at(text, at + k - 1) >= 0xc0)
    or (is_done(left, k - 2) and byte_at(text, at + k - 2) >= 0xe0)
    or (is_done(left, k - 3) and byte_at(text, at + k - 3) >= 0xf0)
}

// Says whether these are the masks for the block at `at`, but for the characters in `left`.
spec fn Letters.is_at(self, text: [u8], at: Int, left: u64) -> Bool {
  (every k in 0..128 {
    has_either(@trails, @trails_over, k) == is_wanted(text, at, left, k)
  })
    and (every k in 0..64 {
      has_bit(@marks, k) == (is_done(left, k) and starts_mark(text, at + k))
    })
    and if is_utf8(text) {
      (every k in 0..128 {
        has_either(@all, @all_over, k)
          == (is_done(left, lead_of(text, at + k) - at) and is_in_letter(text, at + k))
      })
        and every k in 0..64 {
          has_bit(@unspelled, k)
            == (is_done(left, k) and is_other(text, at + k) and is_in_letter(text, at + k))
        }
    }
}

proof fn nothing_is_before(text: [u8], before: Letters) {
  require before == Letters { all: 0, all_over: 0, trails: 0, trails_over: 0 }
  claim before.is_at(text, -block_size, 0) and not is_in_word(text, -1)
}

proof fn finds_usual(
  text: [u8],
  at: Int,
  before: Letters,
  ascii: u64,
  latin: u64,
  punctuation: u64,
  others: u64,
  found: Letters,
) {
  require at >= 0, text.size <= 1 << 48, before.is_at(text, at - block_size, 0)
  require every k in 0..64 {
    has_bit(ascii, k) == (byte_at(text, at + k) is 'a'..='z' | 'A'..='Z')
      and has_bit(latin, k) == is_latin(text, at + k)
      and has_bit(punctuation, k) == is_punctuation(text, at + k)
      and has_bit(others, k) == is_other(text, at + k)
  }

  require found == Letters {
    all: ascii | latin | (latin <<% 1) | before.all_over,
    all_over: latin >> 63,
    trails: ((latin | punctuation) <<% 1) | (punctuation <<% 2) | before.trails_over,
    trails_over: ((latin | punctuation) >> 63) | (punctuation >> 62),
  }

  claim found.is_at(text, at, others)

  prove every k in 0..128 {
    has_either(found.trails, found.trails_over, k) == is_wanted(text, at, others, k)
  } by {
    prove has_either(found.trails, found.trails_over, k)
      == (has_bit(latin, k - 1)
        or has_bit(punctuation, k - 1)
        or has_bit(punctuation, k - 2)
        or has_bit(before.trails_over, k))
  }

  prove every k in 0..64 { has_bit(others, k) or not starts_mark(text, at + k) } by {
    usual_kinds(text, at + k)
  }

  prove every k in 0..128 {
    if is_utf8(text) {
      has_either(found.all, found.all_over, k)
        == (is_done(others, lead_of(text, at + k) - at) and is_in_letter(text, at + k))
    }
  } by {
    trails_near(text, at + k)
    usual_kinds(text, lead_of(text, at + k))
    prove has_either(found.all, found.all_over, k)
      == (has_bit(ascii, k)
        or has_bit(latin, k)
        or has_bit(latin, k - 1)
        or has_bit(before.all_over, k))
    prove if k < 64 {
      has_either(before.all, before.all_over, 64 + k)
        == (lead_of(text, at + k) < at and is_in_letter(text, at + k))
    }
  }
}

proof fn adds_other(
  text: [u8],
  base: Int,
  at: Int,
  size: Int,
  left: u64,
  now_left: u64,
  was: Letters,
  found: Letters,
  is_in: Bool,
  is_after_letter: Bool,
) {
  require base >= 0,
    was.is_at(text, base, left),
    has_bit(left, at),
    every k in 0..at { not has_bit(left, k) }
  require every k in 0..64 { has_bit(now_left, k) == (has_bit(left, k) and k != at) }
  require is_other(text, base + at), size == utf8_width(byte_at(text, base + at))
  require if is_utf8(text) { is_after_letter == is_in_letter(text, base - 1) }
  require is_in
    == (starts_letter(text, base + at)
      or (starts_mark(text, base + at)
        and if at == 0 { is_after_letter } else { has_bit(was.all, at - 1) }))
  require every k in 0..128 {
    has_either(found.trails, found.trails_over, k)
        == (has_either(was.trails, was.trails_over, k) or at < k < at + size)
      and has_either(found.all, found.all_over, k)
        == (has_either(was.all, was.all_over, k) or (is_in and at <= k < at + size))
  }

  require every k in 0..64 {
    has_bit(found.marks, k) == (has_bit(was.marks, k) or (k == at and starts_mark(text, base + at)))
      and has_bit(found.unspelled, k) == (has_bit(was.unspelled, k) or (k == at and is_in))
  }

  claim found.is_at(text, base, now_left)

  if is_utf8(text) {
    trails_near(text, base + at)
    prove if at > 0 {
      has_either(was.all, was.all_over, at - 1) == is_in_letter(text, base + at - 1)
    }

    prove every k in 0..128 {
      (lead_of(text, base + k) == base + at) == (at <= k < at + size)
    }
  }
}

proof fn checks_trails(text: [u8], at: Int, found: Letters, trails: u64) {
  require at >= 0,
    found.is_at(text, at, 0),
    every k in 0..64 { has_bit(trails, k) == is_trail(text, at + k) }
  claim has_its_trails(text, at + block_size)
    == (has_its_trails(text, at) and (trails ^ found.trails) == 0)
}

// A hyphen or an apostrophe is in no letter, so a letter after it starts there. So does one that
// comes after no letter.
proof fn starts_letter_after_gap(text: [u8], at: Int) {
  require is_utf8(text), text.size <= 1 << 48
  claim if byte_at(text, at) is '-' | '\'' or ends_curly(text, at) {
    not is_in_letter(text, at) and is_in_letter(text, at + 1) == starts_letter(text, at + 1)
  }

  claim if not is_in_letter(text, at - 1) { is_in_letter(text, at) == starts_letter(text, at) }
  claim if starts_letter(text, at) { is_in_letter(text, at) }

  usual_kinds(text, at - 2)
  usual_kinds(text, at)
}

proof fn has_letter_bits(text: [u8], at: Int, found: Letters) {
  require is_utf8(text), found.is_at(text, at, 0)
  claim every k in 0..64 { has_bit(found.all, k) == is_in_letter(text, at + k) }
}

spec fn is_joiner(text: [u8], at: Int) -> Bool {
  is_inner_hyphen(text, at) or is_inner_apostrophe(text, at)
}

proof fn finds_joiners(
  text: [u8],
  at: Int,
  all: u64,
  before: u64,
  hyphens: u64,
  straight: u64,
  curly: u64,
  after_letter: u64,
  before_letter: u64,
) {
  require is_utf8(text), text.size <= 1 << 48
  require every k in 0..64 { has_bit(all, k) == is_in_letter(text, at + k) }
  require every k in 0..64 { has_bit(before, k) == is_in_letter(text, at - 64 + k) }
  require every k in 0..64 {
    has_bit(hyphens, k) == (byte_at(text, at + k) == '-')
      and has_bit(straight, k) == (byte_at(text, at + k) == '\'')
      and has_bit(curly, k) == ends_curly(text, at + k)
  }

  require after_letter
    == ((hyphens | straight) & shifted(all, before, 1)) | (curly & shifted(all, before, 3))
  require every k in 0..63 { has_bit(before_letter, k) == has_bit(all, k + 1) }
  require has_bit(before_letter, 63) == (has_bit(after_letter, 63) and starts_letter(text, at + 64))
  claim every k in 0..64 {
    has_bit(after_letter & before_letter, k) == is_joiner(text, at + k)
  } by {
    starts_letter_after_gap(text, at + k)
  }
}

proof fn finds_starts(
  text: [u8],
  at: Int,
  all: u64,
  hyphens: u64,
  joiners: u64,
  in_word_before: u64,
) {
  require is_utf8(text), text.size <= 1 << 48
  require every k in 0..64 {
    has_bit(all, k) == is_in_letter(text, at + k)
      and has_bit(hyphens, k) == (byte_at(text, at + k) == '-')
      and has_bit(joiners, k) == is_joiner(text, at + k)
  }

  claim every k in 0..64 { has_bit(all | joiners, k) == is_in_word(text, at + k) }
  claim every k in 0..64 {
    if has_bit(in_word_before, 63) == is_in_word(text, at - 1) {
      has_bit(
        ((all | joiners) & ~shifted(all | joiners, in_word_before, 1)) | (joiners & ~hyphens),
        k,
      ) == starts_word(text, at + k)
    }
  } by {
    starts_letter_after_gap(text, at + k)
  }
}

spec fn folded_byte(window: [u8], in_word: u64, unspelled_leads: u64, k: Int) -> u8 {
  require window.size == window_size, 0 <= k < block_size

  if has_bit(unspelled_leads, k) { return unspelled }
  if has_bit(in_word, k) { spell(window[k], window[k + 1], window[k + 2]) } else { 0 }
}

proof fn folds_block(text: [u8], at: Int, window: [u8], found: Letters, in_word: u64, out: [u8]) {
  require text.size <= 1 << 48,
    is_window(window, text, at),
    found.is_at(text, at, 0),
    out.size == block_size
  require if is_utf8(text) {
    every k in 0..block_size { has_bit(in_word, k) == is_in_word(text, at + k) }
  }

  require every k in 0..block_size { out[k] == folded_byte(window, in_word, found.unspelled, k) }
  claim every each in at..at + block_size {
    if is_utf8(text) { is_folded(text, each, out[each - at]) }
  } by {
    starts_letter_after_gap(text, each)
    prove window[each - at] == byte_at(text, each - 2)
      and window[each - at + 1] == byte_at(text, each - 1)
      and window[each - at + 2] == byte_at(text, each)
    prove has_bit(found.unspelled, each - at) == (is_other(text, each) and is_in_letter(text, each))
    prove out[each - at] == folded_byte(window, in_word, found.unspelled, each - at)
    prove if byte_at(text, each) < 0x80 and is_in_word(text, each) {
      out[each - at] == spell(byte_at(text, each - 2), byte_at(text, each - 1), byte_at(text, each))
    }

    prove has_bit(in_word, each - at) == is_in_word(text, each)
  }
}

proof fn counts_blocks(blocks: [Block], text: [u8], count: Int) {
  require 0 <= count <= blocks.size
  require every at in 0..block_size * blocks.size { is_start(blocks, at) == starts_word(text, at) }
  decreases count
  claim count_starts(blocks[..count]) == words_before(text, block_size * count)

  if count > 0 {
    counts_blocks(blocks, text, count - 1)
    (at, starts) = (block_size * (count - 1), blocks[count - 1].starts)

    prove every k in 0..=block_size {
      words_before(text, at + k) == words_before(text, at) + count_ones(starts, k)
    }
  }
}

proof fn folds_words(text: [u8], at: Int, folded: u8) {
  require is_utf8(text), text.size <= 1 << 48, is_folded(text, at, folded)
  claim (folded != 0) == is_in_word(text, at) and (folded >= lowest_in_word) == goes_on(text, at)
  claim if starts_word(text, at) { is_in_word(text, at) }
  claim if is_in_word(text, at) { at < text.size }

  starts_letter_after_gap(text, at)
}
