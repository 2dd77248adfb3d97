// A short word's spelling, held as two numbers so that it's quick to hash and to compare.
import masks { bitmask_x16, first_set_bit }
import ./words { lowest_in_word, unspelled, word_at }

// The most bytes that a key's spelling can have.
pub const longest = 15

// The bytes of a spelling, padded with zeros. No spelling has a zero byte.
pub data Key { low: u64, high: u64 }

pub const no_key = Key { low: 0, high: 0 }

// Every spelling passes this test, since it's UTF-8 and has no zero byte.
pub spec fn is_spelled(word: [u8]) -> Bool {
  every byte in word { byte != 0 and byte != unspelled }
}

pub proof fn text_is_spelled(text: [u8]) {
  require is_utf8(text), not text.has(0)
  claim is_spelled(text)
}

pub spec fn Key.byte(self, at: Int) -> u8 {
  require 0 <= at < 16

  if at < 8 { byte_of(@low, at) } else { byte_of(@high, at - 8) }
}

// Says whether the key has these bytes, and then zeros.
pub spec fn Key.holds(self, word: [u8]) -> Bool {
  word.size <= 16 and every at in 0..16 { @byte(at) == (word.get(at) else 0) }
}

pub spec fn Key.spells(self, word: [u8]) -> Bool {
  opaque

  word.size <= longest and is_spelled(word) and @holds(word)
}

// Two spellings never share a key, and no spelling has two.
pub proof fn one_key_for_each_spelling(a: Key, a_word: [u8], b: Key, b_word: [u8]) {
  about a.spells(a_word), b.spells(b_word)

  require a.spells(a_word), b.spells(b_word)

  claim (a == b) == (a_word == b_word)
}

pub proof fn spelled_key(key: Key, word: [u8]) {
  about key.spells(word)

  require key.spells(word)

  claim key.is_spelling() and (key == no_key) == word.is_empty()
}

// Returns none if the spelling is too long.
pub inline fn Key.of(spelling: [u8]) -> Key? {
  claim (result is none) == (spelling.size > longest)
  claim if result is some(key) and is_spelled(spelling) { key.spells(spelling) }

  Key.of_parts([], spelling)
}

// Returns the key of `opening + rest`.
pub inline fn Key.of_parts(opening: [u8], rest: [u8]) -> Key? {
  claim (result is none) == (opening.size + rest.size > longest)
  claim if result is some(key) and is_spelled(opening + rest) { key.spells(opening + rest) }

  if opening.size + rest.size > longest { return none }

  var key = Key { low: rest.load_le64_padded(), high: rest[min(rest.size, 8)..].load_le64_padded() }
  for at, byte in reverse opening {
    invariant key.holds(opening[at..] + rest)

    key = key.with_first(byte)
  }

  key
}

inline fn Key.with_first(self, byte: u8) -> Key {
  claim result.byte(0) == byte and every at in 1..16 { result.byte(at) == @byte(at - 1) } by bits

  Key { low: (@low <<% 8) | byte, high: (@high <<% 8) | (@low >> 56) }
}

// For each size, this has all the bits of that many bytes.
const first_bytes = List.filled_by(longest + 2, size => Key {
  low: low_bytes(min(size, 8)),
  high: low_bytes(max(size - 8, 0)),
})

fn low_bytes(count: Int) -> u64 { ((u64(1) << (4 * count)) <<% (4 * count)) -% 1 }

// Returns the first 16 bytes of the word at `start` in a scan's folded text.
pub inline fn Key.at(folded: [u8], start: Size) -> Key {
  claim start + 16 <= folded.size and result.holds(word_at(folded, start).first_items(16))

  bytes = folded[start..start + 16]

  // The first byte may be an apostrophe.
  ends = bitmask_x16(k => bytes[k] < lowest_in_word) & ~u16(1)
  size = first_set_bit(u64(ends) | 0x1_0000)
  prove size == min(word_at(folded, start).size, 16)
  proof {
    loaded_word_has_bytes(bytes, 0)
    loaded_word_has_bytes(bytes, 8)
  }

  Key { low: bytes.load_le64(0), high: bytes.load_le64(8) }.cut_to(size)
}

inline fn Key.cut_to(self, size: Size) -> Key {
  require size <= 16
  claim every at in 0..16 {
    result.byte(at) == if at < size { @byte(at) } else { 0 }
  }

  kept = first_bytes[size]
  prove every at in 0..16 {
    kept.byte(at) == if at < size { 0xff } else { 0 }
  }

  prove every at in 0..16 {
    Key { low: @low & kept.low, high: @high & kept.high }.byte(at) == @byte(at) & kept.byte(at)
  } by bits

  Key { low: @low & kept.low, high: @high & kept.high }
}

// Returns false if `Key.at` found a word that's too long, or has a letter that the scan didn't
// spell.
pub inline fn Key.is_spelling(self) -> Bool {
  claim result == (@byte(15) == 0 and every at in 0..16 { @byte(at) != unspelled }) by bits

  (unspelled_bytes(@low) | unspelled_bytes(@high) | (@high >> 56)) == 0
}

// Returns 0 unless one of the bytes is 0xff.
inline fn unspelled_bytes(bytes: u64) -> u64 {
  (~bytes -% 0x0101_0101_0101_0101) & bytes & 0x8080_8080_8080_8080
}

// Returns a key that no spelling has, to stand for a word that's kept elsewhere.
pub fn Key.numbered(number: Size) -> Key { Key { low: u64(number), high: u64.max_value() } }

pub fn Key.number(self) -> Size? {
  if @high == u64.max_value() { Int(@low) } else { none }
}

pub inline fn Key.size(self) -> Int {
  claim every word: List<u8> {
    if @spells(word) { result == word.size }
  }

  (@low.bit_width() + 7) / 8 + (@high.bit_width() + 7) / 8
}

pub fn Key.spelling(self) -> Text {
  claim every word: List<u8> {
    if @spells(word) { result.bytes == word }
  }

  concat([@low.le_bytes(), @high.le_bytes()])[..@size()].utf8() else panic("the key is a spelling")
}

// Like ==, with no branch between the halves.
pub inline fn Key.matches(self, other: Key) -> Bool {
  claim result == (self == other)

  ((@low ^ other.low) | (@high ^ other.high)) == 0
}

// The high bits are the well mixed ones.
pub inline fn Key.hash(self) -> u64 {
  ((@high *% 0xd6e8_feb8_6659_fd93) ^ @low) *% 0x9e37_79b9_7f4a_7c15
}

test "a word has the same key however it's made" {
  word = "'ŵlanfairpwllgwyngyll"[..each(3..=18)]
  found = Key.at(concat([word, [each(u8(0), '\'')], "r".repeat(16)]), 0)
  expect found.is_spelling() == (word.size <= longest)
  expect Key.of(word) == if word.size <= longest { some(found) } else { none }
  for cut in 0..=word.size {
    expect Key.of_parts(word.bytes[..cut], word.bytes[cut..]) == Key.of(word)
  }

  if found.is_spelling() { expect found.spelling() == word and found.number() is none }
}

test "an unspelled letter is noticed anywhere in a key" {
  var folded = concat(["a".repeat(longest), [0]])
  folded[each(0..longest)] = words.unspelled
  expect not Key.at(folded, 0).is_spelling()
}
