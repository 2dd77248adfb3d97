// A hash table from short printed words to values. A word's bytes sit in its slot, so a lookup
// touches one place in memory, where a Map of Texts touches three.

// A word of up to 16 bytes, padded with zeros. No word has a zero byte, so no two share a key, and
// `low` is never 0.
pub type ShortWord { low: u64, high: u64 }

// Returns a mask of the low `count` bytes, for a count from 0 to 8.
inline fn low_bytes(count: Int) -> u64 { ((u64(1) << (4 * count)) <<% (4 * count)) -% 1 }

// Returns none if the word is too long, or is too near the end of the text to load in one go.
pub inline fn ShortWord.at(text: [u8], start: Size, end: Size) -> ShortWord? {
  require start < end

  size = end - start
  if size > 16 or start + 16 > text.size { return none }
  ShortWord {
    low: text.load_le64(start) & low_bytes(min(size, 8)),
    high: text.load_le64(start + 8) & low_bytes(max(size - 8, 0)),
  }
}

const no_word = ShortWord { low: 0, high: 0 }

type Slot<V> { word: ShortWord, value: V }

// The number of slots is a power of two, and at most half of them are in use.
pub type WordCache<V: Plain> { slots: List<Slot<V>>, count: Size }

// `filler` is the value of empty slots, and is never returned.
pub fn WordCache.new(filler: V) -> WordCache<V> {
  WordCache { slots: List.filled(16, Slot { word: no_word, value: filler }), count: 0 }
}

inline fn WordCache.home(self, word: ShortWord) -> Int {
  hash = ((word.high *% 0xd6e8_feb8_6659_fd93) ^ word.low) *% 0x9e37_79b9_7f4a_7c15
  Int(hash.mul_high(u64(@slots.size)))
}

// Returns the slot that has the word, or else the empty one where it belongs.
inline fn WordCache.find(self, word: ShortWord) -> Int {
  var at = @home(word)
  while @slots[at].word != word and @slots[at].word.low != 0 { at = (at + 1) & (@slots.size - 1) }
  at
}

pub inline fn WordCache.get(self, word: ShortWord) -> V? {
  slot = @slots[@find(word)]
  if slot.word.low == 0 { none } else { slot.value }
}

// The word mustn't be there already.
pub fn WordCache.add(edit self, word: ShortWord, value: V) {
  @count += 1
  if 2 * @count > @slots.size {
    larger = List.filled(2 * @slots.size, Slot { word: no_word, value })
    for slot in replace(edit @slots, larger) {
      if slot.word.low != 0 { @slots[@find(slot.word)] = slot }
    }
  }

  @slots[@find(word)] = Slot { word, value }
}

test "it holds what a Map would, as it grows" (sizes: List<u8>) {
  text = "Llanfairpwllgwyngyllgogerychwyrndrobwllllantysiliogogogoch"
  var cache = WordCache(0), plain = Map<Text, Int>()
  for start in 0..text.size - 17 {
    for size in sizes.map(each => Int(each % 17) + 1) {
      word = ShortWord.at(text, start, start + size) else {
        expect size == 17
        continue
      }

      printed = text[start..start + size]
      expect cache.get(word) == plain.get(printed)
      if not plain.has(printed) {
        cache.add(word, plain.size)
        plain[printed] = plain.size
      }
    }
  }
}
