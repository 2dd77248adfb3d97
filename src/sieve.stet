// Drops a story's short known words, eight at a time, before the rest are looked up. They're most
// of its words, and only have to be counted. It may keep a known word, but it never drops another.
part proofs/sieve

import cpu/simd
import cpu/simd512
import ./keys { Key }
import ./lexicon { Familiarity, Lexicon }
import ./purpose { Purpose }
import ./words {
  Block, Scan, block_size, count_starts, is_start, lowest_in_word, overhang, word_at,
}

const hash_bits = 15

// Each slot has a known word of up to seven bytes, padded with zeros, or else 0.
pub type Sieve { slots: Box<[u64; 1 << hash_bits]> }
  claim every at in 0..1 << hash_bits { @slots[at] < 1 << 56 }

pub spec fn Sieve.has(self, key: Key) -> Bool {
  key.high == 0 and key.low != 0 and @slots[slot_of(key.low)] == key.low
}

// Keeps every word.
fn Sieve.empty() -> Sieve {
  claim every key: Key { not result.has(key) }

  Sieve { slots: Box.of([u64(0); 1 << hash_bits]) }
}

// Drops words that the purpose may skip. Where two want one slot, it goes to the one that's likely
// to be commoner.
pub fn Sieve.new(lexicon: Lexicon, purpose: Purpose) -> Sieve {
  claim every key: Key {
    if result.has(key) { purpose.may_skip(lexicon.lookup_of(key).familiarity) }
  }

  var sieve = Sieve.empty()
  if not Familiarity.all.any(familiarity => purpose.may_skip(familiarity)) { return sieve }

  var rarities = List.filled(1 << hash_bits, u8(255))
  for slot in lexicon.slots {
    if not purpose.may_skip(slot.lookup.familiarity) { continue }
    if slot.key.high != 0 or slot.key.low >= 1 << 56 { continue }

    at = slot_of(slot.key.low)
    rarity = u8(slot.key.size() + 4 * Int(slot.lookup.kind is :changed))
    if rarity < rarities[at] { (sieve.slots[at], rarities[at]) = (slot.key.low, rarity) }
  }

  sieve
}

inline fn slot_of(word: u64) -> Int { Int((word *% 0x9e37_79b9_7f4a_7c15) >> (64 - hash_bits)) }

// Words are sifted a stretch of this many blocks at a time, and their offsets in it fit a u16.
const stretch = 64
const stretch_size = stretch * block_size

const lanes = 8

type Lane = u16 where it < lanes

// For each byte, this starts with the positions of its set bits.
const set_bits = find_set_bits()

fn find_set_bits() -> [[Lane; lanes]; 256] {
  var all: [[Lane; lanes]; 256] = [[0; lanes]; 256]
  for byte in 0..256 {
    for at, bit in List.filled_by(lanes, bit => bit).filter(bit => ((byte >> bit) & 1) == 1) {
      all[byte][at] = u16(bit)
    }
  }

  all
}

// The starts of the words that a sieve kept, and how many words there were in all. Its lists are
// written a row at a time, so they have room to spare.
pub type Sifted {
  pub readonly word_count: Size = 0,
  kept: List<Size> = [],
  kept_count: Size = 0,
  offsets: List<u16> = List.filled(stretch_size + lanes, 0),
  keep_bits: List<u8> = List.filled(stretch_size / lanes, 0),  // One for each of `offsets`.
}
  claim @kept_count <= @kept.size

pub fn Sifted.new() -> Sifted { Sifted {} }

pub fn Sifted.starts(self) -> [Size] { @kept[..@kept_count] }

// Says whether the sieve has the word at `start` in a folded text.
pub spec fn Sieve.drops(self, folded: [u8], start: Int) -> Bool {
  opaque

  0 <= start < folded.size
    and (folded[start] == 0 or any key: Key { @has(key) and key.holds(word_at(folded, start)) })
}

// Says whether `kept` has the starts before `end` in order, and leaves out only the sieve's words.
pub spec fn are_sifted(kept: [Size], scan: Scan, sieve: Sieve, end: Int) -> Bool {
  (every start in kept { start < end and is_start(scan.blocks, start) })
    and (every later in 0..kept.size {
      every earlier in 0..later { kept[earlier] < kept[later] }
    })
    and every start in 0..end {
      if is_start(scan.blocks, start) {
        sieve.drops(scan.folded, start) or any each in kept { each == start }
      }
    }
}

pub simd fn Sifted.sift(edit self, scan: Scan, sieve: Sieve) {
  claim @word_count == count_starts(scan.blocks)
  claim are_sifted(@starts(), scan, sieve, block_size * scan.blocks.size)

  simd.enable_gathers()
  simd512.enable()
  (@word_count, @kept_count) = (0, 0)
  for first in 0..scan.blocks.size by stretch {
    invariant @word_count == count_starts(scan.blocks.first_items(first))
      and @kept_count <= @kept.size

    // The earlier stretches have lost only the sieve's words.
    invariant are_sifted(@kept[..@kept_count], scan, sieve, block_size * first)

    base = first * block_size
    blocks = scan.blocks[first..].first_items(stretch)
    count = list_starts(blocks, edit @offsets)
    rows = count.ceil_div(lanes)
    offsets = @offsets[..rows * lanes]
    mark_kept(scan.folded[base..base + overhang], offsets, sieve.slots, edit @keep_bits[..rows])
    if count % lanes != 0 { @keep_bits[rows - 1] &= (u8(1) << (count % lanes)) - 1 }
    prove every at in 0..offsets.size {
      is_set(@keep_bits[..rows], at)
        == (at < count and is_kept(scan.folded.load_le64(base + offsets[at]), sieve.slots))
    }

    spec before = @kept[..@kept_count]
    @kept.grow_to(@kept_count + rows * lanes, 0)
    added = pack(offsets, @keep_bits[..rows], base, edit @kept[@kept_count..])
    proof sifts_one_more_stretch(
      before,
      @kept[@kept_count..],
      added,
      offsets,
      count,
      @keep_bits[..rows],
      scan,
      sieve,
      first,
    )
    @kept_count += added
    @word_count += count
  }
}

// Returns how many there are.
inline fn list_starts(blocks: [Block], edit offsets: [u16]) -> Size {
  proved require blocks.size <= stretch
  claim result == count_starts(blocks)
    and lists_starts(offsets, result, blocks, block_size * blocks.size)

  var count: Size = 0, base = [u16(0); lanes]
  for index, block in blocks {
    invariant lists_starts(offsets, count, blocks, block_size * index)

    edit room = offsets[count..count + block_size + lanes]
    var used = 0
    for part in 0..block_size / lanes {
      invariant used == count_ones(block.starts, lanes * part)
      invariant every k in 0..lanes { base[k] == block_size * index + lanes * part }
      invariant lists_bits(room, used, block.starts, lanes * part, block_size * index)

      bits = u8.wrap(block.starts >> (lanes * part))
      spec before = room
      var row = [u16(0); lanes]
      for k in 0..lanes { row[k] = base[k] | set_bits[bits][k] }

      // The base's low three bits are 0, so the | adds.
      prove every k in 0..lanes {
        row[k] == block_size * index + lanes * part + set_bits[bits][k]
      }

      for k in 0..lanes { room[used + k] = row[k] }
      proof lists_one_more_byte(before, room, used, block.starts, part, block_size * index)

      // It never wraps, but a guard would double this loop's work.
      for k in 0..lanes { base[k] = base[k] +% lanes }
      used += bits.count_ones()
    }

    prove used == block.starts.count_ones()
    count += used
  }

  count
}

// Sets a bit of `keep_bits` for each word to keep.
inline fn mark_kept(
  folded: [u8],
  offsets: [u16],
  slots: [u64; 1 << hash_bits],
  edit keep_bits: [u8],
) {
  require folded.size == overhang, offsets.size == keep_bits.size * lanes
  claim every at, offset in offsets {
    is_set(keep_bits, at) == is_kept(folded.load_le64(offset), slots)
  }

  for row, edit row_bits in keep_bits {
    var found = [u64(0); lanes], known = [u64(0); lanes], at = [u64(0); lanes]
    for k in 0..lanes { at[k] = offsets[row * lanes + k] }
    for k in 0..lanes { found[k] = folded.load_le64(Int(at[k])) }
    for k in 0..lanes { found[k] = first_word(found[k]) }
    for k in 0..lanes { at[k] = u64(slot_of(found[k])) }
    for k in 0..lanes { known[k] = slots[Int(at[k])] }

    // Each lane has the word at its offset.
    prove every k in 0..lanes {
      found[k] == first_word(folded.load_le64(offsets[row * lanes + k]))
    }

    var bits: u8 = 0
    for k in 0..lanes {
      invariant every j in 0..lanes { has_bit(bits, j) == (j < k and known[j] != found[j]) }

      bits |= if known[k] != found[k] { u8(1) << k } else { 0 }
    }

    row_bits = bits
  }
}

// Clears the bytes after the word that `bytes` starts with. Its first may be an apostrophe.
inline fn first_word(bytes: u64) -> u64 {
  claim every at in 0..8 {
    byte_of(result, at)
      == if every k in 1..8 { k > at or byte_of(bytes, k) >= lowest_in_word } {
        byte_of(bytes, at)
      } else {
        0
      }
  } by bits

  ends = (bytes -% (u64(lowest_in_word) * 0x0101_0101_0101_0100)) & ~bytes & 0x8080_8080_8080_8000
  bytes & (((ends & (0 -% ends)) >> 7) -% 1)
}

// Writes the start of each word that's to be kept, and returns how many there are.
inline fn pack(offsets: [u16], keep_bits: [u8], base: Size, edit kept: [Size]) -> Size {
  require offsets.size == keep_bits.size * lanes
  claim lists_kept(kept, result, offsets, keep_bits, base, offsets.size)

  var count: Size = 0
  for index, bits in keep_bits {
    invariant lists_kept(kept, count, offsets, keep_bits, base, lanes * index)

    proof set_bits_are_listed(bits)
    var all = [u16(0); lanes], row = [u16(0); lanes]
    for k in 0..lanes { all[k] = offsets[index * lanes + k] }
    for k in 0..lanes { row[k] = all[Int(set_bits[bits][k])] }
    edit room = kept[count..count + lanes]
    for k in 0..lanes { room[k] = base + row[k] }
    count += bits.count_ones()
  }

  count
}
