// Drops a story's short known words, eight at a time, before the rest are looked up. They're most
// of its words, and only have to be counted. It may keep a known word, but it never drops another.
import cpu/simd
import cpu/simd512
import ./lexicon { Lexicon }
import ./words { Block, Scan, block_size, lowest_in_word, overhang }

const hash_bits = 15

// Each slot has a known word of up to seven bytes, padded with zeros, or else 0.
pub type Sieve { slots: Box<[u64; 1 << hash_bits]> }

// Keeps every word.
pub fn Sieve.empty() -> Sieve { Sieve { slots: Box.of([u64(0); 1 << hash_bits]) } }

// Where two words want one slot, it goes to the one that's likely to be commoner.
pub fn Sieve.of_known(lexicon: Lexicon) -> Sieve {
  var sieve = Sieve.empty(), rarities = List.filled(1 << hash_bits, u8(255))
  for slot in lexicon.slots {
    if slot.entry.standing is not :known or slot.key.size() > 7 { continue }

    at = slot_of(slot.key.low)
    rarity = u8(slot.key.size() + 4 * Int(slot.entry.kind is :changed))
    if rarity < rarities[at] { (sieve.slots[at], rarities[at]) = (slot.key.low, rarity) }
  }

  sieve
}

inline fn slot_of(word: u64) -> Int { Int((word *% 0x9e37_79b9_7f4a_7c15) >> (64 - hash_bits)) }

// Words are sifted a stretch of this many blocks at a time, and their offsets in it fit a u16.
const stretch = 64
const stretch_size = stretch * block_size

const lanes = 8

type Lane = u16 where it < lanes

// For each byte, this starts with the positions of its set bits.
const set_bits = find_set_bits()

fn find_set_bits() -> [[Lane; lanes]; 256] {
  var all: [[Lane; lanes]; 256] = [[0; lanes]; 256]
  for byte in 0..256 {
    for at, bit in List.filled_by(lanes, bit => bit).filter(bit => ((byte >> bit) & 1) == 1) {
      all[byte][at] = u16(bit)
    }
  }

  all
}

// The starts of the words that a sieve kept, and how many words there were in all. Its lists are
// written a row at a time, so they have room to spare.
pub type Sifted {
  pub readonly word_count: Size = 0,
  kept: List<Size> = [],
  kept_count: Size = 0,
  offsets: List<u16> = List.filled(stretch_size + lanes, 0),
  verdicts: List<u8> = List.filled(stretch_size / lanes, 0),
}

pub fn Sifted.new() -> Sifted { Sifted {} }

pub fn Sifted.starts(self) -> [Size] { @kept[..@kept_count] }

pub simd fn Sifted.sift(edit self, scan: Scan, sieve: Sieve) {
  simd.enable_gathers()
  simd512.enable()
  (@word_count, @kept_count) = (0, 0)
  for first in 0..scan.blocks.size by stretch {
    base = first * block_size
    count = list_starts(scan.blocks[first..].first_items(stretch), edit @offsets)
    rows = count.ceil_div(lanes)
    offsets = @offsets[..rows * lanes]
    judge(scan.folded[base..base + overhang], offsets, sieve.slots, edit @verdicts[..rows])
    if count % lanes != 0 { @verdicts[rows - 1] &= (u8(1) << (count % lanes)) - 1 }

    @kept.grow_to(@kept_count + rows * lanes, 0)
    @kept_count += pack(offsets, @verdicts[..rows], base, edit @kept[@kept_count..])
    @word_count += count
  }
}

// Returns how many there are.
inline fn list_starts(blocks: [Block], edit offsets: [u16]) -> Size {
  var count: Size = 0, base = [u16(0); lanes]
  for block in blocks {
    edit room = offsets[count..count + block_size + lanes]
    var used = 0
    for part in 0..block_size / lanes {
      bits = u8.wrap(block.starts >> (lanes * part))
      var row = [u16(0); lanes]
      for k in 0..lanes { row[k] = base[k] | set_bits[bits][k] }
      for k in 0..lanes { room[used + k] = row[k] }

      // It never wraps, but a guard would double this loop's work.
      for k in 0..lanes { base[k] = base[k] +% lanes }
      used += bits.count_ones()
    }

    count += used
  }

  count
}

// Sets a bit of `verdicts` for each word to keep.
inline fn judge(folded: [u8], offsets: [u16], slots: [u64; 1 << hash_bits], edit verdicts: [u8]) {
  require folded.size == overhang, offsets.size == verdicts.size * lanes

  for row, edit verdict in verdicts {
    var found = [u64(0); lanes], known = [u64(0); lanes], at = [u64(0); lanes]
    for k in 0..lanes { at[k] = offsets[row * lanes + k] }
    for k in 0..lanes { found[k] = folded.load_le64(Int(at[k])) }
    for k in 0..lanes { found[k] = first_word(found[k]) }
    for k in 0..lanes { at[k] = u64(slot_of(found[k])) }
    for k in 0..lanes { known[k] = slots[Int(at[k])] }

    var bits: u8 = 0
    for k in 0..lanes {
      bits |= if known[k] != found[k] { u8(1) << k } else { 0 }
    }

    verdict = bits
  }
}

// Clears the bytes after the word that `bytes` starts with. Its first may be an apostrophe.
inline fn first_word(bytes: u64) -> u64 {
  ends = (bytes -% (u64(lowest_in_word) * 0x0101_0101_0101_0100)) & ~bytes & 0x8080_8080_8080_8000
  bytes & (((ends & (0 -% ends)) >> 7) -% 1)
}

// Writes the start of each word that's to be kept, and returns how many there are.
inline fn pack(offsets: [u16], verdicts: [u8], base: Size, edit kept: [Size]) -> Size {
  require offsets.size == verdicts.size * lanes

  var count: Size = 0
  for index, bits in verdicts {
    var all = [u16(0); lanes], row = [u16(0); lanes]
    for k in 0..lanes { all[k] = offsets[index * lanes + k] }
    for k in 0..lanes { row[k] = all[Int(set_bits[bits][k])] }
    edit room = kept[count..count + lanes]
    for k in 0..lanes { room[k] = base + row[k] }
    count += bits.count_ones()
  }

  count
}
