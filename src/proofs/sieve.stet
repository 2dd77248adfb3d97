// What each stage of the sieve does.
part of sieve

// Says whether the first `count` offsets are the starts before `end`, in order.
spec fn lists_starts(offsets: [u16], count: Int, blocks: [Block], end: Int) -> Bool {
  0 <= count <= offsets.size
    and (every i in 0..count { offsets[i] < end and is_start(blocks, offsets[i]) })
    and (every later in 0..count {
      every earlier in 0..later { offsets[earlier] < offsets[later] }
    })
    and every at in 0..end {
      if is_start(blocks, at) {
        any i in 0..count { offsets[i] == at }
      }
    }
}

// The same for the bits of one mask, whose first is at `base`.
spec fn lists_bits(offsets: [u16], count: Int, mask: u64, end: Int, base: Int) -> Bool {
  0 <= count <= offsets.size
    and (every i in 0..count {
      base <= offsets[i] < base + end and has_bit(mask, offsets[i] - base)
    })
    and (every later in 0..count {
      every earlier in 0..later { offsets[earlier] < offsets[later] }
    })
    and every at in 0..end {
      if has_bit(mask, at) {
        any i in 0..count { offsets[i] == base + at }
      }
    }
}

proof fn set_bits_are_listed(bits: u8) {
  claim bits.count_ones() <= lanes
  claim every i in 0..bits.count_ones() { has_bit(bits, set_bits[bits][i]) }
  claim every later in 0..bits.count_ones() {
    every earlier in 0..later { set_bits[bits][earlier] < set_bits[bits][later] }
  }

  claim every at in 0..lanes {
    if has_bit(bits, at) {
      any i in 0..bits.count_ones() { set_bits[bits][i] == at }
    }
  }
}

spec fn is_set(keep_bits: [u8], at: Int) -> Bool {
  0 <= at < lanes * keep_bits.size and has_bit(keep_bits[at / lanes], at % lanes)
}

spec fn is_kept(bytes: u64, slots: [u64; 1 << hash_bits]) -> Bool {
  slots[slot_of(first_word(bytes))] != first_word(bytes)
}

// Says whether the first `count` of `kept` are the chosen ones of the first `end` offsets.
spec fn lists_kept(
  kept: [Size],
  count: Int,
  offsets: [u16],
  keep_bits: [u8],
  base: Int,
  end: Int,
) -> Bool {
  0 <= count <= kept.size
    and 0 <= end <= offsets.size
    and (every i in 0..count {
      any at in 0..end { is_set(keep_bits, at) and kept[i] == base + offsets[at] }
    })
    and (every at in 0..end {
      if is_set(keep_bits, at) {
        any i in 0..count { kept[i] == base + offsets[at] }
      }
    })
    and if (every later in 0..offsets.size {
      every earlier in 0..later {
        not is_set(keep_bits, later) or offsets[earlier] < offsets[later]
      }
    }) {
      every later in 0..count {
        every earlier in 0..later { kept[earlier] < kept[later] }
      }
    }
}

proof fn lists_one_more_byte(
  before: [u16],
  now: [u16],
  used: Int,
  mask: u64,
  part: Int,
  base: Int,
) {
  require 0 <= part < 8, lists_bits(before, used, mask, lanes * part, base)
  require used + lanes <= now.size, used == count_ones(mask, lanes * part)
  require every i in 0..used { now[i] == before[i] }
  require every k in 0..lanes {
    now[used + k] == base + lanes * part + set_bits[byte_of(mask, part)][k]
  }

  claim lists_bits(now, used + byte_of(mask, part).count_ones(), mask, lanes * (part + 1), base)
  claim used + byte_of(mask, part).count_ones() == count_ones(mask, lanes * (part + 1))

  bits = byte_of(mask, part)
  set_bits_are_listed(bits)
  prove every i in used..used + bits.count_ones() {
    now[i] == base + lanes * part + set_bits[bits][i - used]
  }

  prove every at in lanes * part..lanes * (part + 1) {
    has_bit(mask, at) == has_bit(bits, at - lanes * part)
  }
}

proof fn drops_what_is_not_kept(sieve: Sieve, folded: [u8], start: Int) {
  require 0 <= start, start + 8 <= folded.size, not is_kept(folded.load_le64(start), sieve.slots)
  claim sieve.drops(folded, start)

  loaded_word_has_bytes(folded, start)
  (word, low) = (word_at(folded, start), first_word(folded.load_le64(start)))
  prove every at in 0..8 { byte_of(low, at) == (word.get(at) else 0) }
  if folded[start] != 0 {
    prove sieve.has(Key { low, high: 0 }) and Key { low, high: 0 }.holds(word)
  }
}

proof fn sifts_one_more_stretch(
  before: [Size],
  added: [Size],
  added_count: Int,
  offsets: [u16],
  count: Int,
  keep_bits: [u8],
  scan: Scan,
  sieve: Sieve,
  first: Int,
) {
  require 0 <= first < scan.blocks.size, block_size * first + overhang <= scan.folded.size
  require are_sifted(before, scan, sieve, block_size * first)
  require lists_starts(
    offsets,
    count,
    scan.blocks[first..].first_items(stretch),
    block_size * min(stretch, scan.blocks.size - first),
  )
  require every at in 0..offsets.size {
    is_set(keep_bits, at)
      == (at < count
        and is_kept(scan.folded.load_le64(block_size * first + offsets[at]), sieve.slots))
  }

  require lists_kept(added, added_count, offsets, keep_bits, block_size * first, offsets.size)
  claim are_sifted(before + added[..added_count], scan, sieve, block_size * (first + stretch))

  (base, blocks) = (block_size * first, scan.blocks[first..].first_items(stretch))
  prove every start in base..base + stretch_size {
    is_start(scan.blocks, start) == is_start(blocks, start - base)
  }

  prove every at in 0..count {
    is_set(keep_bits, at) or sieve.drops(scan.folded, base + offsets[at])
  } by {
    if not is_set(keep_bits, at) {
      drops_what_is_not_kept(sieve, scan.folded, base + offsets[at])
    }
  }
}
