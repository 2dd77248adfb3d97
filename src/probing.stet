// How a hash table's search goes from slot to slot, until it gets to one that's 0.

pub inline fn home(hash: u64, size: Size) -> Size {
  claim if size > 0 { result < size }

  Int(hash.mul_high(u64(size)))
}

pub inline fn next_slot(at: Size, size: Size) -> Size {
  if at + 1 == size { 0 } else { at + 1 }
}

// Says whether a search from `start` passes `slot` before it gets to `end`. It may wrap around.
pub spec fn is_between(slot: Int, start: Int, end: Int) -> Bool {
  if start <= end { start <= slot < end } else { start <= slot or slot < end }
}

pub spec fn is_full_between(slots: [u32], start: Int, end: Int) -> Bool {
  every slot in 0..slots.size {
    if is_between(slot, start, end) { slots[slot] != 0 }
  }
}
