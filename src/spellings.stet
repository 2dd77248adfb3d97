// A set of spellings, numbered in the order that they were added. They share one buffer, so it
// takes a third of the memory of a Set<Text>, and adding one allocates nothing.
import ./probing { home, is_between, is_full_between, next_slot }

// `all` is the plain list that the set stands for. Each of `slots` is a spelling's number plus 1,
// or 0 if it's empty, and at most half of them are in use.
pub type Spellings {
  pub readonly all: ProofOnly<List<List<u8>>>,
  text: Text,
  ends: List<Size>,
  slots: List<u32>,
}
  claim @ends.size == @all.size + 1 and @ends[@all.size] == @text.size
  claim every number, spelling in @all {
    @ends[number] <= @ends[number + 1] <= @text.size
      and @text.bytes[@ends[number]..@ends[number + 1]] == spelling
  }

  claim every spelling in @all { is_utf8(spelling) and not spelling.has(0) }

  // No spelling has two numbers.
  claim every later in 0..@all.size {
    every earlier in 0..later { @all[earlier] != @all[later] }
  }

  claim is_index(@slots, @all, @all.size)

pub fn Spellings.new() -> Spellings {
  claim result.all.is_empty()

  Spellings { all: proof_only([]), text: "", ends: [0], slots: List.filled(16, 0) }
}

pub fn Spellings.count(self) -> Size {
  claim result == @all.size

  @ends.size - 1
}

pub inline fn Spellings.at(self, number: Size) -> Str {
  claim number < @all.size and result.bytes == @all[number]

  @text[@ends[number]..@ends[number + 1]]
}

pub fn Spellings.number_of(self, spelling: Str) -> Size? {
  // It finds exactly the spellings that were added.
  claim (result is not none) == @all.has(spelling.bytes)
  claim if result is some(number) { number < @all.size and @all[number] == spelling.bytes }

  slot = @slots[@find(spelling)]
  if slot == 0 { none } else { slot - 1 }
}

// Returns the spelling's number, whether or not it's new.
pub fn Spellings.add(edit self, spelling: Str) -> Size {
  require not spelling.has(0)
  claim @all == if (old @all).has(spelling.bytes) { old @all } else { old @all + [spelling.bytes] }
  claim result < @all.size and @all[result] == spelling.bytes

  @reserve(@count() + 1)
  at = @find(spelling)
  if @slots[at] == 0 {
    @text.add(spelling)
    @ends.push(@text.size)
    @slots[at] = u32(@ends.size - 1)
    @all = proof_only(@all + [spelling.bytes])
  }

  @slots[at] - 1
}

// Makes room for `total` spellings.
pub fn Spellings.reserve(edit self, total: Size) {
  claim @all == old @all

  if 2 * total <= @slots.size { return }

  var slots = List.filled(1 << (2 * total - 1).bit_width(), u32(0))
  for number in 0..@count() {
    invariant is_index(slots, @all, number)

    start = home(hash_of(@at(number)), slots.size)
    var at = start
    while slots[at] != 0 {
      invariant is_full_between(slots, start, at)

      at = next_slot(at, slots.size)
    }

    slots[at] = u32(number + 1)
  }

  @slots = slots
}

// Returns the slot that has the spelling, or else the empty one where it belongs.
fn Spellings.find(self, spelling: Str) -> Size {
  claim result < @slots.size
  claim is_full_between(@slots, home(hash_of(spelling), @slots.size), result)
  claim if @slots[result] == 0 {
    not @all.has(spelling.bytes)
  } else {
    @all[@slots[result] - 1] == spelling.bytes
  }

  start = home(hash_of(spelling), @slots.size)
  var at = start
  while @slots[at] != 0 and @at(@slots[at] - 1) != spelling {
    invariant every slot in 0..@slots.size {
      if is_between(slot, start, at) {
        @slots[slot] != 0 and @all[@slots[slot] - 1] != spelling.bytes
      }
    }

    at = next_slot(at, @slots.size)
  }

  at
}

fn hash_of(spelling: [u8]) -> u64 {
  var hash: u64 = 0
  for at in 0..spelling.size by 8 {
    hash = (hash.rotate_left(29) ^ spelling[at..].load_le64_padded()) *% 0x9e37_79b9_7f4a_7c15
  }

  hash
}

// Says whether the table has the first `count` spellings, each where a search will get to it.
spec fn is_index(slots: [u32], all: [[u8]], count: Int) -> Bool {
  0 < slots.size <= 1 << 48
    and count <= all.size
    and (every spelling in all { spelling.size <= 1 << 48 })
    and (every at, slot in slots {
      slot == 0
        or (slot <= count and is_full_between(slots, home(hash_of(all[slot - 1]), slots.size), at))
    })
    and every number in 0..count {
      any slot in slots { slot == number + 1 }
    }
}

test "it numbers what a Map would, as it grows" (numbers: List<u8>) {
  var spellings = Spellings(), plain = Map<Text, Int>()
  for number in numbers + List.filled_by(40, at => u8(at)) {
    spelling = "ŵ".repeat(number % 9) + "a".repeat(number / 9)
    expect spellings.number_of(spelling) == plain.position(spelling)
    expect spellings.add(spelling) == plain.position_or_insert(spelling, 0)
  }

  expect List.filled_by(spellings.count(), at => "{spellings.at(at)}") == plain.keys()
}
