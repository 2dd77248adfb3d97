// A set of spellings, numbered in the order that they were added. They share one buffer, so it
// takes a third of the memory of a Set<Text>, and adding one allocates nothing.

// `ends` starts with a 0. Each of `slots` is a spelling's number plus 1, or 0 if it's empty. Their
// count is a power of two, and at most half of them are in use.
pub type Spellings { text: Text, ends: List<Size>, slots: List<u32> }

pub fn Spellings.new() -> Spellings { Spellings { text: "", ends: [0], slots: List.filled(16, 0) } }

pub fn Spellings.count(self) -> Size { @ends.size - 1 }

pub inline fn Spellings.at(self, number: Size) -> Str { @text[@ends[number]..@ends[number + 1]] }

pub fn Spellings.number_of(self, spelling: Str) -> Size? {
  slot = @slots[@find(spelling)]
  if slot == 0 { none } else { slot - 1 }
}

// Returns the spelling's number, whether or not it's new.
pub fn Spellings.add(edit self, spelling: Str) -> Size {
  @reserve(@count() + 1)
  at = @find(spelling)
  if @slots[at] == 0 {
    @text.add(spelling)
    @ends.push(@text.size)
    @slots[at] = u32(@count())
  }

  @slots[at] - 1
}

// Makes room for `total` spellings.
pub fn Spellings.reserve(edit self, total: Size) {
  if 2 * total <= @slots.size { return }

  @slots = List.filled(1 << (2 * total - 1).bit_width(), 0)
  for number in 0..@count() { @slots[@find(@at(number))] = u32(number + 1) }
}

// Returns the slot that has the spelling, or else the empty one where it belongs.
fn Spellings.find(self, spelling: Str) -> Int {
  var hash: u64 = 0
  for at in 0..spelling.size by 8 {
    hash = (hash.rotate_left(29) ^ spelling.bytes[at..].load_le64_padded()) *% 0x9e37_79b9_7f4a_7c15
  }

  var at = Int(hash.mul_high(u64(@slots.size)))
  while @slots[at] != 0 and @at(@slots[at] - 1) != spelling { at = (at + 1) & (@slots.size - 1) }
  at
}

test "it numbers what a Map would, as it grows" (numbers: List<u8>) {
  var spellings = Spellings(), plain = Map<Text, Int>()
  for number in numbers + List.filled_by(40, at => u8(at)) {
    spelling = "ŵ".repeat(number % 9) + "a".repeat(number / 9)
    expect spellings.number_of(spelling) == plain.position(spelling)
    expect spellings.add(spelling) == plain.position_or_insert(spelling, 0)
  }

  expect List.filled_by(spellings.count(), at => "{spellings.at(at)}") == plain.keys()
}
