// A filter for the openings that a change might have made. It may pass a word that no change
// explains, but it never stops one that a change does explain.
//
// It goes by a word's first two bytes, since the c of chath might have changed and that of cath
// can't have. A byte's low five bits stand for its letter in either case, and second letters fall
// into eight groups, so that each lookup is a shuffle of 32 bytes.
import masks { bitmask_x64 }

// `mask` looks at the two bytes after each of its 64.
const window_size = 66

// Letters that aren't listed share the eighth group.
const groups: List<Text> = ["h", "aeiouy", "w", "l", "r", "df", "gn"]
const group_bits = make_group_bits()

fn slot(byte: u8) -> Int { Int(byte & 31) }

fn make_group_bits() -> [u8; 32] {
  var bits = [u8(0x80); 32]
  for group, members in groups {
    for letter in members.bytes { bits[slot(letter)] = u8(1) << group }
  }

  bits
}

// For each first letter, this has a bit for each group that follows it in some changed form.
pub type Openings { seconds: [u8; 32] }

// Says whether the filter has this spelling's opening.
pub spec fn Openings.passes(self, word: [u8]) -> Bool {
  opaque

  if word.size == 0 { return true }

  wanted: u8 = if word.size == 1 { 0xff } else { group_bits[slot(word[1])] }
  (@seconds[slot(word[0])] & wanted) == wanted
}

// Says whether the text at `at` might be how the spelling is printed. Either it opens with the same
// two letters in some case, or one of its first three bytes isn't ASCII.
pub spec fn may_print(text: [u8], at: Int, word: [u8]) -> Bool {
  (first, second, third) = (text.get(at) else 0, text.get(at + 1) else 0, text.get(at + 2) else 0)
  word.size > 0
    and (first >= 0x80
      or second >= 0x80
      or third >= 0x80
      or (first.lower_ascii() == word[0] and (word.size == 1 or second.lower_ascii() == word[1])))
}

// Says whether `mask` sets the bit for a word that starts with these bytes.
pub spec fn Openings.flags(self, first: u8, second: u8, third: u8) -> Bool {
  opaque

  ((@seconds[slot(first)] & group_bits[slot(second)]) | ((first | second | third) & 0x80)) != 0
}

// A spelling that was added is flagged however it's printed.
pub proof fn flags_what_passes(openings: Openings, text: [u8], at: Int, word: [u8]) {
  require openings.passes(word), may_print(text, at, word)
  claim openings.flags(text.get(at) else 0, text.get(at + 1) else 0, text.get(at + 2) else 0)
}

// Passes only the words that `mask` always passes.
pub fn Openings.empty() -> Openings { Openings { seconds: [0; 32] } }

pub spec fn Openings.is_full(self) -> Bool {
  every bits in @seconds { bits == 0xff }
}

pub fn Openings.full() -> Openings {
  claim result.is_full()

  Openings { seconds: [0xff; 32] }
}

pub proof fn full_passes(openings: Openings, word: [u8]) {
  about openings.is_full(), openings.passes(word)

  require openings.is_full()

  claim openings.passes(word)
}

spec fn keeps(before: Openings, after: Openings) -> Bool {
  opaque

  every at in 0..32 {
    (after.seconds[at] & before.seconds[at]) == before.seconds[at]
  }
}

pub proof fn still_passes(before: Openings, after: Openings, word: [u8]) {
  about keeps(before, after), before.passes(word)

  require keeps(before, after), before.passes(word)

  claim after.passes(word)
}

// Makes the filter pass the word that's spelled `opening + rest`, however it is printed.
pub inline fn Openings.add(edit self, opening: [u8], rest: [u8]) {
  claim @passes(opening + rest)
  claim keeps(old self, self)

  first = opening.first() else rest.first() else return
  second = if opening.size > 1 { opening.get(1) } else { rest.get(1 - opening.size) }

  // Anything may follow a word of one letter.
  @seconds[slot(first)] |= if second is some(byte) { group_bits[slot(byte)] } else { 0xff }
}

// Sets bit k if a word that starts at byte k might have changed.
pub inline fn Openings.mask(self, window: [u8]) -> u64 {
  require window.size == window_size
  claim every k in 0..64 {
    has_bit(result, k) == @flags(window[k], window[k + 1], window[k + 2])
  }

  seconds = @seconds
  bitmask_x64(k => {
    listed = seconds[slot(window[k])] & group_bits[slot(window[k + 1])]

    // An accent on either of the first two letters makes the bytes differ from the spelling's.
    accented = (window[k] | window[k + 1] | window[k + 2]) & 0x80
    (listed | accented) != 0
  })
}
