// A filter for the openings that a change might have made. It may pass a word that no change
// explains, but it never stops one that a change does explain.
//
// It goes by a word's first two bytes, since the c of chath might have changed and that of cath
// can't have. A byte's low five bits stand for its letter in either case, and second letters fall
// into eight groups, so that each lookup is a shuffle of 32 bytes.
import masks { bitmask_x64 }

// `mask` looks at the two bytes after each of its 64.
const window_size = 66

// Letters that aren't listed share the eighth group.
const groups: List<Text> = ["h", "aeiouy", "w", "l", "r", "df", "gn"]
const group_bits = make_group_bits()

fn slot(byte: u8) -> Int { Int(byte & 31) }

fn make_group_bits() -> [u8; 32] {
  var bits = [u8(0x80); 32]
  for group, members in groups {
    for letter in members.bytes { bits[slot(letter)] = u8(1) << group }
  }

  bits
}

// For each first letter, this has a bit for each group that follows it in some changed form.
pub type Openings { seconds: [u8; 32] }

// Passes only the words that `mask` always passes.
pub fn Openings.empty() -> Openings { Openings { seconds: [0; 32] } }

// Makes the filter pass the word that's spelled `opening + rest`, however it is printed.
pub inline fn Openings.add(edit self, opening: [u8], rest: [u8]) {
  first = opening.first() else rest.first() else return
  second = if opening.size > 1 { opening.get(1) } else { rest.get(1 - opening.size) }

  // Anything may follow a word of one letter.
  @seconds[slot(first)] |= if second is some(byte) { group_bits[slot(byte)] } else { 0xff }
}

// Sets bit k if a word that starts at byte k might have changed.
pub inline fn Openings.mask(self, window: [u8]) -> u64 {
  require window.size == window_size

  seconds = @seconds
  bitmask_x64(k => {
    listed = seconds[slot(window[k])] & group_bits[slot(window[k + 1])]

    // An accent on either of the first two letters makes the bytes differ from the spelling's.
    accented = (window[k] | window[k + 1] | window[k + 2]) & 0x80
    (listed | accented) != 0
  })
}
