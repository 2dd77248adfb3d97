// The words that call for a change in the word after them.
import ./changes { Change }
import ./keys { Key }

// A cue's position in `Cues.words`. The first is no word, and stands for having no cue.
pub type CueId = u32

pub const no_cue: CueId = 0

// `calls` has a bit for each change. `likeness` is the first cue that calls for just the same ones.
pub data Cue { calls: List<u64>, likeness: CueId }

pub type Cues { words: Map<Text, Cue>, short: Map<Key, CueId> }

pub fn Cues.new(changes: [Change]) -> Cues {
  silent = Cue { calls: List.filled(changes.size.ceil_div(64), 0), likeness: no_cue }
  var words = Map<Text, Cue>()
  words[""] = silent
  for at, change in changes {
    for word in change.cues {
      words.get_or_insert(word, silent).calls[at / 64] |= u64(1) << (at % 64)
    }
  }

  var first_with = Map<List<u64>, CueId>(), short = Map<Key, CueId>()
  for id in 0..words.size {
    if Key.of(words.key_at(id)) is some(key) { short[key] = u32(id) }
    edit cue = words.value_at(id)
    cue.likeness = first_with.get_or_insert(cue.calls, u32(id))
  }

  Cues { words, short }
}

pub fn Cues.count(self) -> Size { @words.size }

pub inline fn Cues.id_of_key(self, key: Key) -> CueId { @short.get(key) else no_cue }

pub fn Cues.id_of(self, spelling: Str) -> CueId { u32(@words.position(spelling) else 0) }

pub fn Cues.spelling(self, id: CueId) -> Str { @words.key_at(id) }

pub fn Cues.likeness(self, id: CueId) -> CueId { @words.value_at(id).likeness }

pub inline fn Cues.calls_for(self, id: CueId, change: Size) -> Bool {
  ((@words.value_at(id).calls[change / 64] >> (change % 64)) & 1) == 1
}

// `changes` has bit `at % 64` for the change at each of some positions. If this returns false, the
// cue calls for none of them.
pub inline fn Cues.may_call_for(self, id: CueId, changes: u64) -> Bool {
  @words.value_at(id).calls.any(bits => (bits & changes) != 0)
}

test "cues are alike if they call for the same changes" {
  cues = Cues(changes.parse("soft | c>g t>d | dy ei am\naspirate | c>ch | ei"))
  (dy, ei) = (cues.id_of("dy"), cues.id_of("ei"))
  expect (cues.id_of("cath"), cues.spelling(ei)) == (no_cue, "ei")
  expect cues.calls_for(ei, 2) and not cues.calls_for(dy, 2) and not cues.calls_for(no_cue, 0)
  expect (cues.likeness(cues.id_of("am")), cues.likeness(ei)) == (dy, ei)
}
