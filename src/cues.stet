// The words that call for a change in the word after them.
import ./changes { Change }
import ./keys { Key }

// A cue's position in `Cues.words`. The first is no word, and stands for having no cue.
pub type CueId = u32

pub const no_cue: CueId = 0

// The second calls for no change either. It stands for the apostrophe before a clipped word, whose
// uses it keeps apart from the bare word's.
pub const apostrophe: CueId = 1

// Says whether the word is fy or dy without its y, as in f'afal and d'ardd. These two are always
// cues, even if they call for no change, since they head an entry.
pub fn is_elided(word: Str) -> Bool { word == "f" or word == "d" }

// `calls` has a bit for each change. `likeness` is the first cue that calls for just the same ones.
pub data Cue { calls: List<u64>, likeness: CueId }

// `changes` is the table that they were made from.
pub type Cues {
  pub readonly changes: ProofOnly<List<Change>>,
  words: Map<Text, Cue>,
  short: Map<Key, CueId>,
}
  claim has_reserved(@words) and has_calls(@words, @changes)
  claim has_likenesses(@words, @words.size) and has_keys(@short, @words, @words.size)

spec fn has_reserved(words: Map<Text, Cue>) -> Bool {
  words.size > apostrophe
    and words.key_at(no_cue) == ""
    and words.key_at(apostrophe) == "'"
    and words.has("f")
    and words.has("d")
}

spec fn has_call(calls: [u64], at: Int) -> Bool {
  0 <= at < 64 * calls.size and has_bit(calls[at / 64], at % 64)
}

// Says whether every cue is there, with a bit for just the changes that it calls for.
spec fn has_calls(words: Map<Text, Cue>, changes: [Change]) -> Bool {
  (every change in changes {
    every word in change.cues { words.has(word) }
  })
    and every word, cue in words {
      not word.has(0)
        and every at, change in changes { has_call(cue.calls, at) == change.cues.has(word) }
    }
}

spec fn has_likenesses(words: Map<Text, Cue>, count: Int) -> Bool {
  every id in 0..min(count, words.size) {
    cue = words.value_at(id)
    cue.likeness < words.size and words.value_at(cue.likeness).calls == cue.calls
  }
}

spec fn has_keys(short: Map<Key, CueId>, words: Map<Text, Cue>, count: Int) -> Bool {
  (every key, id in short {
    id < min(count, words.size) and key.spells(words.key_at(id).bytes)
  })
    and every id in 0..min(count, words.size) {
      words.key_at(id).size > keys.longest or any _, found in short { found == id }
    }
}

pub fn Cues.new(changes: [Change]) -> Cues {
  claim identical(result.changes, changes)

  var words = gather_calls(changes)
  spec gathered = words
  var first_with = Map<List<u64>, CueId>(), short = Map<Key, CueId>()
  for id in 0..words.size {
    invariant words.size == gathered.size
    invariant every each in 0..words.size {
      words.key_at(each) == gathered.key_at(each)
        and words.value_at(each).calls == gathered.value_at(each).calls
    }

    invariant every calls, first in first_with {
      first < id and gathered.value_at(first).calls == calls
    }

    invariant has_likenesses(words, id) and has_keys(short, words, id)

    proof keys.text_is_spelled(words.key_at(id).bytes)
    if Key.of(words.key_at(id)) is some(key) { short[key] = u32(id) }
    edit cue = words.value_at(id)
    cue.likeness = first_with.get_or_insert(cue.calls, u32(id))
  }

  Cues { changes: proof_only(changes), words, short }
}

fn gather_calls(changes: [Change]) -> Map<Text, Cue> {
  claim has_reserved(result) and has_calls(result, changes)

  silent = Cue { calls: List.filled(changes.size.ceil_div(64), 0), likeness: no_cue }
  var words = Map<Text, Cue>()
  words[""] = silent
  words["'"] = silent
  words["f"] = silent
  words["d"] = silent
  for at, change in changes {
    invariant has_reserved(words)
    invariant every earlier in 0..at {
      every word in changes[earlier].cues { words.has(word) }
    }

    invariant every word, cue in words {
      not word.has(0) and every each in 0..changes.size {
        has_call(cue.calls, each) == (each < at and changes[each].cues.has(word))
      }
    }

    for word in change.cues {
      invariant has_reserved(words)
      invariant every earlier in 0..at {
        every each in changes[earlier].cues { words.has(each) }
      }

      invariant every each in change.cues { _rest.has(each) or words.has(each) }
      invariant every other, cue in words {
        not other.has(0) and every each in 0..changes.size {
          has_call(cue.calls, each)
            == (changes[each].cues.has(other)
              and (each < at or (each == at and not _rest.has(other))))
        }
      }

      add_call(edit words.get_or_insert(word, silent).calls, at)
    }
  }

  words
}

fn add_call(edit calls: List<u64>, at: Size) {
  claim every each: Int {
    has_call(calls, each) == (each == at or has_call(old calls, each))
  }

  calls[at / 64] |= u64(1) << (at % 64)
}

pub fn Cues.count(self) -> Size { @words.size }

// Says whether the cue calls for the change at this position, going by the table itself.
pub spec fn Cues.lists(self, id: CueId, at: Int) -> Bool {
  id < @words.size and 0 <= at < @changes.size and @changes[at].cues.has(@words.key_at(id))
}

// Says whether `id` is the cue for this word, which is `no_cue` if it calls for nothing.
pub spec fn Cues.stands_for(self, id: CueId, word: Str) -> Bool {
  id < @words.size and every at, change in @changes { @lists(id, at) == change.cues.has(word) }
}

// Says whether `id` is a cue that's spelled `word`.
pub spec fn Cues.is_spelled(self, id: CueId, word: Str) -> Bool {
  0 < id < @words.size and @words.key_at(id) == word
}

pub inline fn Cues.id_of_key(self, key: Key) -> CueId {
  claim every word: Text {
    if key.spells(word.bytes) { result == @id_of(word) }
  }

  @short.get(key) else no_cue
}

pub fn Cues.id_of(self, spelling: Str) -> CueId {
  claim @stands_for(result, spelling)
  claim (result == no_cue and not is_elided(spelling)) or @is_spelled(result, spelling)

  u32(@words.position(spelling) else 0)
}

pub fn Cues.spelling(self, id: CueId) -> Str {
  claim @stands_for(id, result)

  @words.key_at(id)
}

pub fn Cues.likeness(self, id: CueId) -> CueId {
  claim result < @count() and every at in 0..@changes.size { @lists(result, at) == @lists(id, at) }

  @words.value_at(id).likeness
}

pub inline fn Cues.calls_for(self, id: CueId, change: Size) -> Bool {
  claim if change < @changes.size { result == @lists(id, change) }

  ((@words.value_at(id).calls[change / 64] >> (change % 64)) & 1) == 1
}

// `changes` has bit `at % 64` for the change at each of some positions. If this returns false, the
// cue calls for none of them.
pub inline fn Cues.may_call_for(self, id: CueId, changes: u64) -> Bool {
  claim every at in 0..@changes.size {
    if @lists(id, at) and has_bit(changes, at % 64) { result }
  }

  @words.value_at(id).calls.any(bits => (bits & changes) != 0)
}

test "cues are alike if they call for the same changes" {
  cues = Cues(changes.parse("soft | c>g t>d | dy ei am\naspirate | c>ch | ei"))
  (dy, ei) = (cues.id_of("dy"), cues.id_of("ei"))
  expect (cues.id_of("cath"), cues.spelling(ei)) == (no_cue, "ei")
  expect cues.calls_for(ei, 2) and not cues.calls_for(dy, 2) and not cues.calls_for(no_cue, 0)
  expect (cues.likeness(cues.id_of("am")), cues.likeness(ei)) == (dy, ei)
}
