// Traces back the words that the lexicon can't answer for, and remembers the answers.
import ./cues { CueId }
import ./forms { Candidate, Gloss }
import ./keys { Key }
import ./language { Language }
import ./reader { Reader, Standing }
import ./spellings { Spellings }

// A position in `Glosses.all`.
pub type GlossId = u32

// What each use of a gloss needs, apart from it so that it's seldom far from the processor.
//
// `lesson` is what the reader has to learn, if the standing says that there's anything. It's a
// FormId, or a larger number of its own for a word with no forms. `changes` has bit `at % 64` for
// the change at each position that one of the forms has had.
pub data Verdict { standing: Standing, lesson: u32, changes: u64 }

// Pass the same language and reader to every call.
pub type Glosses {
  pub readonly all: List<Gloss> = [],
  pub readonly verdicts: List<Verdict> = [],
  by_word: List<GlossId?> = [],
  by_likeness_and_word: Map<(CueId, GlossId), GlossId> = Map(),
  numbered_words: Spellings,
}

pub fn Glosses.new() -> Glosses { Glosses { numbered_words: Spellings() } }

// Returns a number for `Key.numbered`, for a spelling of any length.
pub fn Glosses.number(edit self, word: Str) -> Size { @numbered_words.add(word) }

// Returns the word's gloss when it has no cue. `serial` is a small number that only this word has.
pub inline fn Glosses.alone(
  edit self,
  serial: Size,
  key: Key,
  may_have_changed: Bool,
  language: Language,
  reader: Reader,
) -> GlossId {
  @by_word.grow_to(serial + 1, none)
  if @by_word[serial] is some(id) { return id }

  id = @trace_back(key, may_have_changed, language, reader)
  @by_word[serial] = id
  id
}

fn Glosses.trace_back(
  edit self,
  key: Key,
  may_have_changed: Bool,
  language: Language,
  reader: Reader,
) -> GlossId {
  word: Text = if key.number() is some(number) {
    @numbered_words.at(number)
  } else {
    key.spelling()
  }

  worth_trying = if may_have_changed { language.changes[..] } else { language.changes[..0] }
  candidates = forms.trace_back(word, language.dictionary, worth_trying)
  @add(word, none, candidates, language, reader)
}

// Returns the gloss for `word` when it follows `cue`. That's `word` itself if the cue calls for
// none of its changes. Cues that are alike share a gloss.
pub fn Glosses.after(
  edit self,
  cue: CueId,
  word: GlossId,
  language: Language,
  reader: Reader,
) -> GlossId {
  if not language.cues.may_call_for(cue, @verdicts[word].changes) { return word }

  likeness = language.cues.likeness(cue)
  if @by_likeness_and_word.get((likeness, word)) is some(id) { return id }

  var id = word
  if @all[word].forms.any(form => form.change is some(at) and language.cues.calls_for(cue, at)) {
    alone = @all[word]
    id = @add(alone.word, language.cues.spelling(likeness), alone.forms, language, reader)
  }

  @by_likeness_and_word[(likeness, word)] = id
  id
}

fn Glosses.add(
  edit self,
  word: Str,
  cue: Text?,
  candidates: [Candidate],
  language: Language,
  reader: Reader,
) -> GlossId {
  gloss = Gloss.of(word, candidates, cue, language.changes)
  all_forms = language.dictionary.forms
  form = if reader.to_learn(gloss) is some(spelling) { all_forms.number_of(spelling) } else { none }
  lesson = u32(form else (all_forms.count() + @all.size))
  var made: u64 = 0
  for candidate in candidates {
    if candidate.change is some(at) { made |= u64(1) << (at % 64) }
  }

  @verdicts.push(Verdict { standing: reader.standing(gloss), lesson, changes: made })
  @all.push(gloss)
  u32(@all.size - 1)
}
