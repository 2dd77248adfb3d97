// Traces back the words that the lexicon can't answer for, and remembers the answers.
import ./cues { CueId, no_cue }
import ./forms { Candidate, Gloss }
import ./keys { Key }
import ./language { Language }
import ./reader { Reader, Standing }
import ./spellings { Spellings }

// A position in `Glosses.all`.
pub type GlossId = u32

// `lesson` is what the reader has to learn, if the standing says that there's anything. It's a
// FormId, or a larger number of its own for a word with no forms.
pub data Judged { gloss: Gloss, standing: Standing, lesson: u32 }

// Pass the same language and reader to every call.
pub type Glosses {
  pub readonly all: List<Judged>,
  by_word: Map<Key, GlossId>,
  by_likeness_and_word: Map<(CueId, GlossId), GlossId>,
  numbered_words: Spellings,
}

pub fn Glosses.new() -> Glosses {
  Glosses { all: [], by_word: Map(), by_likeness_and_word: Map(), numbered_words: Spellings() }
}

// Returns a key for a spelling of any length.
pub fn Glosses.numbered_key(edit self, word: Str) -> Key { Key.numbered(@numbered_words.add(word)) }

// Returns the word's gloss when it has no cue.
pub fn Glosses.alone(
  edit self,
  key: Key,
  may_have_changed: Bool,
  language: Language,
  reader: Reader,
) -> GlossId {
  if @by_word.get(key) is some(id) { return id }

  word: Text = if key.number() is some(number) {
    @numbered_words.at(number)
  } else {
    key.spelling()
  }

  worth_trying = if may_have_changed { language.changes[..] } else { language.changes[..0] }
  candidates = forms.trace_back(word, language.dictionary, worth_trying)
  id = @add(word, none, candidates, language, reader)
  @by_word[key] = id
  id
}

// Returns the gloss for `word` when it follows `cue`. That's `word` itself if the cue calls for
// none of its changes. Cues that are alike share a gloss.
pub fn Glosses.after(
  edit self,
  cue: CueId,
  word: GlossId,
  language: Language,
  reader: Reader,
) -> GlossId {
  if cue == no_cue { return word }

  likeness = language.cues.likeness(cue)
  if @by_likeness_and_word.get((likeness, word)) is some(id) { return id }

  var id = word
  if @all[word].gloss.forms.any(
    form => form.change is some(at) and language.cues.calls_for(cue, at)
  ) {
    alone = @all[word].gloss
    id = @add(alone.word, language.cues.spelling(likeness), alone.forms, language, reader)
  }

  @by_likeness_and_word[(likeness, word)] = id
  id
}

fn Glosses.add(
  edit self,
  word: Str,
  cue: Text?,
  candidates: [Candidate],
  language: Language,
  reader: Reader,
) -> GlossId {
  changes = language.changes

  // allow(slow-guard): the check loops over one word's few forms, once for each gloss.
  ranked = forms.rank(candidates, cue, changes)
  likeliest = ranked.count(form => form.fit(cue, changes) == ranked[0].fit(cue, changes))
  gloss = Gloss { word, forms: ranked, likeliest }

  all_forms = language.dictionary.forms
  form = if reader.to_learn(gloss) is some(spelling) { all_forms.number_of(spelling) } else { none }
  lesson = u32(form else (all_forms.count() + @all.size))
  @all.push(Judged { standing: reader.standing(gloss), lesson, gloss })
  u32(@all.size - 1)
}
