// Traces back the words that the lexicon can't answer for, and remembers the answers.
import ./cues { CueId }
import ./ending_index { is_first_named }
import ./keys { Key }
import ./language { Language }
import ./reader { Reader, Standing }
import ./spellings { Spellings }
import ./ways { Gloss, Way }

// A position in `Glosses.all`.
pub type GlossId = u32

// What each use of a gloss needs, apart from it so that it's seldom far from the processor.
//
// `new_form` and `new_ending` are what the reader has to learn for it, if anything: a form, as a
// FormId, and a name of endings, as the position of the first ending that has it. `changes` has bit
// `at % 64` for the change at each position that one of the ways has.
pub data Verdict { standing: Standing, new_form: u32?, new_ending: u32?, changes: u64 }

// Pass the same language and reader to every call.
pub type Glosses {
  pub readonly all: List<Gloss> = [],
  pub readonly verdicts: List<Verdict> = [],
  by_serial: List<GlossId?> = [],
  by_likeness_and_word: Map<(CueId, GlossId), GlossId> = Map(),
  clipped_by_word: Map<GlossId, GlossId?> = Map(),
  pub readonly numbered_words: Spellings,
}

// Says whether the verdict is the gloss's.
pub spec fn Verdict.is_for(self, gloss: Gloss, language: Language, reader: Reader) -> Bool {
  opaque

  (forms, endings) = (language.dictionary.forms.all, language.endings)
  to_learn = reader.to_learn(gloss, endings)
  @standing == reader.standing(gloss, endings)
    and (every way in gloss.ways {
      if way.change is some(at) { has_bit(@changes, at % 64) }
    })
    and (if to_learn is some(way) and not reader.known.has(way.form) {
      @new_form is some(id) and id < forms.size and forms[id] == way.form.bytes
    } else {
      @new_form is none
    })
    and if to_learn is some(way) and reader.lacks_ending(way, endings) {
      @new_ending is some(first)
        and way.ending is some(at)
        and is_first_named(endings, first, endings[at].name)
    } else {
      @new_ending is none
    }
}

// Says whether this is the gloss that the bare `word` should have when it follows `before`.
pub spec fn Glosses.has(self, id: GlossId, word: Str, before: Text?, language: Language) -> Bool {
  id < @all.size
    and @all[id].word == word
    and not @all[id].is_clipped
    and @all[id].is_ranked(before, language.changes, language.endings)
}

// Says whether this is the gloss that its word should have with nothing before it.
pub spec fn Glosses.is_alone(self, id: GlossId, language: Language) -> Bool {
  id < @all.size
    and not @all[id].is_clipped
    and @all[id].is_ranked(none, language.changes, language.endings)
}

// Says whether `id` is the word's gloss after an apostrophe, and is none just when the word has no
// clipped form.
pub spec fn Glosses.clips(self, id: GlossId?, word: Str, language: Language) -> Bool {
  clipped = id else return not ways.has_clipped_form(word, language.dictionary)
  ways.has_clipped_form(word, language.dictionary)
    and @all.get(clipped) is some(gloss)
    and gloss.word == word
    and gloss.is_clipped
    and gloss.is_ranked(none, language.changes, language.endings)
}

// Says whether all that's remembered is right for this language and reader.
pub spec fn Glosses.is_for(self, language: Language, reader: Reader) -> Bool {
  @verdicts.size == @all.size
    and (every id, gloss in @all {
      gloss.is_complete(language.dictionary, language.changes, language.endings)
        and @verdicts[id].is_for(gloss, language, reader)
    })
    and (every found in @by_serial {
      if found is some(id) { @is_alone(id, language) }
    })
    and (every alone, id in @clipped_by_word {
      alone < @all.size and @clips(id, @all[alone].word, language)
    })
    and every (cue, alone), id in @by_likeness_and_word {
      alone < @all.size and @follows(id, alone, cue, language)
    }
}

// Says whether `id` is the gloss for `alone`'s word after the cue, and is `alone` itself just when
// the cue calls for none of its changes.
pub spec fn Glosses.follows(
  self,
  id: GlossId,
  alone: GlossId,
  cue: CueId,
  language: Language,
) -> Bool {
  require alone < @all.size

  cue < language.cues.count()
    and @has(id, @all[alone].word, language.cues.spelling(cue), language)
    and (id != alone)
      == any way in @all[alone].ways { way.change is some(at) and language.cues.lists(cue, at) }
}

// The same as `is_alone`, for the word that the key stands for.
pub spec fn Glosses.is_alone_for(self, id: GlossId, key: Key, language: Language) -> Bool {
  @is_alone(id, language)
    and (key.high != u64.max_value() or @names(key, @all[id].word))
    and every word: Text {
      if @names(key, word) { @all[id].word == word }
    }
}

// The word that `alone` was given with this serial number, if there's been one.
pub spec fn Glosses.word_of(self, serial: Int) -> Text? {
  id = try try @by_serial.get(serial)
  (try @all.get(id)).word
}

// Says whether the key stands for this word.
pub spec fn Glosses.names(self, key: Key, word: Str) -> Bool {
  key.spells(word.bytes)
    or (key.high == u64.max_value() and @numbered_words.all.get(Int(key.low)) == word.bytes)
}

pub fn Glosses.new() -> Glosses {
  claim every language: Language {
    every reader: Reader { result.is_for(language, reader) }
  }

  claim every serial: Size { result.word_of(serial) is none }

  Glosses { numbered_words: Spellings() }
}

// Returns a number for `Key.numbered`, for a spelling of any length.
pub fn Glosses.number(edit self, word: Str) -> Size {
  claim @numbered_words.all.get(result) == word.bytes
    and (old @numbered_words.all).is_prefix_of(@numbered_words.all)

  @numbered_words.add(word)
}

pub fn Glosses.spelling_of(self, key: Key) -> Text {
  claim every word: Text {
    if @names(key, word) { result == word }
  }

  if key.number() is some(number) { @numbered_words.at(number) } else { key.spelling() }
}

// Returns the word's gloss when it has no cue. `serial` is a small number that only this word has.
pub inline fn Glosses.alone(
  edit self,
  serial: Size,
  key: Key,
  language: Language,
  reader: Reader,
) -> GlossId {
  claim (old @all).is_prefix_of(@all)
  claim if (old self).is_for(language, reader) {
    @is_for(language, reader)
      and @is_alone(result, language)
      and @word_of(serial) == @all[result].word
      and (every other: Size {
        other == serial or @word_of(other) == (old self).word_of(other)
      })
      and if (old self).word_of(serial) is some(word) {
        @all[result].word == word
      } else {
        every word: Text {
          if @names(key, word) { @all[result].word == word }
        }
      }
  }

  @by_serial.grow_to(serial + 1, none)
  if @by_serial[serial] is some(id) { return id }

  id = @trace_back(key, language, reader)
  @by_serial[serial] = id
  id
}

fn Glosses.trace_back(edit self, key: Key, language: Language, reader: Reader) -> GlossId {
  claim (old @all).is_prefix_of(@all) and @is_alone_for(result, key, language)
  claim if (old self).is_for(language, reader) { @is_for(language, reader) }

  word = @spelling_of(key)
  found = ways.trace_back(
    word, language.dictionary, language.changes, language.endings, language.ending_index,
  )
  @add(Gloss.of(word, found, none, language.changes, language.endings), language, reader)
}

// Returns the gloss for `word` when it follows `cue`. That's `word` itself if the cue calls for
// none of its changes. Cues that are alike share a gloss.
pub inline fn Glosses.after(
  edit self,
  cue: CueId,
  word: GlossId,
  language: Language,
  reader: Reader,
) -> GlossId {
  claim (old @all).is_prefix_of(@all)
  claim if (old self).is_for(language, reader) and (old self).is_alone(word, language) {
    @is_for(language, reader) and @follows(result, word, cue, language)
  }

  spec was_right = @is_for(language, reader) and @is_alone(word, language)
  if not language.cues.may_call_for(cue, @verdicts[word].changes) { return word }

  likeness = language.cues.likeness(cue)
  if @by_likeness_and_word.get((likeness, word)) is some(id) { return id }

  var id = word
  if @all[word].ways.any(way => way.change is some(at) and language.cues.calls_for(cue, at)) {
    alone = @all[word]
    prove if alone.is_ranked(none, language.changes, language.endings) {
      ways.has_ties_in_order(alone.ways, language.endings)
    }

    gloss = Gloss.of(
      alone.word,
      alone.ways,
      language.cues.spelling(likeness),
      language.changes,
      language.endings,
    )
    prove every way: Way { gloss.ways.has(way) == alone.ways.has(way) }
    id = @add(gloss, language, reader)
  }

  proof if was_right {
    prove @is_for(language, reader)
    prove (id != word)
      == any way in @all[word].ways { way.change is some(at) and language.cues.lists(cue, at) }

    // The gloss was ranked after the likeness, or else after no word, and the cue is no different.
    ranked_after: Text? = if id == word { none } else { language.cues.spelling(likeness) }
    ranks_alike(@all[id], ranked_after, cue, language)
    ranks_alike(@all[id], ranked_after, likeness, language)
  }

  @by_likeness_and_word[(likeness, word)] = id
  id
}

proof fn ranks_alike(gloss: Gloss, before: Text?, cue: CueId, language: Language) {
  require cue < language.cues.count(), gloss.is_ranked(before, language.changes, language.endings)
  require every way in gloss.ways {
    ways.is_called_for(way, before, language.changes)
      == (way.change is some(at) and language.cues.lists(cue, at))
  }

  claim gloss.is_ranked(language.cues.spelling(cue), language.changes, language.endings)
}

// Returns the gloss for `word` when it comes straight after an apostrophe, or none if it has no
// clipped form.
pub fn Glosses.clipped(edit self, word: GlossId, language: Language, reader: Reader) -> GlossId? {
  claim (old @all).is_prefix_of(@all)
  claim if (old self).is_for(language, reader) and (old self).is_alone(word, language) {
    @is_for(language, reader) and @clips(result, @all[word].word, language)
  }

  if @clipped_by_word.get(word) is some(id) { return id }

  var id: GlossId? = none
  if @all[word].clipped(language.dictionary, language.changes, language.endings) is some(gloss) {
    id = @add(gloss, language, reader)
  }

  @clipped_by_word[word] = id
  id
}

fn Glosses.add(edit self, take gloss: Gloss, language: Language, reader: Reader) -> GlossId {
  claim result == old @all.size and @all.size == result + 1 and (old @all).is_prefix_of(@all)
  claim @all[result] == gloss
  claim if (old self).is_for(language, reader)
      and gloss.is_complete(language.dictionary, language.changes, language.endings) {
    @is_for(language, reader)
  }

  @verdicts.push(Verdict.of(gloss, language, reader))
  @all.push(gloss)
  u32(@all.size - 1)
}

fn Verdict.of(gloss: Gloss, language: Language, reader: Reader) -> Verdict {
  claim if gloss.is_complete(language.dictionary, language.changes, language.endings) {
    result.is_for(gloss, language, reader)
  }

  endings = language.endings
  var new_form: u32? = none, new_ending: u32? = none
  if reader.to_learn(gloss, endings) is some(way) {
    if not reader.known.has(way.form) {
      new_form = u32(language.dictionary.forms.number_of(way.form) else panic("a way has a form"))
    }

    if reader.new_ending(way, endings) is some(name) {
      new_ending = u32(language.ending_index.first_named(name) else panic("an ending has the name"))
    }
  }

  var made: u64 = 0
  for index, way in gloss.ways {
    invariant every earlier in gloss.ways[..index] {
      if earlier.change is some(at) { has_bit(made, at % 64) }
    }

    if way.change is some(at) { made |= u64(1) << (at % 64) }
  }

  Verdict { standing: reader.standing(gloss, endings), new_form, new_ending, changes: made }
}
