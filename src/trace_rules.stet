// What `Tracer.read` has to find. Only claims use this.
part of tracer

// Says whether the uses are the story's words in order, each rightly traced, and any that's left
// out can't be new to the reader.
pub spec fn Tracer.has_read(self, story: [u8], study: Study) -> Bool {
  uses = @uses()
  (every use in uses {
    starts_word(story, use.start) and use.is_right(@scan, story, study, @glosses)
  })
    and is_in_order(uses)
    and every start in 0..story.size {
      if starts_word(story, start) {
        can_skip(@scan, story, start, study) or any use in uses { use.start == start }
      }
    }
}

pub spec fn is_in_order(uses: [Use]) -> Bool {
  every later in 0..uses.size {
    every earlier in 0..later { uses[earlier].start < uses[later].start }
  }
}

// Says whether the use tells the truth about `word`, when it comes after `before`.
pub spec fn Use.is_for(self, word: Str, before: Text?, study: Study, glosses: Glosses) -> Bool {
  (language, reader) = (study.language, study.reader)
  if not is_key_of(@key, word, study, glosses) { return false }
  if @kind is not :traced {
    is_called = study.purpose is not :score
      and before is some(cue)
      and @kind is :changed
      and language.changes.get(@change) is some(change)
      and change.cues.has(cue)
    return is_kind_of(@kind, @form, @change, word, language)
      and @standing == plain_standing(@kind, knows_well(word, language, reader), is_called)
      and is_cue(@cue, before, language, is_called)
  }

  glosses.all.get(@gloss) is some(gloss)
    and not gloss.is_clipped
    and @has_gloss(gloss, word, before, study)
    and is_cue(@cue, before, language, any way in gloss.ways {
      is_called_for(way, before, language.changes)
    })
}

// The same for a word that may be clipped. No word before counts, and its cue is an apostrophe.
pub spec fn Use.is_for_clipped(self, word: Str, study: Study, glosses: Glosses) -> Bool {
  is_key_of(@key, word, study, glosses)
    and @kind is :traced
    and glosses.all.get(@gloss) is some(gloss)
    and gloss.is_clipped
    and @has_gloss(gloss, word, none, study)
    and study.language.cues.is_spelled(@cue, "'")
}

// The same for a word whose apostrophe belongs to the word before, which is always its cue. It has
// the bare word's gloss.
pub spec fn Use.is_for_joined(
  self,
  word: Str,
  before: Text?,
  study: Study,
  glosses: Glosses,
) -> Bool {
  is_key_of(@key, word, study, glosses)
    and @kind is :traced
    and glosses.all.get(@gloss) is some(gloss)
    and is_clipped_form(word.bytes, gloss.word.bytes)
    and not gloss.is_clipped
    and @has_gloss(gloss, gloss.word, before, study)
    and is_cue(@cue, before, study.language, counts: true)
}

// The standing of a word with one way or none. `is_known` says that the reader knows its way, and
// `is_called` that the word before calls for its change.
spec fn plain_standing(kind: Kind, is_known: Bool, is_called: Bool) -> Standing {
  if kind is :formless { return :untraced }
  if not is_known { return :new }

  if kind is :as_printed or is_called { :known } else { :probably_known }
}

spec fn Use.has_gloss(self, gloss: Gloss, word: Str, before: Text?, study: Study) -> Bool {
  (language, reader) = (study.language, study.reader)
  gloss.word == word
    and gloss.is_complete(language.dictionary, language.changes, language.endings)
    and gloss.is_ranked(before, language.changes, language.endings)
    and any verdict: Verdict {
      verdict.is_for(gloss, language, reader) and verdict.standing == @standing
    }
}

// Each word has one key, which is its spelling if the lexicon could have it.
pub spec fn is_key_of(key: Key, word: Str, study: Study, glosses: Glosses) -> Bool {
  if study.lexicon.is_complete and word.size <= keys.longest {
    key.spells(word.bytes)
  } else {
    key.high == u64.max_value() and glosses.numbered_words.all.get(Int(key.low)) == word.bytes
  }
}

// Says whether `cue` is the word before if that counts, and `no_cue` if it doesn't.
spec fn is_cue(cue: CueId, before: Text?, language: Language, counts: Bool) -> Bool {
  if counts { before is some(word) and language.cues.is_spelled(cue, word) } else { cue == no_cue }
}

// Says whether `word` is the spelling of the story's word at `start`. Each word of a story has such
// a spelling only if the scan and `letters.spelling` agree, and that's left to words.tests.
pub spec fn reads_as(scan: Scan, story: [u8], start: Int, word: Str) -> Bool {
  opaque

  (first, end, folded) =
    (scan.first_of(story, start), scan.end_of(start), word_at(scan.folded, start))
  0 <= first <= end <= story.size
    and is_spelling_of(word, story[first..end])
    and may_print(story, start, word.bytes)
    and if keys.is_spelled(folded) { folded == word.bytes }
}

spec fn is_spelling_of(word: Str, printed: [u8]) -> Bool {
  opaque

  word != ""
    and not word.has(0)
    and any text: Text { text.bytes == printed and letters.spelling(text) == word }
}

// Says whether `before` is the word that can affect the one at `start`, or none if there's none.
pub spec fn comes_after(scan: Scan, story: [u8], start: Int, before: Text?) -> Bool {
  opaque

  if before is some(word) {
    any at in 0..start {
      is_just_before(scan, story, at, start) and reads_as(scan, story, at, word)
    }
  } else {
    every at in 0..start { not is_just_before(scan, story, at, start) }
  }
}

spec fn is_just_before(scan: Scan, story: [u8], at: Int, start: Int) -> Bool {
  (end, first) = (scan.end_of(at), scan.first_of(story, start))
  is_start(scan.blocks, at)
    and (every between in at + 1..start { not is_start(scan.blocks, between) })
    and 0 <= end <= first <= story.size <= 1 << 48
    and cue_crosses(story[end..first])
}

// Says whether `word`, at `start`, comes straight after an apostrophe and is a form with it.
pub spec fn may_be_clipped(story: [u8], start: Int, word: Str, study: Study) -> Bool {
  is_after_apostrophe(story, start) and has_clipped_form(word, study.language.dictionary)
}

// Says whether `word`, at `start`, is joined to f or d, and only has ways without its apostrophe.
pub spec fn is_joined(story: [u8], start: Int, word: Str, before: Text?, study: Study) -> Bool {
  is_inner_apostrophe(story, start)
    and (before == some("f") or before == some("d"))
    and not has_ways(word, study.language)
    and any bare: Text {
      is_clipped_form(word.bytes, bare.bytes) and has_ways(bare, study.language)
    }
}

spec fn has_ways(word: Str, language: Language) -> Bool {
  any way: Way {
    is_way_of(way, word, language.dictionary, language.changes, language.endings)
  }
}

pub spec fn Use.is_right(self, scan: Scan, story: [u8], study: Study, glosses: Glosses) -> Bool {
  opaque

  every word: Text {
    every before: Text? {
      if reads_as(scan, story, @start, word) and comes_after(scan, story, @start, before) {
        if may_be_clipped(story, @start, word, study) {
          @is_for_clipped(word, study, glosses)
        } else if is_joined(story, @start, word, before, study) {
          @is_for_joined(word, before, study, glosses)
        } else {
          @is_for(word, before, study, glosses)
        }
      }
    }
  }
}

// Says whether the word at `start` may be left out, because the reader knows every way to get it.
// For a glossary, it also has to be a form as it stands, so that no change comes first uncalled.
pub spec fn can_skip(scan: Scan, story: [u8], start: Int, study: Study) -> Bool {
  opaque

  study.purpose is not :full_glossary and every word: Text {
    if reads_as(scan, story, start, word) {
      knows_well(word, study.language, study.reader)
        and knows_clipped(word, study.language, study.reader)
        and (study.purpose is :score or study.language.dictionary.forms.all.has(word.bytes))
    }
  }
}

// A word is never left out of a glossary, or put under "Known", if its first way needs a change
// that the word before doesn't call for. `gloss` has its ways in order, or those of the bare word
// if it's joined.
pub proof fn lists_doubtful_word(
  tracer: Tracer,
  story: [u8],
  study: Study,
  start: Int,
  word: Text,
  before: Text?,
  gloss: Gloss,
) {
  require tracer.has_read(story, study), study.purpose is not :score
  require 0 <= start < story.size, starts_word(story, start)
  require reads_as(tracer.scan, story, start, word), comes_after(tracer.scan, story, start, before)
  require not may_be_clipped(story, start, word, study), not gloss.is_clipped
  require if is_joined(story, start, word, before, study) {
    is_clipped_form(word.bytes, gloss.word.bytes)
  } else {
    word == gloss.word
  }

  require gloss.is_complete(
    study.language.dictionary, study.language.changes, study.language.endings,
  )
  require gloss.is_ranked(before, study.language.changes, study.language.endings)
  require gloss.ways.first() is some(way)
    and way.change is not none
    and not is_called_for(way, before, study.language.changes)
  claim any use in tracer.uses() { use.start == start and use.standing != :known }

  language = study.language
  as_printed = Way { form: gloss.word, change: none }
  prove not gloss.ways.has(as_printed)
  prove not can_skip(tracer.scan, story, start, study)
  prove every use in tracer.uses() {
    if use.start == start { use.standing != :known }
  } by {
    prove use.is_for(word, before, study, tracer.glosses)
      or use.is_for_joined(word, before, study, tracer.glosses)
    prove gloss.ways.has(gloss.ways[0])
    if use.kind is :traced {
      own = tracer.glosses.all[use.gloss]
      prove own.word == gloss.word
      prove own.ways.has(gloss.ways[0])
      prove gloss.ways.has(own.ways[0])
      prove own.is_doubtful
    }
  }
}
