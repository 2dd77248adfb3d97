// The stages that a use goes through: it's keyed, then looked up, and then traced. That makes it
// right, unless it's joined to f or d.
part of tracer

spec fn is_key_at(key: Key, folded: [u8], start: Int) -> Bool {
  opaque

  key.holds(word_at(folded, start).first_items(16))
}

spec fn Use.is_keyed(self, scan: Scan) -> Bool {
  is_start(scan.blocks, @start) and is_key_at(@key, scan.folded, @start)
}

// Says whether the lexicon has this lookup for the word, or else can't have the word.
spec fn is_lookup_of(key: Key, lookup: Lookup, word: Str, study: Study, glosses: Glosses) -> Bool {
  is_key_of(key, word, study, glosses)
    and if study.lexicon.is_complete and word.size <= keys.longest {
      lookup == study.lexicon.lookup_of(key)
    } else {
      lookup.kind is :traced
    }
}

spec fn Use.is_looked_up(self, scan: Scan, story: [u8], study: Study, glosses: Glosses) -> Bool {
  opaque

  is_start(scan.blocks, @start) and has_serial(@key, @kind, study, glosses) and any lookup: Lookup {
    self == Use.of(@start, @key, lookup) and every word: Text {
      if reads_as(scan, story, @start, word) { is_lookup_of(@key, lookup, word, study, glosses) }
    }
  }
}

// Says whether the use is just what the lexicon's slot for its key makes of it.
spec fn Use.is_from(self, lexicon: Lexicon) -> Bool {
  lexicon.lookups.get(@key) is some(lookup) and self == Use.of(@start, @key, lookup)
}

// Says whether the use is of a :traced word, whose gloss with no word before is `alone`.
spec fn Use.has_alone(
  self,
  alone: GlossId,
  scan: Scan,
  story: [u8],
  study: Study,
  glosses: Glosses,
) -> Bool {
  @is_looked_up(scan, story, study, glosses)
    and @kind is :traced
    and glosses.is_alone_for(alone, @key, study.language)
}

spec fn Use.is_traced(self, scan: Scan, story: [u8], study: Study, glosses: Glosses) -> Bool {
  opaque

  every word: Text {
    every before: Text? {
      if reads_as(scan, story, @start, word) and comes_after(scan, story, @start, before) {
        if may_be_clipped(story, @start, word, study) {
          @is_for_clipped(word, study, glosses)
        } else {
          @is_for(word, before, study, glosses)
        }
      }
    }
  }
}

spec fn is_cue_of(cue: CueId, before: Text?, language: Language) -> Bool {
  if before is some(word) {
    language.cues.stands_for(cue, word)
      and ((cue == no_cue and not is_elided(word)) or language.cues.is_spelled(cue, word))
  } else {
    cue == no_cue
  }
}

spec fn Unusual.is_for(self, word: Str, study: Study, glosses: Glosses) -> Bool {
  is_lookup_of(@key, @lookup, word, study, glosses) and is_cue_of(@cue, word, study.language)
}

// Says whether a :traced word's key is one that has a serial number.
spec fn has_serial(key: Key, kind: Kind, study: Study, glosses: Glosses) -> Bool {
  kind is not :traced
    or if key.high == u64.max_value() {
      key.low < glosses.numbered_words.all.size
    } else {
      study.lexicon.lookup_of(key).kind is :traced
    }
}

// Says whether each serial number that has a gloss is that of the gloss's word.
spec fn has_serials(glosses: Glosses, study: Study) -> Bool {
  (count, numbered) = (study.lexicon.traced_count, glosses.numbered_words.all)
  every serial: Size {
    if glosses.word_of(serial) is some(found) {
      serial < count + numbered.size and every word: Text {
        if if serial < count {
          study.lexicon.traced_keys[serial].spells(word.bytes)
        } else {
          numbered[serial - count] == word.bytes
        } {
          found == word
        }
      }
    }
  }
}

spec fn remembers(glosses: Glosses, unusual_words: Map<List<u8>, Unusual>, study: Study) -> Bool {
  glosses.is_for(study.language, study.reader)
    and has_serials(glosses, study)
    and every printed, answer in unusual_words {
      has_serial(answer.key, answer.lookup.kind, study, glosses) and every word: Text {
        if is_spelling_of(word, printed) { answer.is_for(word, study, glosses) }
      }
    }
}

spec fn extends(now: Glosses, before: Glosses) -> Bool {
  before.all.is_prefix_of(now.all)
    and before.numbered_words.all.is_prefix_of(now.numbered_words.all)
}

spec fn changes_only(now: [Use], before: [Use], at: Int) -> Bool {
  0 <= at < now.size
    and now.size == before.size
    and now[at].start == before[at].start
    and every other in 0..now.size { other == at or now[other] == before[other] }
}

// A key that has no unspelled letter, and isn't cut short, is the word's spelling.
proof fn key_reads(scan: Scan, story: [u8], study: Study, start: Int, key: Key) {
  require scan.is_of(story, study.language.openings),
    story.size <= 1 << 48,
    is_start(scan.blocks, start)
  require is_key_at(key, scan.folded, start), key.is_spelling()
  claim key.spells(word_at(scan.folded, start)) and key != no_key
  claim every word: Text {
    if reads_as(scan, story, start, word) {
      key.spells(word.bytes) and word.size <= keys.longest and word != ""
    }
  }

  words.finds_whole_word(scan, story, study.language.openings, start)
}

proof fn key_is_not_empty(scan: Scan, story: [u8], study: Study, start: Int, key: Key) {
  require scan.is_of(story, study.language.openings),
    story.size <= 1 << 48,
    is_start(scan.blocks, start)
  require is_key_at(key, scan.folded, start)
  claim key != no_key

  words.finds_whole_word(scan, story, study.language.openings, start)
}

spec fn has_same_starts(now: [Use], before: [Use]) -> Bool {
  now.size == before.size and every at in 0..now.size { now[at].start == before[at].start }
}

// Says whether the first `count` uses are right.
spec fn are_right(
  uses: [Use],
  count: Int,
  scan: Scan,
  story: [u8],
  study: Study,
  glosses: Glosses,
) -> Bool {
  count <= uses.size and every at in 0..count { uses[at].is_right(scan, story, study, glosses) }
}

spec fn is_rising(starts: [Size]) -> Bool {
  every later in 0..starts.size {
    every earlier in 0..later { starts[earlier] < starts[later] }
  }
}

// Says whether the uses are at some of the starts, in order, and the other starts can be skipped.
spec fn picks(uses: [Use], starts: [Size], scan: Scan, story: [u8], study: Study) -> Bool {
  opaque

  is_in_order(uses) and (every use in uses { starts.has(use.start) }) and every start in starts {
    can_skip(scan, story, start, study) or any use in uses { use.start == start }
  }
}

proof fn picks_one(
  uses: [Use],
  use: Use,
  starts: [Size],
  at: Int,
  scan: Scan,
  story: [u8],
  study: Study,
) {
  require 0 <= at < starts.size,
    is_rising(starts),
    use.start == starts[at],
    picks(uses, starts[..at], scan, story, study)
  claim picks(uses + [use], starts[..at + 1], scan, story, study)
}

proof fn picks_more(
  earlier: [Use],
  added: [Use],
  all: [Use],
  starts: [Size],
  first: Int,
  scan: Scan,
  story: [u8],
  study: Study,
) {
  require 0 <= first < starts.size, is_rising(starts), all == earlier + added
  require picks(earlier, starts[..first], scan, story, study)
  require picks(added, starts[first..].first_items(batch_size), scan, story, study)
  claim picks(all, starts.first_items(first + batch_size), scan, story, study)
}

proof fn picks_same(
  before: [Use],
  now: [Use],
  starts: [Size],
  scan: Scan,
  story: [u8],
  study: Study,
) {
  require has_same_starts(now, before), picks(before, starts, scan, story, study)
  claim picks(now, starts, scan, story, study)
}

spec fn is_chosen(chosen: [u8], at: Int) -> Bool {
  any each in chosen { each == at }
}

spec fn are_positions(chosen: [u8], size: Int) -> Bool {
  (every at in chosen { at < size }) and every later in 0..chosen.size {
    every earlier in 0..later { chosen[earlier] < chosen[later] }
  }
}

// Says whether each use has its key, and has been looked up too unless it was missed.
spec fn are_checked(uses: [Use], missed: [u8], scan: Scan, study: Study) -> Bool {
  are_positions(missed, uses.size) and every at, use in uses {
    use.is_keyed(scan) and (is_chosen(missed, at) or use.is_from(study.lexicon))
  }
}

spec fn are_unsettled(uses: [Use], chosen: [u8], scan: Scan, purpose: Purpose) -> Bool {
  are_positions(chosen, uses.size)
    and (every use in uses { use.start < scan.folded.size })
    and (every at in chosen { uses[at].is_unsettled(scan, purpose) })
    and every at, use in uses { is_chosen(chosen, at) or not use.is_unsettled(scan, purpose) }
}

proof fn stays_right(before: Glosses, now: Glosses, scan: Scan, story: [u8], study: Study) {
  require extends(now, before)
  claim every use: Use {
    if use.is_looked_up(scan, story, study, before) { use.is_looked_up(scan, story, study, now) }
  }

  claim every use: Use {
    if use.is_traced(scan, story, study, before) { use.is_traced(scan, story, study, now) }
  }

  claim every use: Use {
    if use.is_right(scan, story, study, before) { use.is_right(scan, story, study, now) }
  }
}

proof fn found_in_lexicon(scan: Scan, story: [u8], study: Study, glosses: Glosses, use: Use) {
  require scan.is_of(story, study.language.openings), story.size <= 1 << 48, use.is_keyed(scan)
  require use.is_from(study.lexicon)
  claim use.is_looked_up(scan, story, study, glosses)

  key_reads(scan, story, study, use.start, use.key)
}

proof fn skips_known(scan: Scan, story: [u8], study: Study, start: Int, key: Key) {
  require scan.is_of(story, study.language.openings),
    story.size <= 1 << 48,
    is_start(scan.blocks, start)
  require is_key_at(key, scan.folded, start)
  require study.purpose.may_skip(study.lexicon.lookup_of(key).familiarity)
  claim can_skip(scan, story, start, study)

  key_reads(scan, story, study, start, key)
}

proof fn skips_sifted(scan: Scan, story: [u8], study: Study, start: Int) {
  require scan.is_of(story, study.language.openings),
    story.size <= 1 << 48,
    is_start(scan.blocks, start)
  require study.sieve.drops(scan.folded, start)
  claim can_skip(scan, story, start, study)

  words.finds_whole_word(scan, story, study.language.openings, start)
  prove every key: Key {
    if study.sieve.has(key) and key.holds(word_at(scan.folded, start)) {
      can_skip(scan, story, start, study)
    }
  } by {
    skips_known(scan, story, study, start, key)
  }
}

// Says whether `cue` is the word before, or else the mask says that this one can't have changed.
spec fn serves_as_cue(cue: CueId, scan: Scan, story: [u8], start: Int, language: Language) -> Bool {
  if not scan.is_flagged(start) { return cue == no_cue }

  every before: Text? {
    if comes_after(scan, story, start, before) { is_cue_of(cue, before, language) }
  }
}

proof fn flags_changed(scan: Scan, story: [u8], language: Language, start: Int, word: Text) {
  require scan.is_of(story, language.openings), story.size <= 1 << 48, is_start(scan.blocks, start)
  require reads_as(scan, story, start, word)
  claim every way: Way {
    if is_way_of(way, word, language.dictionary, language.changes, language.endings)
        and way.change is not none {
      scan.is_flagged(start)
    }
  } by {
    words.finds_whole_word(scan, story, language.openings, start)
    if way.ending is none {
      (form, change) = (way.form.bytes, language.changes[way.change else 0])
      prove word.bytes == change.to.bytes + form[change.from.size..]
      language.passes_changed_form(way.change else 0, form)
    } else {
      openings.full_passes(language.openings, word.bytes)
    }

    openings.flags_what_passes(language.openings, story, start, word.bytes)
  }
}

proof fn needs_no_cue(scan: Scan, story: [u8], study: Study, glosses: Glosses, use: Use) {
  require use.is_looked_up(scan, story, study, glosses), not study.purpose.needs_cue(use.kind)
  claim use.is_traced(scan, story, study, glosses)
}

proof fn settles_changed(
  scan: Scan,
  story: [u8],
  study: Study,
  glosses: Glosses,
  use: Use,
  cue: CueId,
  settled: Use,
) {
  require scan.is_of(story, study.language.openings), story.size <= 1 << 48
  require use.is_looked_up(scan, story, study, glosses),
    use.kind is :changed,
    study.purpose is not :score
  require serves_as_cue(cue, scan, story, use.start, study.language)
  require settled == Use { ..use, cue: settled.cue, standing: settled.standing }

  require if use.change < study.language.changes.size {
    is_called = study.language.cues.lists(cue, use.change)
    was = use.standing
    settled.cue == (if is_called { cue } else { no_cue })
      and settled.standing == if is_called and was is :probably_known { :known } else { was }
  }

  claim settled.is_traced(scan, story, study, glosses)

  prove every word: Text {
    every before: Text? {
      if reads_as(scan, story, use.start, word) and comes_after(scan, story, use.start, before) {
        settled.is_for(word, before, study, glosses)
          and not may_be_clipped(story, use.start, word, study)
      }
    }
  } by {
    prove is_kind_of(use.kind, use.form, use.change, word, study.language)
    flags_changed(scan, story, study.language, use.start, word)
  }
}

proof fn settles_bare(
  scan: Scan,
  story: [u8],
  study: Study,
  glosses: Glosses,
  use: Use,
  cue: CueId,
  alone: GlossId,
  settled: Use,
) {
  require scan.is_of(story, study.language.openings), story.size <= 1 << 48
  require use.is_looked_up(scan, story, study, glosses),
    serves_as_cue(cue, scan, story, use.start, study.language)
  require glosses.is_for(study.language, study.reader), alone < glosses.all.size
  require glosses.follows(settled.gloss, alone, cue, study.language)
  require every word: Text {
    if glosses.names(use.key, word) { glosses.all[alone].word == word }
  }

  require settled.start == use.start, settled.key == use.key, settled.kind is :traced
  require settled.standing == glosses.verdicts[settled.gloss].standing
  require settled.cue == if settled.gloss == alone { no_cue } else { cue }
  require not may_be_clipped(story, use.start, glosses.all[alone].word, study)
  claim settled.is_traced(scan, story, study, glosses)

  (language, gloss) = (study.language, glosses.all[settled.gloss])
  prove every word: Text {
    every before: Text? {
      if reads_as(scan, story, use.start, word) and comes_after(scan, story, use.start, before) {
        settled.is_for(word, before, study, glosses)
          and not may_be_clipped(story, use.start, word, study)
      }
    }
  } by {
    prove is_key_of(use.key, word, study, glosses) and gloss.word == word
    prove gloss.is_complete(language.dictionary, language.changes, language.endings)
    flags_changed(scan, story, language, use.start, word)
    prove every way in gloss.ways {
      is_called_for(way, before, language.changes)
        == (way.change is some(at) and language.cues.lists(cue, at))
    }

    prove every way in gloss.ways {
      is_called_for(way, before, language.changes)
        == is_called_for(way, language.cues.spelling(cue), language.changes)
    }

    prove gloss.is_ranked(before, language.changes, language.endings)
    prove every way: Way { gloss.ways.has(way) == glosses.all[alone].ways.has(way) }
    prove (settled.gloss != alone)
      == any way in gloss.ways { is_called_for(way, before, language.changes) }
    prove glosses.verdicts[settled.gloss].is_for(gloss, language, study.reader)
  }
}

proof fn settles_clipped(
  scan: Scan,
  story: [u8],
  study: Study,
  glosses: Glosses,
  use: Use,
  alone: GlossId,
  settled: Use,
) {
  require use.is_looked_up(scan, story, study, glosses), is_after_apostrophe(story, use.start)
  require glosses.is_for(study.language, study.reader), alone < glosses.all.size
  require glosses.clips(settled.gloss, glosses.all[alone].word, study.language)
  require every word: Text {
    if glosses.names(use.key, word) { glosses.all[alone].word == word }
  }

  require settled.start == use.start, settled.key == use.key, settled.kind is :traced
  require settled.standing == glosses.verdicts[settled.gloss].standing
  require settled.cue == apostrophe
  claim settled.is_traced(scan, story, study, glosses)
}

// A word that isn't clipped is :untraced just when it has no ways.
proof fn untraced_has_no_ways(use: Use, word: Text, before: Text?, study: Study, glosses: Glosses) {
  require use.is_for(word, before, study, glosses)
  claim (use.standing == :untraced) == not has_ways(word, study.language)

  if use.kind is :traced {
    gloss = glosses.all[use.gloss]
    prove gloss.ways.is_empty() or gloss.ways.has(gloss.ways[0])
  }
}

proof fn is_not_joined(scan: Scan, story: [u8], study: Study, glosses: Glosses, use: Use) {
  require use.is_traced(scan, story, study, glosses)
  require use.standing != :untraced or not is_inner_apostrophe(story, use.start)
  claim use.is_right(scan, story, study, glosses)

  prove every word: Text {
    every before: Text? {
      if use.is_for(word, before, study, glosses) {
        not is_joined(story, use.start, word, before, study)
      }
    }
  } by {
    untraced_has_no_ways(use, word, before, study, glosses)
  }
}

proof fn follows_other_word(
  scan: Scan,
  story: [u8],
  study: Study,
  glosses: Glosses,
  use: Use,
  cue: CueId,
) {
  require use.is_traced(scan, story, study, glosses)
  require every before: Text? {
    if comes_after(scan, story, use.start, before) { is_cue_of(cue, before, study.language) }
  }

  require not study.language.cues.is_spelled(cue, "f"), not study.language.cues.is_spelled(cue, "d")
  claim use.is_right(scan, story, study, glosses)
}

proof fn settles_joined(
  scan: Scan,
  story: [u8],
  study: Study,
  glosses: Glosses,
  use: Use,
  cue: CueId,
  alone: GlossId,
  id: GlossId,
  settled: Use,
) {
  require use.is_traced(scan, story, study, glosses), use.standing is :untraced
  require is_inner_apostrophe(story, use.start)
  require every before: Text? {
    if comes_after(scan, story, use.start, before) { is_cue_of(cue, before, study.language) }
  }

  require study.language.cues.is_spelled(cue, "f") or study.language.cues.is_spelled(cue, "d")
  require glosses.is_for(study.language, study.reader), alone < glosses.all.size
  require glosses.follows(id, alone, cue, study.language)
  require every word: Text {
    every before: Text? {
      if reads_as(scan, story, use.start, word) and comes_after(scan, story, use.start, before) {
        is_clipped_form(word.bytes, glosses.all[alone].word.bytes)
      }
    }
  }

  require settled
    == if glosses.verdicts[id].standing is :untraced {
      use
    } else {
      Use { ..use, kind: :traced, standing: glosses.verdicts[id].standing, cue, gloss: id }
    }

  claim settled.is_right(scan, story, study, glosses)

  (language, gloss) = (study.language, glosses.all[id])
  prove glosses.verdicts[id].is_for(gloss, language, study.reader)
  prove gloss.is_complete(language.dictionary, language.changes, language.endings)
  prove gloss.ways.is_empty() or gloss.ways.has(gloss.ways[0])
  prove (glosses.verdicts[id].standing == :untraced) == not has_ways(gloss.word, language)
  prove every word: Text {
    every before: Text? {
      if reads_as(scan, story, use.start, word) and comes_after(scan, story, use.start, before) {
        not may_be_clipped(story, use.start, word, study)
          and if is_joined(story, use.start, word, before, study) {
            settled.is_for_joined(word, before, study, glosses)
          } else {
            settled.is_for(word, before, study, glosses)
          }
      }
    }
  } by {
    clipped = Way { form: "'" + word, change: none }
    if may_be_clipped(story, use.start, word, study) {
      prove glosses.all[use.gloss].ways.has(clipped)
    }

    prove not may_be_clipped(story, use.start, word, study)
    untraced_has_no_ways(use, word, before, study, glosses)
    prove before == some(language.cues.spelling(cue))
    prove is_joined(story, use.start, word, before, study) == has_ways(gloss.word, language)
  }
}
