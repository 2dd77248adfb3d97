// Finishes the uses that depend on what comes before the word, or that have to be traced back.
part of tracer

// Says whether the lookup may not be the whole answer.
inline fn Use.is_unsettled(self, scan: Scan, purpose: Purpose) -> Bool {
  purpose.needs_cue(@kind) | @may_be_joined(scan)
}

inline fn Use.may_be_joined(self, scan: Scan) -> Bool {
  (@standing == :untraced) & scan.begins_with_apostrophe(@start)
}

// Chooses the unsettled uses, and returns how many there are.
inline fn Batch.choose_unsettled(edit self, found: [Use], scan: Scan, purpose: Purpose) -> Size {
  require found.size <= batch_size
  claim result <= found.size and are_unsettled(found, @chosen[..result], scan, purpose)

  var unsettled: Size = 0
  for at, use in found {
    @chosen[unsettled] = u8(at)
    unsettled += Int(use.is_unsettled(scan, purpose))
  }

  unsettled
}

// The batch's uses are the `kept` that follow `count`, and `unsettled` has positions among those.
inline fn Tracer.settle_all(edit self, unsettled: [u8], kept: Size, story: [u8], study: Study) {
  proved require @scan.is_of(story, study.language.openings), @count + kept <= @found.size
  proved require every at in @count..@count + kept { is_start(@scan.blocks, @found[at].start) }
  proved require are_unsettled(@found[@count..@count + kept], unsettled, @scan, study.purpose)
  claim has_same_starts(@found, old @found)
  claim if (old self).is_for(study)
      and are_right(old @found, @count, @scan, story, study, old @glosses)
      and every at in @count..@count + kept {
        (old @found)[at].is_looked_up(@scan, story, study, old @glosses)
      } {
    @is_for(study) and are_right(@found, @count + kept, @scan, story, study, @glosses)
  }

  spec was_right = @is_for(study)
    and are_right(@found, @count, @scan, story, study, @glosses)
    and every at in @count..@count + kept { @found[at].is_looked_up(@scan, story, study, @glosses) }
  prove every at in @count..@count + kept {
    if was_right and not is_chosen(unsettled, at - @count) {
      @found[at].is_right(@scan, story, study, @glosses)
    }
  } by {
    needs_no_cue(@scan, story, study, @glosses, @found[at])
    is_not_joined(@scan, story, study, @glosses, @found[at])
  }

  for index, at in unsettled {
    invariant every each in index..unsettled.size {
      @found[@count + unsettled[each]] == (old @found)[@count + unsettled[each]]
    }

    invariant if was_right {
      @is_for(study)
        and (every each in index..unsettled.size {
          @found[@count + unsettled[each]].is_looked_up(@scan, story, study, @glosses)
        })
        and every each in 0..@count + kept {
          is_chosen(unsettled[index..], each - @count)
            or @found[each].is_right(@scan, story, study, @glosses)
        }
    }

    spec before = @glosses
    use = @found[@count + at]
    settled = @settle(use, story, study)
    @found[@count + at] = settled
    proof stays_right(before, @glosses, @scan, story, study)
  }
}

// Passes the use to the function for its kind of word.
simd fn Tracer.settle(edit self, use: Use, story: [u8], study: Study) -> Use {
  proved require @scan.is_of(story, study.language.openings), is_start(@scan.blocks, use.start)
  proved require use.is_unsettled(@scan, study.purpose)
  claim result.start == use.start and extends(@glosses, old @glosses)
  claim if (old self).is_for(study) and use.is_looked_up(@scan, story, study, old @glosses) {
    @is_for(study) and result.is_right(@scan, story, study, @glosses)
  }

  spec earlier = @glosses
  spec was_right = @is_for(study) and use.is_looked_up(@scan, story, study, @glosses)
  proof if was_right and not study.purpose.needs_cue(use.kind) {
    needs_no_cue(@scan, story, study, @glosses, use)
  }

  settled = match use.kind {
    :changed => return @settle_changed(use, story, study)
    :formless | :as_printed => use
    :traced => {
      alone = gloss_alone(edit @glosses, use.key, study)
      proof stays_right(earlier, @glosses, @scan, story, study)
      @settle_clipped(use, alone, story, study) else @settle_bare(use, alone, story, study)
    }
  }

  prove if was_right {
    @is_for(study) and settled.is_traced(@scan, story, study, @glosses)
  }

  proof words.finds_whole_word(@scan, story, study.language.openings, use.start)

  // This comes last, since a word is only joined if it has turned out to have no ways of its own.
  if settled.may_be_joined(@scan) { return @settle_joined(settled, story, study) }

  proof if was_right { is_not_joined(@scan, story, study, @glosses, settled) }
  settled
}

// If the word before calls for this word's one change, that's its cue, and "Probably known" becomes
// "Known".
inline fn Tracer.settle_changed(edit self, use: Use, story: [u8], study: Study) -> Use {
  proved require @scan.is_of(story, study.language.openings)
  proved require use.kind is :changed, use.is_unsettled(@scan, study.purpose)
  claim result.start == use.start and extends(@glosses, old @glosses)
  claim if (old self).is_for(study) and use.is_looked_up(@scan, story, study, old @glosses) {
    @is_for(study) and result.is_right(@scan, story, study, @glosses)
  }

  spec was_right = @is_for(study) and use.is_looked_up(@scan, story, study, @glosses)
  cue = @cue_for_change(use.start, story, study)
  is_called = study.language.cues.calls_for(cue, use.change)
  is_known = is_called & (use.standing == :probably_known)
  settled = Use {
    ..use,
    cue: cue * u32(Int(is_called)),
    standing: if is_known { :known } else { use.standing },
  }

  proof if was_right {
    settles_changed(@scan, story, study, @glosses, use, cue, settled)
  }

  settled
}

// Returns none unless the word comes straight after an apostrophe and has a clipped form. `alone`
// is its gloss with no word before.
inline fn Tracer.settle_clipped(
  edit self,
  use: Use,
  alone: GlossId,
  story: [u8],
  study: Study,
) -> Use? {
  claim extends(@glosses, old @glosses)
    and if result is some(settled) { settled.start == use.start }
  claim if (old self).is_for(study) and use.has_alone(alone, @scan, story, study, old @glosses) {
    @is_for(study)
      and if result is some(settled) {
        settled.is_traced(@scan, story, study, @glosses)
      } else {
        use.has_alone(alone, @scan, story, study, @glosses)
          and not may_be_clipped(story, use.start, @glosses.all[alone].word, study)
      }
  }

  if not follows_apostrophe(story, use.start) { return none }

  spec was_right = @is_for(study) and use.has_alone(alone, @scan, story, study, @glosses)
  clipped = @glosses.clipped(alone, study.language, study.reader)
  settled = use.with_gloss(try clipped, apostrophe, @glosses)
  proof if was_right {
    settles_clipped(@scan, story, study, @glosses, use, alone, settled)
  }

  settled
}

// Ranks the ways of a word that isn't clipped by the word before.
inline fn Tracer.settle_bare(
  edit self,
  use: Use,
  alone: GlossId,
  story: [u8],
  study: Study,
) -> Use {
  proved require @scan.is_of(story, study.language.openings)
  claim result.start == use.start and extends(@glosses, old @glosses)
  claim if (old self).is_for(study)
      and use.has_alone(alone, @scan, story, study, old @glosses)
      and not may_be_clipped(story, use.start, (old @glosses).all[alone].word, study) {
    @is_for(study) and result.is_traced(@scan, story, study, @glosses)
  }

  spec was_right = @is_for(study)
    and use.has_alone(alone, @scan, story, study, @glosses)
    and not may_be_clipped(story, use.start, @glosses.all[alone].word, study)
  cue = @cue_for_change(use.start, story, study)
  gloss = @glosses.after(cue, alone, study.language, study.reader)
  settled = use.with_gloss(gloss, if gloss == alone { no_cue } else { cue }, @glosses)
  proof if was_right {
    settles_bare(@scan, story, study, @glosses, use, cue, alone, settled)
  }

  settled
}

// Gives a word such as 'afal the ways of afal, if it has any and the word before is f or d.
fn Tracer.settle_joined(edit self, use: Use, story: [u8], study: Study) -> Use {
  proved require @scan.is_of(story, study.language.openings)
  proved require use.standing is :untraced, is_inner_apostrophe(story, use.start)
  claim result.start == use.start and extends(@glosses, old @glosses)
  claim if (old self).is_for(study) and use.is_traced(@scan, story, study, old @glosses) {
    @is_for(study) and result.is_right(@scan, story, study, @glosses)
  }

  spec earlier = @glosses
  spec was_right = @is_for(study) and use.is_traced(@scan, story, study, @glosses)
  cue = @cue_before(use.start, story, study)
  if not is_elided(study.language.cues.spelling(cue)) {
    proof if was_right {
      stays_right(earlier, @glosses, @scan, story, study)
      follows_other_word(@scan, story, study, @glosses, use, cue)
    }

    return use
  }

  word = @glosses.spelling_of(use.key)
  bare = word.strip_prefix("'") else panic("the word begins with an apostrophe")
  bare_key = Key.numbered(@glosses.number(bare))
  prove is_clipped_form(word.bytes, bare.bytes)
  prove if was_right { @is_for(study) }
  alone = gloss_alone(edit @glosses, bare_key, study)
  gloss = @glosses.after(cue, alone, study.language, study.reader)
  joined = use.with_gloss(gloss, cue, @glosses)
  settled = if joined.standing is :untraced { use } else { joined }
  proof if was_right {
    stays_right(earlier, @glosses, @scan, story, study)
    prove @glosses.names(bare_key, bare)
    prove @glosses.all[alone].word == bare
    prove every each: Text {
      every before: Text? {
        if reads_as(@scan, story, use.start, each)
            and comes_after(@scan, story, use.start, before) {
          each == word
        }
      }
    } by {
      prove is_key_of(use.key, each, study, earlier)
    }

    settles_joined(@scan, story, study, @glosses, use, cue, alone, gloss, settled)
  }

  settled
}

inline fn Use.with_gloss(self, gloss: GlossId, cue: CueId, glosses: Glosses) -> Use {
  Use { ..self, kind: :traced, standing: glosses.verdicts[gloss].standing, gloss, cue }
}

// Returns a :traced word's gloss with no word before.
inline fn gloss_alone(edit glosses: Glosses, key: Key, study: Study) -> GlossId {
  claim extends(glosses, old glosses)
  claim if (old glosses).is_for(study.language, study.reader)
      and has_serials(old glosses, study)
      and has_serial(key, :traced, study, old glosses) {
    glosses.is_for(study.language, study.reader)
      and has_serials(glosses, study)
      and glosses.is_alone_for(result, key, study.language)
  }

  prove if key.high == u64.max_value() and key.low < glosses.numbered_words.all.size {
    word: Text = glosses.numbered_words.at(Int(key.low))
    glosses.names(key, word)
  }

  glosses.alone(study.lexicon.serial_of(key), key, study.language, study.reader)
}
