// Finishes the uses that depend on what comes before the word, or that have to be traced back.
part of tracer

// Chooses the words whose lookup isn't the whole answer, and returns how many there are.
inline fn Batch.choose_unsettled(edit self, found: [Use], purpose: Purpose) -> Size {
  require found.size <= batch_size
  claim result <= found.size and are_unsettled(found, @chosen[..result], purpose)

  var unsettled: Size = 0
  for at, use in found {
    @chosen[unsettled] = u8(at)
    unsettled += Int(purpose.needs_cue(use.kind))
  }

  unsettled
}

inline fn Tracer.settle_all(edit self, unsettled: [u8], kept: Size, story: [u8], study: Study) {
  proved require @scan.is_of(story, study.language.openings), @count + kept <= @found.size
  proved require are_unsettled(@found[@count..@count + kept], unsettled, study.purpose)
  claim has_same_starts(@found, old @found)
  claim if (old self).is_for(study)
      and are_traced(old @found, 0, @count, @scan, story, study, old @glosses)
      and every at in @count..@count + kept {
        (old @found)[at].is_looked_up(@scan, story, study, old @glosses)
      } {
    @is_for(study) and are_traced(@found, 0, @count + kept, @scan, story, study, @glosses)
  }

  spec was_right = @is_for(study)
    and are_traced(@found, 0, @count, @scan, story, study, @glosses)
    and every at in @count..@count + kept { @found[at].is_looked_up(@scan, story, study, @glosses) }
  prove every at in @count..@count + kept {
    if was_right and not is_chosen(unsettled, at - @count) {
      @found[at].is_traced(@scan, story, study, @glosses)
    }
  }

  for index, at in unsettled {
    invariant every each in index..unsettled.size {
      study.purpose.needs_cue(@found[@count + unsettled[each]].kind)
    }

    invariant if was_right {
      @is_for(study)
        and (every each in index..unsettled.size {
          @found[@count + unsettled[each]].is_looked_up(@scan, story, study, @glosses)
        })
        and every each in 0..@count + kept {
          is_chosen(unsettled[index..], each - @count)
            or @found[each].is_traced(@scan, story, study, @glosses)
        }
    }

    spec before = @glosses
    @settle(@count + at, story, study)
    proof stays_right(before, @glosses, @scan, story, study)
  }
}

// Tries again with each word that has no ways and begins with an apostrophe.
inline fn Tracer.trace_all_joined(edit self, story: [u8], study: Study) {
  proved require @scan.is_of(story, study.language.openings)
  proved require every at in 0..@count { is_start(@scan.blocks, @found[at].start) }
  claim has_same_starts(@found, old @found)
  claim if (old self).is_for(study)
      and are_traced(old @found, 0, @count, @scan, story, study, old @glosses) {
    @is_for(study) and every at in 0..@count { @found[at].is_right(@scan, story, study, @glosses) }
  }

  spec was_right = @is_for(study) and are_traced(@found, 0, @count, @scan, story, study, @glosses)
  for at in 0..@count {
    invariant has_same_starts(@found, old @found)
    invariant if was_right {
      @is_for(study)
        and are_traced(@found, at, @count, @scan, story, study, @glosses)
        and every done in 0..at { @found[done].is_right(@scan, story, study, @glosses) }
    }

    spec before = @glosses
    Use { start, standing, .. } = @found[at]
    proof words.finds_whole_word(@scan, story, study.language.openings, start)
    if (standing == :untraced) & @scan.begins_with_apostrophe(start) {
      @trace_joined(at, story, study)
      proof stays_right(before, @glosses, @scan, story, study)
    } else {
      proof if was_right { is_not_joined(@scan, story, study, @glosses, @found[at]) }
    }
  }
}

// Finds a word's cue, its standing after that, and its gloss if it's :traced.
simd fn Tracer.settle(edit self, at: Size, story: [u8], study: Study) {
  proved require @scan.is_of(story, study.language.openings)
  proved require at < @found.size, study.purpose.needs_cue(@found[at].kind)
  claim changes_only(@found, old @found, at) and extends(@glosses, old @glosses)
  claim if (old self).is_for(study)
      and (old @found)[at].is_looked_up(@scan, story, study, old @glosses) {
    @is_for(study) and @found[at].is_traced(@scan, story, study, @glosses)
  }

  spec use = @found[at]
  spec was_right = @is_for(study) and use.is_looked_up(@scan, story, study, @glosses)
  Use { start, key, kind, standing, .. } = @found[at]
  language = study.language
  cue = if @scan.may_have_changed(start) { @cue_before(start, story, study) } else { no_cue }
  prove if was_right {
    @is_for(study) and serves_as_cue(cue, @scan, story, start, language)
  }

  if kind is :changed(_, change) {
    is_called = language.cues.calls_for(cue, change)
    is_known = is_called & (standing == :probably_known)
    @found[at].cue = cue * u32(Int(is_called))
    @found[at].standing = if is_known { :known } else { standing }
    proof if was_right {
      settles_changed(@scan, story, study, @glosses, use, cue, @found[at])
    }

    return
  }

  (bare, alone) = find_gloss(edit @glosses, key, kind, cue, study)
  clipped = if follows_apostrophe(story, start) {
    @glosses.clipped(alone, language, study.reader)
  } else {
    none
  }

  gloss = clipped else bare
  verdict = @glosses.verdicts[gloss]
  @found[at] = Use {
    start,
    key,
    kind,
    standing: verdict.standing,
    new_form: verdict.new_form,
    cue: if clipped is not none { apostrophe } else if gloss == alone { no_cue } else { cue },
    gloss,
  }

  proof if was_right {
    if clipped is none {
      settles_traced(@scan, story, study, @glosses, use, cue, alone, @found[at])
    } else {
      settles_clipped(@scan, story, study, @glosses, use, alone, @found[at])
    }
  }
}

// Gives a word such as 'afal the ways of afal, if it has any and the word before is f or d.
fn Tracer.trace_joined(edit self, at: Size, story: [u8], study: Study) {
  proved require @scan.is_of(story, study.language.openings), at < @found.size
  proved require @found[at].standing is :untraced, is_inner_apostrophe(story, @found[at].start)
  claim changes_only(@found, old @found, at) and extends(@glosses, old @glosses)
  claim if (old self).is_for(study)
      and (old @found)[at].is_traced(@scan, story, study, old @glosses) {
    @is_for(study) and @found[at].is_right(@scan, story, study, @glosses)
  }

  spec (use, earlier) = (@found[at], @glosses)
  spec was_right = @is_for(study) and use.is_traced(@scan, story, study, @glosses)
  Use { start, key, .. } = @found[at]
  cue = @cue_before(start, story, study)
  if not is_elided(study.language.cues.spelling(cue)) {
    proof if was_right {
      stays_right(earlier, @glosses, @scan, story, study)
      follows_other_word(@scan, story, study, @glosses, use, cue)
    }

    return
  }

  word = @glosses.spelling_of(key)
  bare = word.strip_prefix("'") else panic("the word begins with an apostrophe")
  number = @glosses.number(bare)
  (bare_key, kind) = (Key.numbered(number), study.lexicon.numbered(number).kind)
  prove is_clipped_form(word.bytes, bare.bytes)
  prove if was_right { @is_for(study) }
  (gloss, alone) = find_gloss(edit @glosses, bare_key, kind, cue, study)
  verdict = @glosses.verdicts[gloss]
  if verdict.standing is not :untraced {
    @found[at] = Use {
      start,
      key,
      kind,
      standing: verdict.standing,
      new_form: verdict.new_form,
      cue,
      gloss,
    }
  }

  proof if was_right {
    stays_right(earlier, @glosses, @scan, story, study)
    prove @glosses.names(bare_key, bare)
    prove @glosses.all[alone].word == bare
    prove every each: Text {
      every before: Text? {
        if reads_as(@scan, story, start, each) and comes_after(@scan, story, start, before) {
          each == word
        }
      }
    } by {
      prove is_key_of(key, each, study, earlier)
    }

    settles_joined(@scan, story, study, @glosses, use, cue, alone, gloss, @found[at])
  }
}

// Returns a :traced word's gloss after the cue, and its gloss with no cue.
inline fn find_gloss(
  edit glosses: Glosses,
  key: Key,
  kind: Kind,
  cue: CueId,
  study: Study,
) -> (GlossId, GlossId) {
  proved require kind is :traced(_)
  claim extends(glosses, old glosses)
  claim if (old glosses).is_for(study.language, study.reader)
      and has_serials(old glosses, study)
      and has_serial(key, kind, study, old glosses) {
    glosses.is_for(study.language, study.reader)
      and has_serials(glosses, study)
      and glosses.is_alone(result.1, study.language)
      and glosses.follows(result.0, result.1, cue, study.language)
      and every word: Text {
        if glosses.names(key, word) { glosses.all[result.1].word == word }
      }
  }

  :traced(serial) = kind else panic("only a :traced word has a gloss")
  alone = glosses.alone(serial, key, study.language, study.reader)
  (glosses.after(cue, alone, study.language, study.reader), alone)
}
