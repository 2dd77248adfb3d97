// Looks a story's words up in the lexicon, a batch at a time, in short loops with no branch on the
// word. Those that aren't where it guessed are set aside, and looked up one by one.
part of tracer

// How many words' slots are fetched from memory before the first is read.
const batch_size = 128

// Words that are looked up together. Each loop over them starts to fetch what the next will read.
type Batch {
  keys: [Key; batch_size] = [no_key; batch_size],
  probes: [Probe; batch_size] = [no_probe; batch_size],
  slots: [Size; batch_size] = [0; batch_size],
  chosen: [u8; batch_size] = [0; batch_size],  // The positions of words that need more work.
}

inline fn Batch.guess(edit self, folded: [u8], starts: [Size], lexicon: Lexicon) {
  require starts.size <= batch_size
  claim every at, start in starts { is_key_at(@keys[at], folded, start) }

  for at, start in starts {
    key = Key.at(folded, start)
    (@keys[at], @probes[at]) = (key, lexicon.probe(key))
  }

  for at in 0..starts.size { @slots[at] = lexicon.guess(@probes[at]) }
}

data Counts { kept: Size, missed: Size }

// Fills `found` with the words that can't be skipped. It chooses those whose guess was wrong.
inline fn Batch.check(
  edit self,
  starts: [Size],
  study: Study,
  edit found: [Use],
  scan: ProofOnly<Scan>,
  story: ProofOnly<List<u8>>,
) -> Counts {
  require starts.size <= batch_size, found.size == starts.size
  proved require scan.is_of(story, study.language.openings),
    story.size <= 1 << 48,
    is_rising(starts)
  proved require every at, start in starts {
    is_start(scan.blocks, start) and is_key_at(@keys[at], scan.folded, start)
  }

  claim result.missed <= result.kept <= starts.size
  claim picks(found[..result.kept], starts, scan, story, study)
  claim are_checked(found[..result.kept], @chosen[..result.missed], scan, study)

  (slots, purpose) = (study.lexicon.slots[..], study.purpose)
  var kept: Size = 0, missed: Size = 0
  for at, start in starts {
    invariant picks(found[..kept], starts[..at], scan, story, study)

    spec (earlier, chosen) = (found[..kept], @chosen[..missed])

    (key, slot) = (@keys[at], slots[@slots[at]])
    is_wrong = not slot.key.matches(key)
    found[kept] = Use.of(start, key, slot.lookup)
    @chosen[missed] = u8(kept)
    missed += Int(is_wrong)
    kept += Int(is_wrong | (not purpose.may_skip(slot.lookup.familiarity)))
    proof {
      use = Use.of(start, key, slot.lookup)
      if not is_wrong { key_is_not_empty(scan, story, study, start, key) }
      if is_wrong or not purpose.may_skip(slot.lookup.familiarity) {
        picks_one(earlier, use, starts, at, scan, story, study)
      } else {
        prove found[..kept] == earlier and @chosen[..missed] == chosen
        skips_known(scan, story, study, start, key)
      }
    }
  }

  Counts { kept, missed }
}

// The batch's uses are the `kept` that follow `count`, and `missed` has positions among those.
inline fn Tracer.look_up_missed(edit self, missed: [u8], kept: Size, story: [u8], study: Study) {
  proved require @scan.is_of(story, study.language.openings), @count + kept <= @found.size
  proved require are_checked(@found[@count..@count + kept], missed, @scan, study)
  claim has_same_starts(@found, old @found)
  claim if (old self).is_for(study)
      and are_right(old @found, @count, @scan, story, study, old @glosses) {
    @is_for(study)
      and are_right(@found, @count, @scan, story, study, @glosses)
      and every at in @count..@count + kept {
        @found[at].is_looked_up(@scan, story, study, @glosses)
      }
  }

  spec was_right = @is_for(study) and are_right(@found, @count, @scan, story, study, @glosses)
  prove every at in @count..@count + kept {
    is_chosen(missed, at - @count) or @found[at].is_looked_up(@scan, story, study, @glosses)
  } by {
    if not is_chosen(missed, at - @count) {
      found_in_lexicon(@scan, story, study, @glosses, @found[at])
    }
  }

  for index, at in missed {
    invariant every each in index..missed.size { @found[@count + missed[each]].is_keyed(@scan) }
    invariant if was_right {
      @is_for(study)
        and are_right(@found, @count, @scan, story, study, @glosses)
        and every each in @count..@count + kept {
          is_chosen(missed[index..], each - @count)
            or @found[each].is_looked_up(@scan, story, study, @glosses)
        }
    }

    spec before = @glosses
    @look_again(@count + at, story, study)
    proof stays_right(before, @glosses, @scan, story, study)
  }
}

// Looks up a word that wasn't in the slot that was guessed.
inline fn Tracer.look_again(edit self, at: Size, story: [u8], study: Study) {
  proved require @scan.is_of(story, study.language.openings)
  claim changes_only(@found, old @found, at) and extends(@glosses, old @glosses)
  claim if (old self).is_for(study) { @is_for(study) }
  claim if (old self).is_for(study) and (old @found)[at].is_keyed(@scan) {
    @found[at].is_looked_up(@scan, story, study, @glosses)
  }

  Use { start, key, .. } = @found[at]
  if key.is_spelling() and study.lexicon.is_complete {
    proof if @found[at].is_keyed(@scan) { key_reads(@scan, story, study, start, key) }
    @found[at] = Use.of(start, key, study.lexicon.find(key))
  } else {
    unusual = @look_up_printed(start, story, study)
    @found[at] = Use.of(start, unusual.key, unusual.lookup)
  }
}

// What's known of a word whose spelling the scan can't give. `cue` is its own CueId.
data Unusual { key: Key, lookup: Lookup, cue: CueId }

// Looks up a word by its bytes in the story, and remembers the answer.
fn Tracer.look_up_printed(edit self, start: Size, story: [u8], study: Study) -> Unusual {
  claim extends(@glosses, old @glosses)
  claim if (old self).is_for(study) {
    @is_for(study)
      and has_serial(result.key, result.lookup.kind, study, @glosses)
      and every word: Text {
        if reads_as(@scan, story, start, word) { result.is_for(word, study, @glosses) }
      }
  }

  spec was_right = @is_for(study)
  printed = @scan.printed(story, start)
  if @unusual_words.get(printed) is some(answer) { return answer }

  spelled = letters.spelling(printed.utf8() else panic("the scan checked the text"))
  (key, lookup) = if Key.of(spelled) is some(short) and study.lexicon.is_complete {
    (short, study.lexicon.find(short))
  } else {
    (Key.numbered(@glosses.number(spelled)), to_trace)
  }

  // A new number leaves the earlier answers right.
  prove if was_right {
    @is_for(study) and has_serial(key, lookup.kind, study, @glosses)
  }

  answer = Unusual { key, lookup, cue: study.language.cues.id_of(spelled) }
  prove every word: Text {
    if is_spelling_of(word, printed) { word == spelled and answer.is_for(word, study, @glosses) }
  } by {
    keys.text_is_spelled(word.bytes)
  }

  @unusual_words[printed] = answer
  answer
}
