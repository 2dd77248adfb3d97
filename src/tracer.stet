// Traces every word of a story. Most are looked up in the lexicon, in short loops with no branch on
// the word, and the few that need more are set aside for loops of their own. A Tracer can be used
// for one story after another.
part trace_rules
part proofs/tracer

import ./cues { CueId, apostrophe, is_elided, no_cue }
import ./forms { Candidate, Gloss, has_clipped_form, is_called_for, is_clipped_form, is_form_of }
import ./glosses { GlossId, Glosses, Verdict }
import ./keys { Key, no_key }
import ./language { Language }
import ./letters
import ./lexicon { Kind, Lexicon, Lookup, Probe, knows_clipped, knows_well, no_probe, stranger }
import ./openings { may_print }
import ./purpose { Purpose }
import ./reader { Standing }
import ./sieve { Sifted }
import ./study { Study }
import ./scan_rules { byte_at, is_after_apostrophe, is_inner_apostrophe, starts_word, words_before }
import ./words { Scan, follows_apostrophe, is_start, word_at }

// One word of a story. `cue` is the word before, if that calls for one of its changes or owns its
// apostrophe, or `apostrophe` if it may be clipped.
pub data Use {
  start: Size,
  key: Key,
  kind: Kind,
  standing: Standing,  // Its section of the glossary.
  new_form: u32?,      // The FormId that the reader has to learn for it, if any.
  cue: CueId = no_cue,
  gloss: GlossId = 0,  // Only a :traced word has one.
}

// Returns the use as far as the lookup can tell. That's the whole answer, unless it `needs_cue`.
inline fn Use.of(start: Size, key: Key, lookup: Lookup) -> Use {
  Lookup { kind, familiarity } = lookup

  // These are worked out for every word, so that choosing between them needs no branch.
  (standing, form) = (familiarity.standing, kind.form())
  Use {
    start,
    key,
    kind,
    standing: if kind is :formless { :untraced } else { standing },
    new_form: if familiarity is :may_be_new { form } else { none },
  }
}

const no_use = Use.of(0, no_key, stranger)

// What's known of a word whose spelling the scan can't give. `cue` is its own CueId.
data Unusual { key: Key, lookup: Lookup, cue: CueId }

// How many words' slots are fetched from memory before the first is read.
const batch_size = 128

// The lists only grow. The first `count` of `found` are the latest story's.
pub type Tracer {
  pub readonly scan: Scan,
  pub readonly glosses: Glosses,
  sifted: Sifted,
  found: List<Use> = [],
  count: Size = 0,
  unusual_words: Map<List<u8>, Unusual> = Map(),
}
  claim @count <= @found.size

// Says whether all that the tracer remembers is right for this study.
pub spec fn Tracer.is_for(self, study: Study) -> Bool { remembers(@glosses, @unusual_words, study) }

pub fn Tracer.new() -> Tracer {
  claim every study: Study { result.is_for(study) }

  Tracer { scan: Scan(), glosses: Glosses(), sifted: Sifted() }
}

pub fn Tracer.word_count(self) -> Size { @sifted.word_count }

// Returns the latest story's words in order. It may leave out any that the purpose may skip.
pub fn Tracer.uses(self) -> [Use] { @found[..@count] }

// Pass the same study each time.
pub simd fn Tracer.read(edit self, story: [u8], study: Study) {
  claim fails == not is_utf8(story)
  claim if succeeds {
    @scan.is_of(story, study.language.openings) and @word_count() == words_before(story, story.size)
  }

  claim if (old self).is_for(study) { @is_for(study) and (fails or @has_read(story, study)) }

  spec was_right = @is_for(study)
  @scan.read(story, study.language.openings)
  @sifted.sift(@scan, study.sieve)

  @count = 0
  var batch = Batch {}
  for first in 0..@sifted.starts().size by batch_size {
    invariant @count <= @found.size
      and picks(@found[..@count], @sifted.starts().first_items(first), @scan, story, study)
    invariant if was_right {
      @is_for(study) and are_traced(@found, 0, @count, @scan, story, study, @glosses)
    }

    spec earlier = @found[..@count]
    starts = @sifted.starts()[first..].first_items(batch_size)
    @found.grow_to(@count + starts.size, no_use)
    batch.guess(@scan.folded, starts, study.lexicon)
    counts = batch.check(
      starts,
      study,
      edit @found[@count..@count + starts.size],
      proof_only(@scan),
      proof_only(story),
    )
    proof picks_more(
      earlier,
      @found[@count..@count + counts.kept],
      @found[..@count + counts.kept],
      @sifted.starts(),
      first,
      @scan,
      story,
      study,
    )
    spec checked = @found
    @look_up_missed(batch.chosen[..counts.missed], counts.kept, story, study)
    unsettled = batch.choose_unsettled(@found[@count..@count + counts.kept], study.purpose)
    @settle_all(batch.chosen[..unsettled], counts.kept, story, study)
    @count += counts.kept
    proof picks_same(
      checked[..@count],
      @found[..@count],
      @sifted.starts().first_items(first + batch_size),
      @scan,
      story,
      study,
    )
  }

  proof words.counts_every_word(@scan, story, study.language.openings)
  spec settled = @found
  @trace_all_joined(story, study)
  proof {
    picks_same(settled[..@count], @found[..@count], @sifted.starts(), @scan, story, study)
    prove every start in 0..story.size {
      if is_start(@scan.blocks, start) and study.sieve.drops(@scan.folded, start) {
        can_skip(@scan, story, start, study)
      }
    } by {
      skips_sifted(@scan, story, study, start)
    }
  }
}

// The batch's uses are the `kept` that follow `count`, and `missed` has positions among those.
inline fn Tracer.look_up_missed(edit self, missed: [u8], kept: Size, story: [u8], study: Study) {
  proved require @scan.is_of(story, study.language.openings), @count + kept <= @found.size
  proved require are_checked(@found[@count..@count + kept], missed, @scan, study)
  claim has_same_starts(@found, old @found)
  claim if (old self).is_for(study)
      and are_traced(old @found, 0, @count, @scan, story, study, old @glosses) {
    @is_for(study)
      and are_traced(@found, 0, @count, @scan, story, study, @glosses)
      and every at in @count..@count + kept {
        @found[at].is_looked_up(@scan, story, study, @glosses)
      }
  }

  spec was_right = @is_for(study) and are_traced(@found, 0, @count, @scan, story, study, @glosses)
  prove every at in @count..@count + kept {
    is_chosen(missed, at - @count) or @found[at].is_looked_up(@scan, story, study, @glosses)
  } by {
    if not is_chosen(missed, at - @count) {
      found_in_lexicon(@scan, story, study, @glosses, @found[at])
    }
  }

  for index, at in missed {
    invariant every each in index..missed.size { @found[@count + missed[each]].is_keyed(@scan) }
    invariant if was_right {
      @is_for(study)
        and are_traced(@found, 0, @count, @scan, story, study, @glosses)
        and every each in @count..@count + kept {
          is_chosen(missed[index..], each - @count)
            or @found[each].is_looked_up(@scan, story, study, @glosses)
        }
    }

    spec before = @glosses
    @look_again(@count + at, story, study)
    proof stays_right(before, @glosses, @scan, story, study)
  }
}

inline fn Tracer.settle_all(edit self, unsettled: [u8], kept: Size, story: [u8], study: Study) {
  proved require @scan.is_of(story, study.language.openings), @count + kept <= @found.size
  proved require are_unsettled(@found[@count..@count + kept], unsettled, study.purpose)
  claim has_same_starts(@found, old @found)
  claim if (old self).is_for(study)
      and are_traced(old @found, 0, @count, @scan, story, study, old @glosses)
      and every at in @count..@count + kept {
        (old @found)[at].is_looked_up(@scan, story, study, old @glosses)
      } {
    @is_for(study) and are_traced(@found, 0, @count + kept, @scan, story, study, @glosses)
  }

  spec was_right = @is_for(study)
    and are_traced(@found, 0, @count, @scan, story, study, @glosses)
    and every at in @count..@count + kept { @found[at].is_looked_up(@scan, story, study, @glosses) }
  prove every at in @count..@count + kept {
    if was_right and not is_chosen(unsettled, at - @count) {
      @found[at].is_traced(@scan, story, study, @glosses)
    }
  }

  for index, at in unsettled {
    invariant every each in index..unsettled.size {
      study.purpose.needs_cue(@found[@count + unsettled[each]].kind)
    }

    invariant if was_right {
      @is_for(study)
        and (every each in index..unsettled.size {
          @found[@count + unsettled[each]].is_looked_up(@scan, story, study, @glosses)
        })
        and every each in 0..@count + kept {
          is_chosen(unsettled[index..], each - @count)
            or @found[each].is_traced(@scan, story, study, @glosses)
        }
    }

    spec before = @glosses
    @settle(@count + at, story, study)
    proof stays_right(before, @glosses, @scan, story, study)
  }
}

// Tries again with each word that has no ways and begins with an apostrophe.
inline fn Tracer.trace_all_joined(edit self, story: [u8], study: Study) {
  proved require @scan.is_of(story, study.language.openings)
  proved require every at in 0..@count { is_start(@scan.blocks, @found[at].start) }
  claim has_same_starts(@found, old @found)
  claim if (old self).is_for(study)
      and are_traced(old @found, 0, @count, @scan, story, study, old @glosses) {
    @is_for(study) and every at in 0..@count { @found[at].is_right(@scan, story, study, @glosses) }
  }

  spec was_right = @is_for(study) and are_traced(@found, 0, @count, @scan, story, study, @glosses)
  for at in 0..@count {
    invariant has_same_starts(@found, old @found)
    invariant if was_right {
      @is_for(study)
        and are_traced(@found, at, @count, @scan, story, study, @glosses)
        and every done in 0..at { @found[done].is_right(@scan, story, study, @glosses) }
    }

    spec before = @glosses
    Use { start, standing, .. } = @found[at]
    proof words.finds_whole_word(@scan, story, study.language.openings, start)
    if (standing == :untraced) & @scan.begins_with_apostrophe(start) {
      @trace_joined(at, story, study)
      proof stays_right(before, @glosses, @scan, story, study)
    } else {
      proof if was_right { is_not_joined(@scan, story, study, @glosses, @found[at]) }
    }
  }
}

// Words that are looked up together. Each loop over them starts to fetch what the next will read.
type Batch {
  keys: [Key; batch_size] = [no_key; batch_size],
  probes: [Probe; batch_size] = [no_probe; batch_size],
  slots: [Size; batch_size] = [0; batch_size],
  chosen: [u8; batch_size] = [0; batch_size],  // The positions of words that need more work.
}

inline fn Batch.guess(edit self, folded: [u8], starts: [Size], lexicon: Lexicon) {
  require starts.size <= batch_size
  claim every at, start in starts { is_key_at(@keys[at], folded, start) }

  for at, start in starts {
    key = Key.at(folded, start)
    (@keys[at], @probes[at]) = (key, lexicon.probe(key))
  }

  for at in 0..starts.size { @slots[at] = lexicon.guess(@probes[at]) }
}

data Counts { kept: Size, missed: Size }

// Fills `found` with the words that can't be skipped. It chooses those whose guess was wrong.
inline fn Batch.check(
  edit self,
  starts: [Size],
  study: Study,
  edit found: [Use],
  scan: ProofOnly<Scan>,
  story: ProofOnly<List<u8>>,
) -> Counts {
  require starts.size <= batch_size, found.size == starts.size
  proved require scan.is_of(story, study.language.openings),
    story.size <= 1 << 48,
    is_rising(starts)
  proved require every at, start in starts {
    is_start(scan.blocks, start) and is_key_at(@keys[at], scan.folded, start)
  }

  claim result.missed <= result.kept <= starts.size
  claim picks(found[..result.kept], starts, scan, story, study)
  claim are_checked(found[..result.kept], @chosen[..result.missed], scan, study)

  (slots, purpose) = (study.lexicon.slots[..], study.purpose)
  var kept: Size = 0, missed: Size = 0
  for at, start in starts {
    invariant picks(found[..kept], starts[..at], scan, story, study)

    spec (earlier, chosen) = (found[..kept], @chosen[..missed])

    (key, slot) = (@keys[at], slots[@slots[at]])
    is_wrong = not slot.key.matches(key)
    found[kept] = Use.of(start, key, slot.lookup)
    @chosen[missed] = u8(kept)
    missed += Int(is_wrong)
    kept += Int(is_wrong | (not purpose.may_skip(slot.lookup.familiarity)))
    proof {
      use = Use.of(start, key, slot.lookup)
      if not is_wrong { key_is_not_empty(scan, story, study, start, key) }
      if is_wrong or not purpose.may_skip(slot.lookup.familiarity) {
        picks_one(earlier, use, starts, at, scan, story, study)
      } else {
        prove found[..kept] == earlier and @chosen[..missed] == chosen
        skips_known(scan, story, study, start, key)
      }
    }
  }

  Counts { kept, missed }
}

// Chooses the words whose lookup isn't the whole answer, and returns how many there are.
inline fn Batch.choose_unsettled(edit self, found: [Use], purpose: Purpose) -> Size {
  require found.size <= batch_size
  claim result <= found.size and are_unsettled(found, @chosen[..result], purpose)

  var unsettled: Size = 0
  for at, use in found {
    @chosen[unsettled] = u8(at)
    unsettled += Int(purpose.needs_cue(use.kind))
  }

  unsettled
}

// Looks up a word that wasn't in the slot that was guessed.
inline fn Tracer.look_again(edit self, at: Size, story: [u8], study: Study) {
  proved require @scan.is_of(story, study.language.openings)
  claim changes_only(@found, old @found, at) and extends(@glosses, old @glosses)
  claim if (old self).is_for(study) { @is_for(study) }
  claim if (old self).is_for(study) and (old @found)[at].is_keyed(@scan) {
    @found[at].is_looked_up(@scan, story, study, @glosses)
  }

  Use { start, key, .. } = @found[at]
  if key.is_spelling() and study.lexicon.is_complete {
    proof if @found[at].is_keyed(@scan) { key_reads(@scan, story, study, start, key) }
    @found[at] = Use.of(start, key, study.lexicon.find(key))
  } else {
    unusual = @look_up_printed(start, story, study)
    @found[at] = Use.of(start, unusual.key, unusual.lookup)
  }
}

fn Tracer.look_up_printed(edit self, start: Size, story: [u8], study: Study) -> Unusual {
  claim extends(@glosses, old @glosses)
  claim if (old self).is_for(study) {
    @is_for(study)
      and has_serial(result.key, result.lookup.kind, study, @glosses)
      and every word: Text {
        if reads_as(@scan, story, start, word) { result.is_for(word, study, @glosses) }
      }
  }

  spec was_right = @is_for(study)
  printed = @scan.printed(story, start)
  if @unusual_words.get(printed) is some(answer) { return answer }

  spelled = letters.spelling(printed.utf8() else panic("the scan checked the text"))
  (key, lookup) = if Key.of(spelled) is some(short) and study.lexicon.is_complete {
    (short, study.lexicon.find(short))
  } else {
    number = @glosses.number(spelled)
    (Key.numbered(number), study.lexicon.numbered(number))
  }

  // A new number leaves the earlier answers right.
  prove if was_right {
    @is_for(study) and has_serial(key, lookup.kind, study, @glosses)
  }

  answer = Unusual { key, lookup, cue: study.language.cues.id_of(spelled) }
  prove every word: Text {
    if is_spelling_of(word, printed) { word == spelled and answer.is_for(word, study, @glosses) }
  } by {
    keys.text_is_spelled(word.bytes)
  }

  @unusual_words[printed] = answer
  answer
}

// Finds a word's cue, its standing after that, and its gloss if it's :traced.
simd fn Tracer.settle(edit self, at: Size, story: [u8], study: Study) {
  proved require @scan.is_of(story, study.language.openings)
  proved require at < @found.size, study.purpose.needs_cue(@found[at].kind)
  claim changes_only(@found, old @found, at) and extends(@glosses, old @glosses)
  claim if (old self).is_for(study)
      and (old @found)[at].is_looked_up(@scan, story, study, old @glosses) {
    @is_for(study) and @found[at].is_traced(@scan, story, study, @glosses)
  }

  spec use = @found[at]
  spec was_right = @is_for(study) and use.is_looked_up(@scan, story, study, @glosses)
  Use { start, key, kind, standing, .. } = @found[at]
  language = study.language
  cue = if @scan.may_have_changed(start) { @cue_before(start, story, study) } else { no_cue }
  prove if was_right {
    @is_for(study) and serves_as_cue(cue, @scan, story, start, language)
  }

  if kind is :changed(_, change) {
    is_called = language.cues.calls_for(cue, change)
    is_known = is_called & (standing == :probably_known)
    @found[at].cue = cue * u32(Int(is_called))
    @found[at].standing = if is_known { :known } else { standing }
    proof if was_right {
      settles_changed(@scan, story, study, @glosses, use, cue, @found[at])
    }

    return
  }

  (bare, alone) = find_gloss(edit @glosses, key, kind, cue, study)
  clipped = if follows_apostrophe(story, start) {
    @glosses.clipped(alone, language, study.reader)
  } else {
    none
  }

  gloss = clipped else bare
  verdict = @glosses.verdicts[gloss]
  @found[at] = Use {
    start,
    key,
    kind,
    standing: verdict.standing,
    new_form: verdict.new_form,
    cue: if clipped is not none { apostrophe } else if gloss == alone { no_cue } else { cue },
    gloss,
  }

  proof if was_right {
    if clipped is none {
      settles_traced(@scan, story, study, @glosses, use, cue, alone, @found[at])
    } else {
      settles_clipped(@scan, story, study, @glosses, use, alone, @found[at])
    }
  }
}

// Gives a word such as 'afal the ways of afal, if it has any and the word before is f or d.
fn Tracer.trace_joined(edit self, at: Size, story: [u8], study: Study) {
  proved require @scan.is_of(story, study.language.openings), at < @found.size
  proved require @found[at].standing is :untraced, is_inner_apostrophe(story, @found[at].start)
  claim changes_only(@found, old @found, at) and extends(@glosses, old @glosses)
  claim if (old self).is_for(study)
      and (old @found)[at].is_traced(@scan, story, study, old @glosses) {
    @is_for(study) and @found[at].is_right(@scan, story, study, @glosses)
  }

  spec (use, earlier) = (@found[at], @glosses)
  spec was_right = @is_for(study) and use.is_traced(@scan, story, study, @glosses)
  Use { start, key, .. } = @found[at]
  cue = @cue_before(start, story, study)
  if not is_elided(study.language.cues.spelling(cue)) {
    proof if was_right {
      stays_right(earlier, @glosses, @scan, story, study)
      follows_other_word(@scan, story, study, @glosses, use, cue)
    }

    return
  }

  word = @glosses.spelling_of(key)
  bare = word.strip_prefix("'") else panic("the word begins with an apostrophe")
  number = @glosses.number(bare)
  (bare_key, kind) = (Key.numbered(number), study.lexicon.numbered(number).kind)
  prove is_clipped_form(word.bytes, bare.bytes)
  prove if was_right { @is_for(study) }
  (gloss, alone) = find_gloss(edit @glosses, bare_key, kind, cue, study)
  verdict = @glosses.verdicts[gloss]
  if verdict.standing is not :untraced {
    @found[at] = Use {
      start,
      key,
      kind,
      standing: verdict.standing,
      new_form: verdict.new_form,
      cue,
      gloss,
    }
  }

  proof if was_right {
    stays_right(earlier, @glosses, @scan, story, study)
    prove @glosses.names(bare_key, bare)
    prove @glosses.all[alone].word == bare
    prove every each: Text {
      every before: Text? {
        if reads_as(@scan, story, start, each) and comes_after(@scan, story, start, before) {
          each == word
        }
      }
    } by {
      prove is_key_of(key, each, study, earlier)
    }

    settles_joined(@scan, story, study, @glosses, use, cue, alone, gloss, @found[at])
  }
}

// Returns a :traced word's gloss after the cue, and its gloss with no cue.
inline fn find_gloss(
  edit glosses: Glosses,
  key: Key,
  kind: Kind,
  cue: CueId,
  study: Study,
) -> (GlossId, GlossId) {
  proved require kind is :traced(_)
  claim extends(glosses, old glosses)
  claim if (old glosses).is_for(study.language, study.reader)
      and has_serials(old glosses, study)
      and has_serial(key, kind, study, old glosses) {
    glosses.is_for(study.language, study.reader)
      and has_serials(glosses, study)
      and glosses.is_alone(result.1, study.language)
      and glosses.follows(result.0, result.1, cue, study.language)
      and every word: Text {
        if glosses.names(key, word) { glosses.all[result.1].word == word }
      }
  }

  :traced(serial) = kind else panic("only a :traced word has a gloss")
  alone = glosses.alone(serial, key, study.language, study.reader)
  (glosses.after(cue, alone, study.language, study.reader), alone)
}

inline fn Tracer.cue_before(edit self, start: Size, story: [u8], study: Study) -> CueId {
  proved require @scan.is_of(story, study.language.openings)
  claim extends(@glosses, old @glosses)
  claim if (old self).is_for(study) {
    @is_for(study) and every before: Text? {
      if comes_after(@scan, story, start, before) { is_cue_of(result, before, study.language) }
    }
  }

  before = @scan.start_before(start) else return no_cue
  key = Key.at(@scan.folded, before)
  proof if key.is_spelling() { key_reads(@scan, story, study, before, key) }
  end = if key.is_spelling() { before + key.size() } else { @scan.span(story, before).1 }
  if not joins(story[end..@scan.first_byte(story, start)]) { return no_cue }

  if key.is_spelling() { return study.language.cues.id_of_key(key) }
  @look_up_printed(before, story, study).cue
}

// A word only affects the next across spaces and a line's end. Punctuation, a number or a blank
// line comes between them.
inline fn joins(gap: [u8]) -> Bool {
  claim never panics
  claim terminates
  claim if is_utf8(gap) {
    result
      == (gap.count(byte => byte == '\n') <= 1 and every at in 0..gap.size {
        if gap.decode_char(at) is some((c, _)) { c.is_space() }
      })
  }

  if gap.size == 1 { return Char(gap[0]).is_space() }

  var at = 0, line_ends = 0
  while gap.decode_char(at) is some((c, size)) {
    decreases gap.size - at
    invariant 0 <= at <= gap.size and line_ends == gap[..at].count(byte => byte == '\n')
    invariant if is_utf8(gap) { not scan_rules.is_trail(gap, at) }
    invariant every done in 0..at {
      if gap.decode_char(done) is some((c, _)) { c.is_space() }
    }

    if not c.is_space() { return false }
    line_ends += Int(c == '\n')
    at += size
  }

  line_ends <= 1
}
