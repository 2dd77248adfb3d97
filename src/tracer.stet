// Traces every word of a story. The sieve drops most of the known ones, the rest are looked up in
// the lexicon, and those that need more are then settled. A Tracer can be used for one story after
// another.
part tracer/look_up
part tracer/settle
part tracer/word_before
part trace_rules
part proofs/tracer

import ./cues { CueId, apostrophe, is_elided, no_cue }
import ./glosses { GlossId, Glosses, Verdict }
import ./keys { Key, no_key }
import ./language { Language }
import ./letters
import ./lexicon {
  Kind, Lexicon, Lookup, Probe, is_kind_of, knows_clipped, knows_well, no_probe, stranger, to_trace,
}
import ./openings { may_print }
import ./purpose { Purpose }
import ./reader { Standing }
import ./scan_rules { byte_at, is_after_apostrophe, is_inner_apostrophe, starts_word, words_before }
import ./sieve { Sifted }
import ./study { Study }
import ./ways { Gloss, Way, has_clipped_form, is_called_for, is_clipped_form, is_way_of }
import ./words { Scan, follows_apostrophe, is_start, word_at }

// One word of a story. `cue` is the word before, if that calls for one of its changes or owns its
// apostrophe, or `apostrophe` if it may be clipped.
pub data Use {
  start: Size,
  key: Key,
  kind: Kind,
  standing: Standing,  // Its section of the glossary.
  change: u16,         // A :changed word's change, as a position in the table of changes.
  form: u32,           // The FormId of a word that's :as_printed or :changed.
  gloss: GlossId = 0,  // A :traced word's ways.
  cue: CueId = no_cue,
}

// Returns the use as far as the lookup can tell. For most words, that's the whole answer.
inline fn Use.of(start: Size, key: Key, lookup: Lookup) -> Use {
  Lookup { kind, familiarity, change, .. } = lookup
  standing = familiarity.standing  // It's read for every word, so that the choice needs no branch.
  Use {
    start,
    key,
    kind,
    standing: if kind is :formless { :untraced } else { standing },
    change,
    form: lookup.form(),
  }
}

const no_use = Use.of(0, no_key, stranger)

// The lists only grow. The first `count` of `found` are the latest story's.
pub type Tracer {
  pub readonly scan: Scan,
  pub readonly glosses: Glosses,
  sifted: Sifted,
  found: List<Use> = [],
  count: Size = 0,
  unusual_words: Map<List<u8>, Unusual> = Map(),
}
  claim @count <= @found.size

// Says whether all that the tracer remembers is right for this study.
pub spec fn Tracer.is_for(self, study: Study) -> Bool { remembers(@glosses, @unusual_words, study) }

pub fn Tracer.new() -> Tracer {
  claim every study: Study { result.is_for(study) }

  Tracer { scan: Scan(), glosses: Glosses(), sifted: Sifted() }
}

pub fn Tracer.word_count(self) -> Size { @sifted.word_count }

// Returns the latest story's words in order. It may leave out any that the purpose may skip.
pub fn Tracer.uses(self) -> [Use] { @found[..@count] }

// Pass the same study each time.
pub simd fn Tracer.read(edit self, story: [u8], study: Study) {
  claim fails == not is_utf8(story)
  claim if succeeds {
    @scan.is_of(story, study.language.openings) and @word_count() == words_before(story, story.size)
  }

  claim if (old self).is_for(study) { @is_for(study) and (fails or @has_read(story, study)) }

  spec was_right = @is_for(study)
  @scan.read(story, study.language.openings)
  @sifted.sift(@scan, study.sieve)

  @count = 0
  var batch = Batch {}
  for first in 0..@sifted.starts().size by batch_size {
    invariant @count <= @found.size
      and picks(@found[..@count], @sifted.starts().first_items(first), @scan, story, study)
    invariant if was_right {
      @is_for(study) and are_right(@found, @count, @scan, story, study, @glosses)
    }

    spec earlier = @found[..@count]
    starts = @sifted.starts()[first..].first_items(batch_size)
    @found.grow_to(@count + starts.size, no_use)
    batch.guess(@scan.folded, starts, study.lexicon)
    counts = batch.check(
      starts,
      study,
      edit @found[@count..@count + starts.size],
      proof_only(@scan),
      proof_only(story),
    )
    proof picks_more(
      earlier,
      @found[@count..@count + counts.kept],
      @found[..@count + counts.kept],
      @sifted.starts(),
      first,
      @scan,
      story,
      study,
    )
    spec checked = @found
    @look_up_missed(batch.chosen[..counts.missed], counts.kept, story, study)
    unsettled = batch.choose_unsettled(@found[@count..@count + counts.kept], @scan, study.purpose)
    @settle_all(batch.chosen[..unsettled], counts.kept, story, study)
    @count += counts.kept
    proof picks_same(
      checked[..@count],
      @found[..@count],
      @sifted.starts().first_items(first + batch_size),
      @scan,
      story,
      study,
    )
  }

  proof words.counts_every_word(@scan, story, study.language.openings)
  proof {
    prove every start in 0..story.size {
      if is_start(@scan.blocks, start) and study.sieve.drops(@scan.folded, start) {
        can_skip(@scan, story, start, study)
      }
    } by {
      skips_sifted(@scan, story, study, start)
    }
  }
}
