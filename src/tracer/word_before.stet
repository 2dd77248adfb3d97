// Finds the word before, which may call for a change.
part of tracer

// Returns the word before, but only looks for it if this word's opening may have changed.
inline fn Tracer.cue_for_change(edit self, start: Size, story: [u8], study: Study) -> CueId {
  proved require @scan.is_of(story, study.language.openings)
  claim extends(@glosses, old @glosses)
  claim if (old self).is_for(study) {
    @is_for(study) and serves_as_cue(result, @scan, story, start, study.language)
  }

  if @scan.may_have_changed(start) { @cue_before(start, story, study) } else { no_cue }
}

// Returns `no_cue` if there's no word just before, or if it calls for nothing and isn't f or d.
inline fn Tracer.cue_before(edit self, start: Size, story: [u8], study: Study) -> CueId {
  proved require @scan.is_of(story, study.language.openings)
  claim extends(@glosses, old @glosses)
  claim if (old self).is_for(study) {
    @is_for(study) and every before: Text? {
      if comes_after(@scan, story, start, before) { is_cue_of(result, before, study.language) }
    }
  }

  before = @scan.start_before(start) else return no_cue
  key = Key.at(@scan.folded, before)
  proof if key.is_spelling() { key_reads(@scan, story, study, before, key) }
  end = if key.is_spelling() { before + key.size() } else { @scan.span(story, before).1 }
  if not cue_crosses(story[end..@scan.first_byte(story, start)]) { return no_cue }

  if key.is_spelling() { return study.language.cues.id_of_key(key) }
  @look_up_printed(before, story, study).cue
}

// A word only affects the next across spaces and a line's end. Punctuation, a number or a blank
// line comes between them.
inline fn cue_crosses(gap: [u8]) -> Bool {
  claim never panics
  claim terminates
  claim if is_utf8(gap) {
    result
      == (gap.count(byte => byte == '\n') <= 1 and every at in 0..gap.size {
        if gap.decode_char(at) is some((c, _)) { c.is_space() }
      })
  }

  if gap.size == 1 { return Char(gap[0]).is_space() }

  var at = 0, line_ends = 0
  while gap.decode_char(at) is some((c, size)) {
    decreases gap.size - at
    invariant 0 <= at <= gap.size and line_ends == gap[..at].count(byte => byte == '\n')
    invariant if is_utf8(gap) { not scan_rules.is_trail(gap, at) }
    invariant every done in 0..at {
      if gap.decode_char(done) is some((c, _)) { c.is_space() }
    }

    if not c.is_space() { return false }
    line_ends += Int(c == '\n')
    at += size
  }

  line_ends <= 1
}
