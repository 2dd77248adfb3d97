// Traces every word of a story. A Tracer remembers its answers, so that most words cost one lookup,
// and it can be used for one story after another.
import ./forms { Candidate }
import ./language { Language }
import ./letters
import ./word_cache { ShortWord, WordCache }
import ./words { Scan }

// A word's possible forms, likeliest first. `cue` is the word before, if that calls for the change
// of one of them. Any other word before would leave the order as it is with none. The first
// `likeliest` forms fit equally well.
pub data Gloss { word: Text, cue: Text?, forms: List<Candidate>, likeliest: Size }
  where likeliest <= forms.size and (likeliest > 0 or forms.is_empty())

// A position in a Tracer's glosses.
pub type GlossId = Size

// One word of a story, and the byte where it starts.
pub data Use { gloss: GlossId, start: Size }

// A word's gloss with no cue, and whether the word is itself a cue for any change.
data Entry { gloss: GlossId, is_cue: Bool }

const no_entry = Entry { gloss: 0, is_cue: false }

// `start` and `end` are byte offsets. If `may_have_changed` is false, no change explains the word.
data Word { start: Size, end: Size, may_have_changed: Bool }

pub type Tracer {
  pub readonly scan: Scan,  // Of the latest story.
  pub readonly glosses: List<Gloss>,
  by_print: WordCache<Entry>,
  by_spelling: Map<Text, Entry>,
  by_cue_and_word: Map<(GlossId, GlossId), GlossId>,
}

pub fn Tracer.new() -> Tracer {
  Tracer {
    scan: Scan(),
    glosses: [],
    by_print: WordCache(no_entry),
    by_spelling: Map(),
    by_cue_and_word: Map(),
  }
}

// Returns the story's words in order. Pass the same language each time.
pub fn Tracer.read(edit self, story: Str, language: Language) -> List<Use> {
  var found = List<Use>(), previous = no_entry, previous_end: Size = 0
  var all = List<Word>()
  @scan.read(story, language.openings) catch _ { panic("a Str is UTF-8") }
  @scan.each_start(at => {
    (start, end) = @scan.span(story, at)
    all.push(Word { start, end, may_have_changed: @scan.may_have_changed(at) })
  })

  for word in all {
    entry = @entry(story, word, language)
    has_cue = word.may_have_changed and previous.is_cue and joins(story[previous_end..word.start])
    gloss = if has_cue { @gloss_after(previous.gloss, entry.gloss, language) } else { entry.gloss }
    found.push(Use { gloss, start: word.start })
    (previous, previous_end) = (entry, word.end)
  }

  found
}

// A word only affects the next across spaces and a line's end. Punctuation, a number or a blank
// line comes between them.
fn joins(gap: Str) -> Bool {
  gap == " " or (gap.char_list().all(c => c.is_space()) and gap.count("\n") <= 1)
}

inline fn Tracer.entry(edit self, story: Str, word: Word, language: Language) -> Entry {
  short = ShortWord.at(story, word.start, word.end) else return @look_up(story, word, language)
  if @by_print.get(short) is some(entry) { return entry }

  entry = @look_up(story, word, language)
  @by_print.add(short, entry)
  entry
}

fn Tracer.look_up(edit self, story: Str, word: Word, language: Language) -> Entry {
  spelled = letters.spelling(story[word.start..word.end])
  @by_spelling.get(spelled) else @add_spelling(spelled, word.may_have_changed, language)
}

fn Tracer.add_spelling(edit self, word: Str, may_have_changed: Bool, language: Language) -> Entry {
  worth_trying = if may_have_changed { language.changes[..] } else { language.changes[..0] }
  candidates = forms.trace_back(word, language.dictionary, worth_trying)
  entry = Entry {
    gloss: @add_gloss(word, none, candidates, language),
    is_cue: language.changes.any(change => change.cues.has(word)),
  }

  @by_spelling[word] = entry
  entry
}

// Returns the gloss for `word` when it follows `cue`.
fn Tracer.gloss_after(edit self, cue: GlossId, word: GlossId, language: Language) -> GlossId {
  if @by_cue_and_word.get((cue, word)) is some(gloss) { return gloss }

  before = @glosses[cue].word
  alone = @glosses[word]
  matters = alone.forms.any(form => form.fit(before, language.changes) is :called_for)
  gloss = if matters { @add_gloss(alone.word, before, alone.forms, language) } else { word }
  @by_cue_and_word[(cue, word)] = gloss
  gloss
}

fn Tracer.add_gloss(
  edit self,
  word: Str,
  cue: Text?,
  candidates: [Candidate],
  language: Language,
) -> GlossId {
  changes = language.changes

  // allow(slow-guard): the check loops over one word's few forms, once for each gloss.
  ranked = forms.rank(candidates, cue, changes)
  likeliest = ranked.count(form => form.fit(cue, changes) == ranked[0].fit(cue, changes))
  @glosses.push(Gloss { word, cue, forms: ranked, likeliest })
  @glosses.size - 1
}
