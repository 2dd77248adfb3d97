// Traces every word of a story. A Tracer remembers its answers, so that most words cost one lookup,
// and it can be used for one story after another.
import ./forms { Candidate }
import ./language { Language }
import ./letters
import ./words

// A word's possible forms, likeliest first. `cue` is the word before, if that calls for the change
// of one of them. Any other word before would leave the order as it is with none. The first
// `likeliest` forms fit equally well.
pub data Gloss { word: Text, cue: Text?, forms: List<Candidate>, likeliest: Size }
  where likeliest <= forms.size and (likeliest > 0 or forms.is_empty())

// A position in a Tracer's glosses.
pub type GlossId = Size

// One word of a story, and the byte where it starts.
pub data Use { gloss: GlossId, start: Size }

// A word's gloss with no cue, and whether the word is itself a cue for any change.
data Entry { gloss: GlossId, is_cue: Bool }

pub type Tracer {
  pub readonly glosses: List<Gloss>,
  by_print: Map<Text, Entry>,
  by_spelling: Map<Text, Entry>,
  by_cue_and_word: Map<(GlossId, GlossId), GlossId>,
}

pub fn Tracer.new() -> Tracer {
  Tracer { glosses: [], by_print: Map(), by_spelling: Map(), by_cue_and_word: Map() }
}

// Returns the story's words in order. Pass the same language each time.
pub fn Tracer.read(edit self, story: Str, language: Language) -> List<Use> {
  var found = List<Use>(), previous = Entry { gloss: 0, is_cue: false }, previous_end: Size = 0
  words.each_word(story, language.openings, word => {
    printed = story[word.start..word.end]
    entry = @by_print.get(printed) else @add_print(printed, word.may_have_changed, language)
    has_cue = word.may_have_changed and previous.is_cue and joins(story[previous_end..word.start])
    gloss = if has_cue { @gloss_after(previous.gloss, entry.gloss, language) } else { entry.gloss }
    found.push(Use { gloss, start: word.start })
    (previous, previous_end) = (entry, word.end)
  })

  found
}

// A word only affects the next across spaces and a line's end. Punctuation, a number or a blank
// line comes between them.
fn joins(gap: Str) -> Bool {
  gap == " " or (gap.char_list().all(c => c.is_space()) and gap.count("\n") <= 1)
}

fn Tracer.add_print(edit self, printed: Str, may_have_changed: Bool, language: Language) -> Entry {
  word = letters.spelling(printed)
  entry = @by_spelling.get(word) else @add_spelling(word, may_have_changed, language)
  @by_print[printed] = entry
  entry
}

fn Tracer.add_spelling(edit self, word: Str, may_have_changed: Bool, language: Language) -> Entry {
  worth_trying = if may_have_changed { language.changes[..] } else { language.changes[..0] }
  candidates = forms.trace_back(word, language.dictionary, worth_trying)
  entry = Entry {
    gloss: @add_gloss(word, none, candidates, language),
    is_cue: language.changes.any(change => change.cues.has(word)),
  }

  @by_spelling[word] = entry
  entry
}

// Returns the gloss for `word` when it follows `cue`.
fn Tracer.gloss_after(edit self, cue: GlossId, word: GlossId, language: Language) -> GlossId {
  if @by_cue_and_word.get((cue, word)) is some(gloss) { return gloss }

  before = @glosses[cue].word
  alone = @glosses[word]
  matters = alone.forms.any(form => form.fit(before, language.changes) is :called_for)
  gloss = if matters { @add_gloss(alone.word, before, alone.forms, language) } else { word }
  @by_cue_and_word[(cue, word)] = gloss
  gloss
}

fn Tracer.add_gloss(
  edit self,
  word: Str,
  cue: Text?,
  candidates: [Candidate],
  language: Language,
) -> GlossId {
  changes = language.changes
  ranked = forms.rank(candidates, cue, changes)
  likeliest = ranked.count(form => form.fit(cue, changes) == ranked[0].fit(cue, changes))
  @glosses.push(Gloss { word, cue, forms: ranked, likeliest })
  @glosses.size - 1
}
