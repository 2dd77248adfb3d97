// Traces every word of a story. Most are looked up in the lexicon, in short loops with no branch on
// the word, and the few that need more are set aside for loops of their own. A Tracer can be used
// for one story after another.
import ./cues { CueId, no_cue }
import ./glosses { GlossId, Glosses }
import ./keys { Key, no_key }
import ./language { Language }
import ./letters
import ./lexicon { Entry, Lexicon, Probe, no_probe, stranger }
import ./reader { Reader }
import ./sieve { Sieve, Sifted }
import ./words { Scan }

// What a story is traced for. A score doesn't need a word's cue unless it has several forms, and
// only a full glossary needs known words.
pub type Purpose = score | glossary | full_glossary

// All that tracing reads, which is the same for every story.
pub type Study {
  pub readonly language: Language,
  pub readonly reader: Reader,
  pub readonly purpose: Purpose,
  lexicon: Lexicon,
  sieve: Sieve,
}

pub fn Study.new(take language: Language, take reader: Reader, purpose: Purpose) -> Study {
  lexicon = Lexicon(language, reader)
  sieve = if purpose is :full_glossary { Sieve.empty() } else { Sieve.of_known(lexicon) }
  Study { language, reader, purpose, lexicon, sieve }
}

// One word of a story. `cue` is the word before, if that calls for one of its changes. A :traced
// word has a `gloss`, and its entry has that gloss's lesson and standing.
pub data Use { start: Size, key: Key, entry: Entry, cue: CueId = no_cue, gloss: GlossId = 0 }

const no_use = Use { start: 0, key: no_key, entry: stranger }

// What's known of a word whose spelling the scan can't give. `cue` is its own CueId.
data Unusual { key: Key, entry: Entry, cue: CueId }

// How many words' slots are fetched from memory before the first is read.
const batch_size = 128

// The lists only grow. The first `count` of `found` are the latest story's.
pub type Tracer {
  pub readonly scan: Scan,
  pub readonly glosses: Glosses,
  sifted: Sifted,
  found: List<Use> = [],
  count: Size = 0,
  unusual_words: Map<List<u8>, Unusual> = Map(),
}

pub fn Tracer.new() -> Tracer {
  Tracer { scan: Scan(), glosses: Glosses(), sifted: Sifted() }
}

pub fn Tracer.word_count(self) -> Size { @sifted.word_count }

// Returns the latest story's words in order. Known ones may be left out, except for a full
// glossary.
pub fn Tracer.uses(self) -> [Use] { @found[..@count] }

// Pass the same study each time.
pub simd fn Tracer.read(edit self, story: [u8], study: Study) {
  @scan.read(story, study.language.openings)
  @sifted.sift(@scan, study.sieve)

  @count = 0
  var batch = Batch {}
  for first in 0..@sifted.starts().size by batch_size {
    starts = @sifted.starts()[first..].first_items(batch_size)
    @found.grow_to(@count + starts.size, no_use)
    batch.guess(@scan.folded, starts, study.lexicon)
    counts = batch.check(starts, study, edit @found[@count..@count + starts.size])
    for at in batch.chosen[..counts.missed] { @look_again(@count + at, story, study) }
    unsettled = batch.choose_unsettled(@found[@count..@count + counts.kept], study.purpose)
    for at in batch.chosen[..unsettled] { @settle(@count + at, story, study) }
    @count += counts.kept
  }
}

// Words that are looked up together. Each loop over them starts to fetch what the next will read.
type Batch {
  keys: [Key; batch_size] = [no_key; batch_size],
  probes: [Probe; batch_size] = [no_probe; batch_size],
  slots: [Size; batch_size] = [0; batch_size],
  chosen: [u8; batch_size] = [0; batch_size],  // The positions of words that need more work.
}

inline fn Batch.guess(edit self, folded: [u8], starts: [Size], lexicon: Lexicon) {
  require starts.size <= batch_size

  for at, start in starts {
    key = Key.at(folded, start)
    (@keys[at], @probes[at]) = (key, lexicon.probe(key))
  }

  for at in 0..starts.size { @slots[at] = lexicon.guess(@probes[at]) }
}

data Counts { kept: Size, missed: Size }

// Fills `found` with the words that are wanted. It chooses those whose guess was wrong.
inline fn Batch.check(edit self, starts: [Size], study: Study, edit found: [Use]) -> Counts {
  require starts.size <= batch_size, found.size == starts.size

  (slots, purpose) = (study.lexicon.slots[..], study.purpose)
  var kept: Size = 0, missed: Size = 0
  for at, start in starts {
    invariant kept <= at and missed <= at

    (key, slot) = (@keys[at], slots[@slots[at]])
    is_wrong = not slot.key.matches(key)
    found[kept] = Use { start, key, entry: slot.entry }
    @chosen[missed] = u8(kept)
    missed += Int(is_wrong)
    kept += Int(is_wrong | is_wanted(slot.entry, purpose))
  }

  Counts { kept, missed }
}

// Chooses the words whose entry isn't the whole answer, and returns how many there are.
inline fn Batch.choose_unsettled(edit self, found: [Use], purpose: Purpose) -> Size {
  require found.size <= batch_size

  var unsettled: Size = 0
  for at, use in found {
    invariant unsettled <= at

    @chosen[unsettled] = u8(at)
    unsettled += Int(needs_cue(use.entry, purpose))
  }

  unsettled
}

inline fn is_wanted(entry: Entry, purpose: Purpose) -> Bool {
  (entry.standing != :known) | (purpose == :full_glossary)
}

inline fn needs_cue(entry: Entry, purpose: Purpose) -> Bool {
  (entry.kind == :traced) | ((entry.kind == :changed) & (purpose != :score))
}

// Finds the entry of a word that wasn't in the slot that was guessed.
inline fn Tracer.look_again(edit self, at: Size, story: [u8], study: Study) {
  key = @found[at].key
  if key.is_spelling() and study.lexicon.is_complete {
    @found[at].entry = study.lexicon.find(key)
  } else {
    unusual = @look_up_printed(@found[at].start, story, study)
    (@found[at].key, @found[at].entry) = (unusual.key, unusual.entry)
  }
}

fn Tracer.look_up_printed(edit self, start: Size, story: [u8], study: Study) -> Unusual {
  printed = @scan.printed(story, start)
  if @unusual_words.get(printed) is some(answer) { return answer }

  spelled = letters.spelling(printed.utf8() else panic("the scan checked the text"))
  (key, entry) = if Key.of(spelled) is some(short) and study.lexicon.is_complete {
    (short, study.lexicon.find(short))
  } else {
    number = @glosses.number(spelled)
    lesson = u32(study.lexicon.traced_count + number)
    (Key.numbered(number), Entry { lesson, kind: :traced, standing: :new })
  }

  answer = Unusual { key, entry, cue: study.language.cues.id_of(spelled) }
  @unusual_words[printed] = answer
  answer
}

// Finds a word's cue, and its gloss if it's :traced.
simd fn Tracer.settle(edit self, at: Size, story: [u8], study: Study) {
  Use { start, key, entry, .. } = @found[at]
  language = study.language
  cue = if @scan.may_have_changed(start) { @cue_before(start, story, study) } else { no_cue }
  if entry.kind is :changed {
    @found[at].cue = cue * u32(Int(language.cues.calls_for(cue, entry.label - 1)))
    return
  }

  alone = @glosses.alone(entry.lesson, key, language, study.reader)
  gloss = @glosses.after(cue, alone, language, study.reader)
  verdict = @glosses.verdicts[gloss]
  @found[at] = Use {
    start,
    key,
    entry: Entry { lesson: verdict.lesson, kind: :traced, standing: verdict.standing },
    cue: if gloss == alone { no_cue } else { cue },
    gloss,
  }
}

inline fn Tracer.cue_before(edit self, start: Size, story: [u8], study: Study) -> CueId {
  before = @scan.start_before(start) else return no_cue
  key = Key.at(@scan.folded, before)
  end = if key.is_spelling() { before + key.size() } else { @scan.span(story, before).1 }
  if not joins(story[end..@scan.first_byte(story, start)]) { return no_cue }

  if key.is_spelling() { return study.language.cues.id_of_key(key) }
  @look_up_printed(before, story, study).cue
}

// A word only affects the next across spaces and a line's end. Punctuation, a number or a blank
// line comes between them.
inline fn joins(gap: [u8]) -> Bool {
  if gap.size == 1 { return Char(gap[0]).is_space() }

  var at = 0, line_ends = 0
  while gap.decode_char(at) is some((c, size)) {
    if not c.is_space() { return false }
    line_ends += Int(c == '\n')
    at += size
  }

  line_ends <= 1
}
